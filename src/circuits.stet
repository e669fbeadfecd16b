// The routes that visitors take through the islands.
import json { Json }
import ./trips { Trip }

pub data Circuit { islands: List<Text>, trips: Int = 0, visitors: Int = 0, visitor_nights: Int = 0 }
pub Circuit is Json

// Returns up to `limit` circuits, with the most visitors first. A trip with an open end is left
// out, since a piece of a long circuit would pass for a short one.
pub fn most_common(found: [Trip], limit: Size) -> List<Circuit> {
  var by_route = Map<List<Text>, Circuit>()
  for trip in found {
    if not trip.is_complete() or trip.cards.size < 2 { continue }
    islands: List<Text> = trip.cards.map(card => card.island)
    edit circuit = by_route.get_or_insert(islands, Circuit { islands })
    circuit.trips += 1
    circuit.visitors += trip.first().party_size
    circuit.visitor_nights += trip.first().party_size * trip.nights()
  }

  var circuits = by_route.values()
  circuits.sort_by(circuit => (-circuit.visitors, circuit.islands[..]))
  circuits.truncate(limit)
  circuits
}
