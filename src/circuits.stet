// The routes that visitors take through the islands.
import json { Json }
import ./trips { Trip, nights_on }

pub data Circuit { islands: List<Text>, trips: Int = 0, visitors: Int = 0, visitor_nights: Int = 0 }
pub Circuit is Json

spec fn route_of(trip: Trip) -> [Text] { trip.cards.map(card => card.island) }

// True if `trip` is a complete trip of two or more stays, on `islands` in that order.
spec fn follows(trip: Trip, islands: [Text]) -> Bool {
  trip.start == :outside
    and trip.end == :outside
    and islands.size >= 2
    and route_of(trip) == islands
}

spec fn visitors_on(found: [Trip], islands: [Text]) -> Int {
  found.sum(trip => if follows(trip, islands) { trip.first().party_size } else { 0 })
}

// The nights are all of each trip's, whatever period it was found for.
spec fn is_circuit_of(found: [Trip], circuit: Circuit) -> Bool {
  circuit.trips > 0
    and circuit.trips == found.count(trip => follows(trip, circuit.islands))
    and circuit.visitors == visitors_on(found, circuit.islands)
    and circuit.visitor_nights == found.sum(trip => {
      if follows(trip, circuit.islands) {
        trip.first().party_size * nights_on(trip.cards)
      } else {
        0
      }
    })
}

// A circuit is left out only to make room for those with as many visitors or more.
pub spec fn are_most_common(shown: [Circuit], found: [Trip], limit: Size) -> Bool {
  (every circuit in shown { is_circuit_of(found, circuit) })
    and shown.size <= limit
    and shown.all_distinct(circuit => circuit.islands)
    and (every at in 1..shown.size { shown[at - 1].visitors >= shown[at].visitors })
    and every trip in found {
      if follows(trip, route_of(trip))
          and not shown.any(circuit => circuit.islands == route_of(trip)) {
        shown.size == limit
          and every circuit in shown { circuit.visitors >= visitors_on(found, route_of(trip)) }
      }
    }
}

// Returns up to `limit` circuits of the counted trips, with the most visitors first. A trip
// with an open end is left out, since a piece of a long circuit would pass for a short one.
//
// It takes `is_counted` because a list of just those trips would be a second copy of their cards.
pub fn most_common(found: [Trip], limit: Size, is_counted: fn(Trip) -> Bool) -> List<Circuit> {
  claim are_most_common(result, found.filter(is_counted), limit)

  var by_route = Map<List<Text>, Circuit>()
  for done, trip in found {
    invariant every route, circuit in by_route {
      circuit.islands == route and is_circuit_of(found[..done].filter(is_counted), circuit)
    }

    invariant every route: List<Text> {
      by_route.has(route)
        or every earlier in found[..done].filter(is_counted) { not follows(earlier, route) }
    }

    prove found[..done + 1].filter(is_counted)
      == found[..done].filter(is_counted) + if is_counted(trip) { [trip] } else { [] }
    if not trip.is_complete() or trip.cards.size < 2 or not is_counted(trip) { continue }
    islands: List<Text> = trip.cards.map(card => card.island)
    edit circuit = by_route.get_or_insert(islands, Circuit { islands })
    circuit.trips += 1
    circuit.visitors += trip.first().party_size
    circuit.visitor_nights += trip.first().party_size * trip.nights()
  }

  var circuits = by_route.values()
  circuits.sort_by(circuit => circuit.islands[..])
  circuits.sort_by(circuit => -circuit.visitors)  // It's stable, so ties stay in order of name.
  prove every _, circuit in by_route { circuits.has(circuit) }
  circuits.truncate(limit)
  circuits
}
