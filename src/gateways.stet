// How many nights elsewhere depend on each island as the way into the region.
import json { Json }
import ./card { Card }
import ./period { Period }
import ./trips { Trip }

// How a trip came to be in the region.
type Entry =
  | gateway(Text)     // It began on this island.
  | unresolved(Text)  // It came from this island by an open link, so it began there or earlier.

fn entry_of(trip: Trip) -> Entry {
  match trip.start {
    :outside => :gateway(trip.first().island)
    :missing | :doubtful => :unresolved(trip.first().previous_port)
  }
}

// The period's visitor nights, by how their trip entered and the island where they were spent.
fn nights_by_entry(found: [Trip], period: Period) -> Map<(Entry, Text), Int> {
  // Each night is credited once.
  claim result.values().sum() == found.sum(trip => nights_in(trip.cards, period))

  var nights = Map<(Entry, Text), Int>()
  for trip in found {
    entry = entry_of(trip)
    spec before = nights.values().sum()
    for at, card in trip.cards {
      invariant nights.values().sum() == before + nights_in(trip.cards[..at], period)

      if period.has(card) {
        nights.get_or_insert((entry, card.island), 0) += card.visitor_nights()
      }
    }
  }

  nights
}

spec fn nights_in(cards: [Card], period: Period) -> Int {
  cards.sum(card => if period.has(card) { card.party_size * card.nights() } else { 0 })
}

// `unresolved_nights` are on trips that came from the island by an open link. They passed through
// it, but may have entered the region somewhere else.
pub data Gateway {
  island: Text,
  nights_elsewhere: Int,
  unresolved_nights_elsewhere: Int,
  destinations: List<Destination>,
}

pub data Destination { island: Text, nights: Int, unresolved_nights: Int }
pub Gateway is Json

// Has each of `islands`, with the most nights elsewhere first.
pub fn rank(found: [Trip], period: Period, islands: Set<Text>) -> List<Gateway> {
  nights = nights_by_entry(found, period)
  codes = islands.keys().sorted()
  gateways = codes.map(gateway => {
    destinations = codes.filter_map(island => {
      destination = Destination {
        island,
        nights: nights.get((:gateway(gateway), island)) else 0,
        unresolved_nights: nights.get((:unresolved(gateway), island)) else 0,
      }

      has_nights = destination.nights + destination.unresolved_nights > 0
      if island != gateway and has_nights { destination } else { none }
    })

    Gateway {
      island: gateway,
      nights_elsewhere: destinations.sum(destination => destination.nights),
      unresolved_nights_elsewhere: destinations.sum(destination => destination.unresolved_nights),
      destinations,
    }
  })

  gateways.sorted_by(gateway => -gateway.nights_elsewhere)
}
