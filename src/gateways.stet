// How many nights elsewhere depend on each island as the way into the region.
part proofs/gateways

import json { Json }
import ./card { Card, on_island, visitor_nights_on }
import ./period { Period }
import ./trips { Trip, cards_of }

// The period's cards on trips that entered the region at `gateway`.
spec fn entered_at(found: [Trip], period: Period, gateway: Str) -> [Card] {
  period.own(
    cards_of(found.filter(trip => trip.start == :outside and trip.first().island == gateway))
  )
}

// The period's cards on trips that came from `gateway` by an open link.
spec fn came_from(found: [Trip], period: Period, gateway: Str) -> [Card] {
  period.own(
    cards_of(found.filter(trip => trip.start != :outside and trip.first().previous_port == gateway))
  )
}

// How a trip came to be in the region.
type Entry =
  | gateway(Text)     // It began on this island.
  | unresolved(Text)  // It came from this island by an open link, so it began there or earlier.

fn entry_of(trip: Trip) -> Entry {
  match trip.start {
    :outside => :gateway(trip.first().island)
    :missing | :mismatch | :doubtful => :unresolved(trip.first().previous_port)
  }
}

// The period's visitor nights, by how their trip entered and the island where they were spent.
fn nights_by_entry(found: [Trip], period: Period) -> Map<(Entry, Text), Int> {
  // Each night is credited once.
  claim result.values().sum() == found.sum(trip => nights_in(trip.cards, period))
  claim every _, amount in result { amount >= 0 }
  claim every entry: Entry {
    every island: Text {
      (result.get((entry, island)) else 0) == credit(found, period, entry, island)
    }
  }

  var nights = Map<(Entry, Text), Int>()
  for done, trip in found {
    invariant every way: Entry {
      every island: Text {
        (nights.get((way, island)) else 0) == credit(found[..done], period, way, island)
      }
    }

    entry = entry_of(trip)
    spec before = nights
    for at, card in trip.cards {
      invariant nights.values().sum() == before.values().sum() + nights_in(trip.cards[..at], period)
      invariant every way: Entry {
        every island: Text {
          (nights.get((way, island)) else 0)
            == (before.get((way, island)) else 0)
              + if way == entry { nights_at(trip.cards[..at], period, island) } else { 0 }
        }
      }

      if period.has(card) {
        nights.get_or_insert((entry, card.island), 0) += card.visitor_nights()
      }
    }
  }

  nights
}

spec fn nights_in(cards: [Card], period: Period) -> Int {
  cards.sum(card => if period.has(card) { card.party_size * card.nights() } else { 0 })
}

// `unresolved_nights` are on trips that came from the island by an open link. They passed through
// it, but may have entered the region somewhere else.
pub data Gateway {
  island: Text,
  nights_elsewhere: Int,
  unresolved_nights_elsewhere: Int,
  destinations: List<Destination>,
}

pub data Destination { island: Text, nights: Int, unresolved_nights: Int }
pub Gateway is Json

// Both totals and every destination are right, and no destination's nights are left out.
pub spec fn Gateway.is_true_of(self, found: [Trip], period: Period) -> Bool {
  (certain, unresolved) = (entered_at(found, period, @island), came_from(found, period, @island))
  @nights_elsewhere == nights_off(certain, @island)
    and @unresolved_nights_elsewhere == nights_off(unresolved, @island)
    and @nights_elsewhere == @destinations.sum(place => place.nights)
    and @unresolved_nights_elsewhere == @destinations.sum(place => place.unresolved_nights)
    and @destinations.all_distinct(place => place.island)
    and every place in @destinations {
      place.island != @island
        and place.nights == visitor_nights_on(on_island(certain, place.island))
        and place.unresolved_nights == visitor_nights_on(on_island(unresolved, place.island))
    }
}

spec fn nights_off(cards: [Card], island: Str) -> Int {
  visitor_nights_on(cards.filter(card => card.island != island))
}

// Has each of `islands`, with the most nights elsewhere first.
pub fn rank(found: [Trip], period: Period, islands: Set<Text>) -> List<Gateway> {
  proved require every trip in found {
    every card in trip.cards { not period.has(card) or islands.has(card.island) }
  }

  claim is_permutation(result.map(gateway => gateway.island), islands.keys())
  claim every gateway in result { gateway.is_true_of(found, period) }
  claim every at in 1..result.size {
    result[at - 1].nights_elsewhere >= result[at].nights_elsewhere
  }

  nights = nights_by_entry(found, period)
  codes = islands.keys().sorted()
  var gateways = List<Gateway>()
  for done, code in codes {
    invariant gateways.map(gateway => gateway.island) == codes[..done]
    invariant every gateway in gateways { gateway.is_true_of(found, period) }

    gateway = tally_of(code, codes, nights)
    proof tally_is_true(gateway, codes, nights, found, period)
    gateways.push(gateway)
  }

  gateways.sorted_by(gateway => -gateway.nights_elsewhere)
}

fn tally_of(gateway: Text, codes: [Text], nights: Map<(Entry, Text), Int>) -> Gateway {
  proved require codes.all_distinct(code => code)
  proved require every _, amount in nights { amount >= 0 }

  claim result.island == gateway and is_read_from(result, codes, nights)

  var destinations = List<Destination>()
  for done, island in codes {
    invariant are_read_from(destinations, gateway, codes[..done], nights)

    destination = Destination {
      island,
      nights: nights.get((:gateway(gateway), island)) else 0,
      unresolved_nights: nights.get((:unresolved(gateway), island)) else 0,
    }

    has_nights = destination.nights + destination.unresolved_nights > 0
    if island != gateway and has_nights { destinations.push(destination) }
  }

  Gateway {
    island: gateway,
    nights_elsewhere: destinations.sum(destination => destination.nights),
    unresolved_nights_elsewhere: destinations.sum(destination => destination.unresolved_nights),
    destinations,
  }
}
