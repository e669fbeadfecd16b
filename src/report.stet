// A period's figures. Arrivals, visitors and visitor nights count people, and not parties.
import json { Json }
import ./card { Card, Day }
import ./circuits { Circuit }
import ./gateways { Gateway }
import ./period { Period }
import ./trips { End, Trip }
import ./visitors { Range }

pub data Report {
  from: Day,
  to: Day,
  cards: Int,
  arrivals: Int,
  visitors: Range,
  visitor_nights: Int,
  trips: TripCounts,
  islands: List<IslandTotals>,
  circuits: List<Circuit>,
  gateways: List<Gateway>,
}

pub Report is Json

// Each trip is in one of these. A trip with both kinds of open end is among the doubtful ones.
pub data TripCounts { complete: Int, with_doubtful_link: Int, with_missing_card: Int }

// What an island's own figures would show.
pub data IslandTotals { island: Text, cards: Int = 0, arrivals: Int = 0, visitor_nights: Int = 0 }

// Each of `found` has an arrival in `period`, and `islands` has every card's island.
pub fn build(found: [Trip], period: Period, islands: Set<Text>, max_circuits: Size) -> Report {
  totals = by_island(found, period, islands)
  Report {
    from: period.from,
    to: period.to,
    cards: totals.sum(island => island.cards),
    arrivals: totals.sum(island => island.arrivals),
    visitors: visitors.count(found, period),
    visitor_nights: totals.sum(island => island.visitor_nights),
    trips: count_trips(found),
    islands: totals,
    circuits: circuits.most_common(found, max_circuits),
    gateways: gateways.rank(found, period, islands),
  }
}

fn count_trips(found: [Trip]) -> TripCounts {
  claim result.complete + result.with_doubtful_link + result.with_missing_card == found.size

  var complete = 0, with_doubtful_link = 0, with_missing_card = 0
  for trip in found {
    match (trip.start, trip.end) {
      (:outside, :outside) => complete += 1
      (:doubtful, _) | (_, :doubtful) => with_doubtful_link += 1
      (:missing, _) | (_, :missing) => with_missing_card += 1
    }
  }

  TripCounts { complete, with_doubtful_link, with_missing_card }
}

fn by_island(found: [Trip], period: Period, islands: Set<Text>) -> List<IslandTotals> {
  var totals = Map.of(islands.keys().sorted(), island => (island, IslandTotals { island }))
  for trip in found {
    for card in trip.cards {
      if not period.has(card) { continue }
      edit island = totals.get(card.island) else panic("every card's island is registered")
      island.cards += 1
      island.arrivals += card.party_size
      island.visitor_nights += card.visitor_nights()
    }
  }

  totals.values()
}
