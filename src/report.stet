// A period's figures. Arrivals, visitors and visitor nights count people, and not parties.
part proofs/report

import json { Json }
import ./card { Card, Day, on_island, people_on, visitor_nights_on }
import ./circuits { Circuit }
import ./gateways { Gateway }
import ./period { Period }
import ./stayovers
import ./trips { End, Trip, cards_of }
import ./visitors { Range }

// Whether a report counts the cards that have no nights. They're chained either way.
pub type DayVisits = include | exclude

fn DayVisits.counts(self, card: Card) -> Bool { self == :include or not card.is_day_visit() }

fn DayVisits.keeps(self, trip: Trip, period: Period) -> Bool {
  self == :include or stayovers.has_stayover(trip, period)
}

spec fn DayVisits.counted(self, cards: [Card]) -> [Card] {
  cards.filter(card => self == :include or card.nights() >= 1)
}

spec fn DayVisits.kept(self, found: [Trip], period: Period) -> [Trip] {
  found.filter(trip => self == :include or stayovers.is_stayover_trip(trip, period))
}

pub data Report {
  from: Day,
  to: Day,
  day_visits: DayVisits?,  // It's shown only if they're excluded.
  cards: Int,
  arrivals: Int,
  visitors: Range,
  visitor_nights: Int,
  trips: TripCounts,
  islands: List<IslandTotals>,
  circuits: List<Circuit>,
  gateways: List<Gateway>,
}

pub Report is Json

// Each trip is in one of these. One with two kinds of open end is in the first that applies.
pub data TripCounts {
  complete: Int,
  with_doubtful_link: Int,
  with_mismatch: Int,
  with_missing_card: Int,
}

spec fn TripCounts.are_those_of(self, found: [Trip]) -> Bool {
  @complete + @with_doubtful_link + @with_mismatch + @with_missing_card == found.size
    and @complete == found.count(trip => trip.start == :outside and trip.end == :outside)
    and @with_doubtful_link == found.count(trip => trip.start == :doubtful or trip.end == :doubtful)
    and @with_mismatch == found.count(trip => {
      (trip.start == :mismatch or trip.end == :mismatch)
        and trip.start != :doubtful
        and trip.end != :doubtful
    })
}

// What an island's own figures would show.
pub data IslandTotals { island: Text, cards: Int = 0, arrivals: Int = 0, visitor_nights: Int = 0 }

spec fn IslandTotals.are_those_of(self, cards: [Card]) -> Bool {
  own = on_island(cards, @island)
  @cards == own.size and @arrivals == people_on(own) and @visitor_nights == visitor_nights_on(own)
}

spec fn Report.has_totals_of(self, cards: [Card]) -> Bool {
  @cards == cards.size
    and @arrivals == people_on(cards)
    and @visitor_nights == visitor_nights_on(cards)
    and every totals in @islands { totals.are_those_of(cards) }
}

spec fn Report.has_visitors_of(self, found: [Trip], period: Period, day_visits: DayVisits) -> Bool {
  match day_visits {
    :include => visitors.covers(@visitors, found)
    :exclude => stayovers.covers(@visitors, found, period)
  }
}

// True if `self` is `usual` less the cards and arrivals of `day_visits`, in all and for each
// island, and has the same nights and gateways.
spec fn Report.lacks_only(self, usual: Report, day_visits: [Card]) -> Bool {
  @gateways == usual.gateways
    and @visitor_nights == usual.visitor_nights
    and @cards == usual.cards - day_visits.size
    and @arrivals == usual.arrivals - people_on(day_visits)
    and @islands.size == usual.islands.size
    and every at in 0..usual.islands.size {
      (before, after) = (usual.islands[at], @islands[at])
      own = on_island(day_visits, before.island)
      after.island == before.island
        and after.visitor_nights == before.visitor_nights
        and after.cards == before.cards - own.size
        and after.arrivals == before.arrivals - people_on(own)
    }
}

pub proof fn excluding_takes_off_only_day_visits(
  found: [Trip],
  period: Period,
  islands: Set<Text>,
  max_circuits: Size,
  usual: Report,
  made: Report,
) {
  require usual == build(found, period, islands, max_circuits, :include)
  require made == build(found, period, islands, max_circuits, :exclude)

  claim made.lacks_only(usual, period.own(cards_of(found)).filter(card => card.nights() == 0))

  totals_differ_by_day_visits(usual, made, period.own(cards_of(found)))
}

// Each of `found` has an arrival in `period`, and `islands` has every card's island.
pub fn build(
  found: [Trip],
  period: Period,
  islands: Set<Text>,
  max_circuits: Size,
  day_visits: DayVisits = :include,
) -> Report {
  spec kept = day_visits.kept(found, period)
  claim result.from == period.from and result.to == period.to
  claim result.day_visits == if day_visits == :exclude { some(day_visits) } else { none }
  claim result.islands.map(totals => totals.island) == islands.keys().sorted()
  claim every all_cards: List<Card> {
    if period.has_trips(found, all_cards, islands) {
      result.has_totals_of(day_visits.counted(period.own(all_cards)))
        and result.has_visitors_of(found, period, day_visits)
    }
  }

  claim result.has_totals_of(day_visits.counted(period.own(cards_of(found))))
  claim match day_visits {
    :include => visitors.is_sensible(result.visitors, found)
    :exclude => stayovers.is_sensible(result.visitors, found, period)
  }

  claim circuits.are_most_common(result.circuits, kept, max_circuits)
  claim result.gateways == gateways.rank(found, period, islands)
  claim is_permutation(result.gateways.map(gateway => gateway.island), islands.keys())
  claim every gateway in result.gateways { gateway.is_true_of(found, period) }
  claim result.trips.are_those_of(kept)

  totals = by_island(found, period, islands, day_visits).values()
  made = Report {
    from: period.from,
    to: period.to,
    day_visits: if day_visits == :exclude { day_visits } else { none },
    cards: totals.sum(island => island.cards),
    arrivals: totals.sum(island => island.arrivals),
    visitors: match day_visits {
      :include => visitors.count(found, period)
      :exclude => stayovers.count(found, period)
    },
    visitor_nights: totals.sum(island => island.visitor_nights),
    trips: count_trips(found, trip => day_visits.keeps(trip, period)),
    islands: totals,
    circuits: circuits.most_common(found, max_circuits, trip => day_visits.keeps(trip, period)),
    gateways: gateways.rank(found, period, islands),
  }

  prove every all_cards: List<Card> {
    if period.has_trips(found, all_cards, islands) {
      made.has_totals_of(day_visits.counted(period.own(all_cards)))
    }
  } by {
    permutation_filter(
      period.own(cards_of(found)),
      period.own(all_cards),
      card => day_visits == :include or card.nights() >= 1,
    )
    totals_ignore_order(
      made,
      day_visits.counted(period.own(cards_of(found))),
      day_visits.counted(period.own(all_cards)),
    )
  }

  prove every all_cards: List<Card> {
    if period.has_trips(found, all_cards, islands) {
      made.has_visitors_of(found, period, day_visits)
    }
  } by {
    visitors.trips_are_well_marked(found, period, all_cards, islands)
  }

  proof filter_same(
    found,
    trip => day_visits.keeps(trip, period),
    trip => day_visits == :include or stayovers.is_stayover_trip(trip, period),
  )
  made
}

fn count_trips(found: [Trip], is_kept: fn(Trip) -> Bool) -> TripCounts {
  claim result.are_those_of(found.filter(is_kept))

  var complete = 0, with_doubtful_link = 0, with_mismatch = 0, with_missing_card = 0
  for trip in found {
    if not is_kept(trip) { continue }
    match (trip.start, trip.end) {
      (:outside, :outside) => complete += 1
      (:doubtful, _) | (_, :doubtful) => with_doubtful_link += 1
      (:mismatch, _) | (_, :mismatch) => with_mismatch += 1
      (:missing, _) | (_, :missing) => with_missing_card += 1
    }
  }

  TripCounts { complete, with_doubtful_link, with_mismatch, with_missing_card }
}

// Each island has its own of `cards`, and together they have them all.
spec fn tallies(totals: Map<Text, IslandTotals>, cards: [Card]) -> Bool {
  (every code, own in totals { own.island == code and own.are_those_of(cards) })
    and totals.values().sum(own => own.cards) == cards.size
    and totals.values().sum(own => own.arrivals) == people_on(cards)
    and totals.values().sum(own => own.visitor_nights) == visitor_nights_on(cards)
}

fn by_island(
  found: [Trip],
  period: Period,
  islands: Set<Text>,
  day_visits: DayVisits,
) -> Map<Text, IslandTotals> {
  claim result.keys() == islands.keys().sorted()
  claim tallies(result, day_visits.counted(period.own(cards_of(found))))
  claim every trip in found {
    every card in trip.cards { not period.has(card) or islands.has(card.island) }
  }

  var totals = Map.of(islands.keys().sorted(), island => (island, IslandTotals { island }))
  for done, trip in found {
    invariant totals.keys() == islands.keys().sorted()
    invariant tallies(totals, day_visits.counted(period.own(cards_of(found[..done]))))
    invariant every code, _ in totals { islands.has(code) }
    invariant every earlier in found[..done] {
      every card in earlier.cards { not period.has(card) or islands.has(card.island) }
    }

    for at, card in trip.cards {
      invariant totals.keys() == islands.keys().sorted()
      invariant tallies(
        totals,
        day_visits.counted(period.own(cards_of(found[..done])))
          + day_visits.counted(period.own(trip.cards[..at])),
      )
      invariant every code, _ in totals { islands.has(code) }
      invariant every earlier in trip.cards[..at] {
        not period.has(earlier) or islands.has(earlier.island)
      }

      if not period.has(card) { continue }
      spec before = totals
      edit island = totals.get(card.island) else panic("every card's island is registered")
      if not day_visits.counts(card) { continue }
      island.cards += 1
      island.arrivals += card.party_size
      island.visitor_nights += card.visitor_nights()

      spec seen = day_visits.counted(period.own(cards_of(found[..done])))
        + day_visits.counted(period.own(trip.cards[..at]))
      prove day_visits.counted(period.own(cards_of(found[..done])))
          + day_visits.counted(period.own(trip.cards[..at + 1]))
        == seen + [card]
      prove every code, own in totals {
        own.island == code and own.are_those_of(seen + [card])
      } by {
        prove before[code].are_those_of(seen) and before[code].island == code
        one_more_card(before[code], own, seen, card)
      }

      prove visitor_nights_on(seen + [card]) == visitor_nights_on(seen) + card.visitor_nights()
      prove totals.values().sum(own => own.visitor_nights)
        == before.values().sum(own => own.visitor_nights) + card.visitor_nights()
      prove tallies(totals, seen + [card])
    }
  }

  totals
}
