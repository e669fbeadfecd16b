// A period's figures. Arrivals, visitors and visitor nights count people, and not parties.
part proofs/report

import json { Json }
import ./card { Card, Day, on_island, people_on, visitor_nights_on }
import ./circuits { Circuit }
import ./gateways { Gateway }
import ./period { Period }
import ./scope { DayVisits, Scope }
import ./stayovers
import ./trips { Trip, cards_of }
import ./visitors { Range }

pub data Report {
  from: Day,
  to: Day,
  day_visits: DayVisits?,  // It's shown only if they're excluded.
  cards: Int,
  arrivals: Int,
  visitors: Range,
  visitor_nights: Int,
  trips: TripCounts,
  islands: List<IslandTotals>,
  circuits: List<Circuit>,
  gateways: List<Gateway>,
}

pub Report is Json

// Each trip is in one of these. One with two kinds of open end is in the first that applies.
pub data TripCounts {
  complete: Int = 0,
  with_doubtful_link: Int = 0,
  with_mismatch: Int = 0,
  with_missing_card: Int = 0,
}

spec fn TripCounts.are_those_of(self, found: [Trip]) -> Bool {
  @complete + @with_doubtful_link + @with_mismatch + @with_missing_card == found.size
    and @complete == found.count(trip => trip.start == :outside and trip.end == :outside)
    and @with_doubtful_link == found.count(trip => trip.start == :doubtful or trip.end == :doubtful)
    and @with_mismatch == found.count(trip => {
      (trip.start == :mismatch or trip.end == :mismatch)
        and trip.start != :doubtful
        and trip.end != :doubtful
    })
}

// What an island's own figures would show.
pub data IslandTotals { island: Text, cards: Int = 0, arrivals: Int = 0, visitor_nights: Int = 0 }

spec fn IslandTotals.are_those_of(self, cards: [Card]) -> Bool {
  own = on_island(cards, @island)
  @cards == own.size and @arrivals == people_on(own) and @visitor_nights == visitor_nights_on(own)
}

spec fn Report.has_totals_of(self, cards: [Card]) -> Bool {
  @cards == cards.size
    and @arrivals == people_on(cards)
    and @visitor_nights == visitor_nights_on(cards)
    and every totals in @islands { totals.are_those_of(cards) }
}

spec fn covers(range: Range, found: [Trip], scope: Scope) -> Bool {
  match scope.day_visits {
    :include => visitors.covers(range, found)
    :exclude => stayovers.covers(range, found, scope.period)
  }
}

spec fn is_sensible(range: Range, found: [Trip], scope: Scope) -> Bool {
  match scope.day_visits {
    :include => visitors.is_sensible(range, found)
    :exclude => stayovers.is_sensible(range, found, scope.period)
  }
}

// Each of `found` has an arrival in the scope's period, and `islands` has every card's island.
pub fn build(found: [Trip], scope: Scope, islands: Set<Text>, max_circuits: Size) -> Report {
  claim result.from == scope.period.from and result.to == scope.period.to
  claim result.day_visits
    == if scope.day_visits == :exclude { some(scope.day_visits) } else { none }
  claim result.islands.map(totals => totals.island) == islands.keys().sorted()
  claim result.has_totals_of(scope.counted_cards(cards_of(found)))
  claim is_sensible(result.visitors, found, scope)
  claim result.trips.are_those_of(scope.counted_trips(found))
  claim circuits.are_most_common(result.circuits, scope.counted_trips(found), max_circuits)
  claim result.gateways == gateways.rank(found, scope.period, islands)
  claim is_permutation(result.gateways.map(gateway => gateway.island), islands.keys())
  claim every gateway in result.gateways { gateway.is_true_of(found, scope.period) }

  // If `found` are the period's trips, the figures are true of all the cards that there are.
  claim every all_cards: List<Card> {
    if scope.period.has_trips(found, all_cards, islands) {
      result.has_totals_of(scope.counted_cards(all_cards)) and covers(result.visitors, found, scope)
    }
  }

  totals = by_island(found, scope, islands).values()
  made = Report {
    from: scope.period.from,
    to: scope.period.to,
    day_visits: if scope.day_visits == :exclude { scope.day_visits } else { none },
    cards: totals.sum(island => island.cards),
    arrivals: totals.sum(island => island.arrivals),
    visitors: count_visitors(found, scope),
    visitor_nights: totals.sum(island => island.visitor_nights),
    trips: count_trips(found, scope),
    islands: totals,
    circuits: circuits.most_common(found, max_circuits, trip => scope.counts_trip(trip)),
    gateways: gateways.rank(found, scope.period, islands),
  }

  proof trips_stand_for_all_cards(made, found, scope, islands)
  proof counts_the_right_trips(found, scope)
  made
}

fn count_visitors(found: [Trip], scope: Scope) -> Range {
  claim is_sensible(result, found, scope)
  claim if visitors.are_well_marked(found, scope.period) { covers(result, found, scope) }

  match scope.day_visits {
    :include => visitors.count(found, scope.period)
    :exclude => stayovers.count(found, scope.period)
  }
}

fn count_trips(found: [Trip], scope: Scope) -> TripCounts {
  claim result.are_those_of(scope.counted_trips(found))

  var counts = TripCounts {}
  for done, trip in found {
    invariant counts.are_those_of(scope.counted_trips(found[..done]))

    if not scope.counts_trip(trip) { continue }
    match (trip.start, trip.end) {
      (:outside, :outside) => counts.complete += 1
      (:doubtful, _) | (_, :doubtful) => counts.with_doubtful_link += 1
      (:mismatch, _) | (_, :mismatch) => counts.with_mismatch += 1
      (:missing, _) | (_, :missing) => counts.with_missing_card += 1
    }
  }

  counts
}

// Each island has its own of `cards`, and together they have them all.
spec fn tallies(totals: Map<Text, IslandTotals>, cards: [Card]) -> Bool {
  (every code, own in totals { own.island == code and own.are_those_of(cards) })
    and totals.values().sum(own => own.cards) == cards.size
    and totals.values().sum(own => own.arrivals) == people_on(cards)
    and totals.values().sum(own => own.visitor_nights) == visitor_nights_on(cards)
}

fn by_island(found: [Trip], scope: Scope, islands: Set<Text>) -> Map<Text, IslandTotals> {
  claim result.keys() == islands.keys().sorted()
  claim tallies(result, scope.counted_cards(cards_of(found)))
  claim every trip in found {
    every card in trip.cards { not scope.period.has(card) or islands.has(card.island) }
  }

  codes = islands.keys().sorted()
  var totals = Map.of(codes, island => (island, IslandTotals { island }))
  for done, trip in found {
    invariant has_added(totals, codes, scope, cards_of(found[..done]))

    for at, card in trip.cards {
      invariant has_added(totals, codes, scope, cards_of(found[..done]) + trip.cards[..at])

      spec before = totals
      add_card(edit totals, card, scope)
      proof card_is_added(
        before,
        totals,
        codes,
        scope,
        cards_of(found[..done]) + trip.cards[..at],
        card,
      )
    }
  }

  proof each_trip_is_listed(found, scope.period, codes)
  totals
}

fn add_card(edit totals: Map<Text, IslandTotals>, card: Card, scope: Scope) {
  claim differ_by_card(old totals, totals, scope, card)

  if not scope.period.has(card) { return }
  edit island = totals.get(card.island) else panic("every card's island is registered")
  if not scope.counts_card(card) { return }
  island.cards += 1
  island.arrivals += card.party_size
  island.visitor_nights += card.visitor_nights()
}

// ## With and without day visits

// True if `self` is `usual` less the cards and arrivals of `day_visits`, in all and for each
// island, and has the same nights and gateways.
spec fn Report.lacks_only(self, usual: Report, day_visits: [Card]) -> Bool {
  @gateways == usual.gateways
    and @visitor_nights == usual.visitor_nights
    and @cards == usual.cards - day_visits.size
    and @arrivals == usual.arrivals - people_on(day_visits)
    and @islands.size == usual.islands.size
    and every at in 0..usual.islands.size {
      (before, after) = (usual.islands[at], @islands[at])
      own = on_island(day_visits, before.island)
      after.island == before.island
        and after.visitor_nights == before.visitor_nights
        and after.cards == before.cards - own.size
        and after.arrivals == before.arrivals - people_on(own)
    }
}

pub proof fn excluding_takes_off_only_day_visits(
  found: [Trip],
  period: Period,
  islands: Set<Text>,
  max_circuits: Size,
  usual: Report,
  made: Report,
) {
  require usual == build(found, Scope { period, day_visits: :include }, islands, max_circuits)
  require made == build(found, Scope { period, day_visits: :exclude }, islands, max_circuits)

  claim made.lacks_only(usual, period.own(cards_of(found)).filter(card => card.nights() == 0))

  totals_differ_by_day_visits(usual, made, period, cards_of(found))
}
