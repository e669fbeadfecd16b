// Why the range covers every way of joining the trips. A settling's joins on one leg are a pairing
// of that leg's days, so there are no more of them than `most_pairs` finds. A cohort has a party
// for each of its trips, less one for each join.
part of visitors

// ## What the tally holds

spec fn trips_in(found: [Trip], cohort: Cohort) -> Int {
  found.count(trip => trip.first().is_in(cohort))
}

spec fn leaves_by(trip: Trip, leg: Leg, period: Period) -> Bool {
  trip.end.could_join()
    and period.has(trip.last())
    and trip.last().is_in(leg.cohort)
    and trip.last().island == leg.from
    and trip.last().next_port == leg.to
}

spec fn comes_by(trip: Trip, leg: Leg, period: Period) -> Bool {
  trip.start.could_join()
    and period.has(trip.first())
    and trip.first().is_in(leg.cohort)
    and trip.first().previous_port == leg.from
    and trip.first().island == leg.to
}

spec fn days_left(found: [Trip], leg: Leg, period: Period) -> [Int] {
  found
    .filter(trip => leaves_by(trip, leg, period))
    .map(trip => Int(trip.last().departed.day_number()))
}

spec fn days_came(found: [Trip], leg: Leg, period: Period) -> [Int] {
  found
    .filter(trip => comes_by(trip, leg, period))
    .map(trip => Int(trip.first().arrived.day_number()))
}

spec fn days_on(days: Map<Leg, List<Int>>, leg: Leg) -> [Int] {
  if days.get(leg) is some(listed) { listed } else { [] }
}

spec fn are_counted(counts: Map<Cohort, Int>, found: [Trip]) -> Bool {
  (every cohort: Cohort { (counts.get(cohort) else 0) == trips_in(found, cohort) })
    and (every cohort, number in counts { number > 0 and cohort.party_size > 0 })
    and every trip in found { counts.has(trip.first().cohort()) }
}

spec fn are_departures_of(days: Map<Leg, List<Int>>, found: [Trip], period: Period) -> Bool {
  every leg: Leg { days_on(days, leg) == days_left(found, leg, period) }
}

spec fn are_arrivals_of(days: Map<Leg, List<Int>>, found: [Trip], period: Period) -> Bool {
  every leg: Leg { days_on(days, leg) == days_came(found, leg, period) }
}

spec fn Tally.is_of(self, found: [Trip], period: Period) -> Bool {
  are_counted(@trips, found)
    and are_departures_of(@departures, found, period)
    and are_arrivals_of(@arrivals, found, period)
}

spec fn Tally.pairs_on(self, leg: Leg) -> Int {
  claim result >= 0

  if @departures.get(leg) is some(left) and @arrivals.get(leg) is some(came) {
    greedy_pairs(left.sorted(), came.sorted())
  } else {
    0
  }
}

spec fn Tally.most_joins(self, legs: [Leg], cohort: Cohort) -> Int {
  claim result >= 0

  legs.sum(leg => if leg.cohort == cohort { @pairs_on(leg) } else { 0 })
}

spec fn Tally.fewest_parties(self, cohort: Cohort) -> Int {
  max((@trips.get(cohort) else 0) - @most_joins(@departures.keys(), cohort), 1)
}

spec fn Tally.low_end(self) -> Int {
  @trips.keys().sum(cohort => cohort.party_size * @fewest_parties(cohort))
}

// ## Adding up the cohorts

spec fn people_in(found: [Trip]) -> Int { found.sum(trip => trip.first().party_size) }

proof fn cohorts_add_up(cohorts: [Cohort], found: [Trip]) {
  require cohorts.all_distinct(cohort => cohort)
  require every trip in found {
    any cohort in cohorts { trip.first().is_in(cohort) }
  }

  claim cohorts.sum(cohort => cohort.party_size * trips_in(found, cohort)) == people_in(found)

  if found.last() is some(trip) {
    rest = found[..found.size - 1]
    cohorts_add_up(cohorts, rest)

    sum_differs_at(
      cohorts,
      cohorts.find_where(cohort => trip.first().is_in(cohort)) else 0,
      cohort => cohort.party_size * trips_in(found, cohort),
      cohort => cohort.party_size * trips_in(rest, cohort),
    )
  }
}

// `firsts` has one trip for each party.
proof fn low_is_at_most(tally: Tally, firsts: [Trip]) {
  require every trip in firsts { tally.trips.has(trip.first().cohort()) }
  require every cohort in tally.trips.keys() {
    cohort.party_size > 0 and tally.fewest_parties(cohort) <= trips_in(firsts, cohort)
  }

  claim tally.low_end() <= people_in(firsts)

  cohorts_add_up(tally.trips.keys(), firsts)
}

proof fn low_is_in_bounds(tally: Tally, found: [Trip], period: Period) {
  require tally.is_of(found, period)

  claim 0 <= tally.low_end() <= people_in(found) and (tally.low_end() == 0) == found.is_empty()
  claim if every trip in found { not trip.end.could_join() } { tally.low_end() == people_in(found) }

  cohorts = tally.trips.keys()
  low_is_at_most(tally, found)
  if every trip in found { not trip.end.could_join() } {
    prove every leg in tally.departures.keys() { tally.pairs_on(leg) == 0 }

    prove every cohort in cohorts { tally.fewest_parties(cohort) == trips_in(found, cohort) }
    cohorts_add_up(cohorts, found)
  }
}

// ## A settling

// True if each trip keeps to one cohort, and the tally leaves out no end that could join another.
pub spec fn are_well_marked(found: [Trip], period: Period) -> Bool {
  every earlier in found {
    earlier.last().is_in(earlier.first().cohort()) and every later in found {
      if fits_without_details(earlier.last(), later.first()) {
        is_open_join(earlier, later, period)
      }
    }
  }
}

spec fn is_open_join(earlier: Trip, later: Trip, period: Period) -> Bool {
  fits_without_details(earlier.last(), later.first())
    and earlier.last().is_in(earlier.first().cohort())
    and earlier.end.could_join()
    and period.has(earlier.last())
    and later.start.could_join()
    and period.has(later.first())
}

// The trips before and after each of the parties' joins, at the same positions.
spec fn before_joins(parties: [List<Trip>]) -> [Trip] {
  parties.flat_map(party => party[..max(party.size - 1, 0)])
}

spec fn after_joins(parties: [List<Trip>]) -> [Trip] {
  parties.flat_map(party => party[min(party.size, 1)..])
}

spec fn first_trips(parties: [List<Trip>]) -> [Trip] {
  parties.flat_map(party => party[..min(party.size, 1)])
}

spec fn last_trips(parties: [List<Trip>]) -> [Trip] {
  parties.flat_map(party => party[max(party.size - 1, 0)..])
}

spec fn are_joins(before: [Trip], after: [Trip], period: Period) -> Bool {
  before.size == after.size
    and every at in 0..before.size { is_open_join(before[at], after[at], period) }
}

spec fn are_joined(parties: [List<Trip>], period: Period) -> Bool {
  every party in parties {
    party.size > 0
      and every step in 1..party.size { is_open_join(party[step - 1], party[step], period) }
  }
}

proof fn parties_make_joins(parties: [List<Trip>], period: Period) {
  require are_joined(parties, period)

  claim are_joins(before_joins(parties), after_joins(parties), period)
  claim Settling { parties }.people() == people_in(first_trips(parties))

  if parties.last() is some(party) {
    rest = parties[..parties.size - 1]
    parties_make_joins(rest, period)
  }
}

proof fn joins_share_out(parties: [List<Trip>]) {
  claim is_permutation(
    first_trips(parties) + after_joins(parties),
    parties.flat_map(party => party),
  )
  claim is_permutation(
    last_trips(parties) + before_joins(parties),
    parties.flat_map(party => party),
  )

  if parties.last() is some(party) {
    joins_share_out(parties[..parties.size - 1])
    prove party == party[..min(party.size, 1)] + party[min(party.size, 1)..]
    prove party == party[..max(party.size - 1, 0)] + party[max(party.size - 1, 0)..]
  }
}

proof fn joins_are_paired(before: [Trip], after: [Trip], leg: Leg, period: Period) {
  require are_joins(before, after, period)

  claim are_paired(days_left(before, leg, period), days_came(after, leg, period))

  if before.size > 0 {
    last = before.size - 1
    joins_are_paired(before[..last], after[..last], leg, period)
    prove leaves_by(before[last], leg, period) == comes_by(after[last], leg, period)
    prove days_left(before, leg, period)
      == days_left(before[..last], leg, period) + days_left([before[last]], leg, period)
    prove days_came(after, leg, period)
      == days_came(after[..last], leg, period) + days_came([after[last]], leg, period)
  }
}

proof fn days_are_drawn(others: [Trip], joined: [Trip], found: [Trip], leg: Leg, period: Period) {
  require is_permutation(others + joined, found)

  claim are_drawn_from(days_left(joined, leg, period), days_left(found, leg, period))
  claim are_drawn_from(days_came(joined, leg, period), days_came(found, leg, period))

  prove is_permutation(days_left(others + joined, leg, period), days_left(found, leg, period))
  prove is_permutation(days_came(others + joined, leg, period), days_came(found, leg, period))
  prove days_left(others + joined, leg, period)
    == days_left(others, leg, period) + days_left(joined, leg, period)
  prove days_came(others + joined, leg, period)
    == days_came(others, leg, period) + days_came(joined, leg, period)
}

proof fn leg_limits_joins(tally: Tally, leg: Leg, left: [Int], came: [Int]) {
  require are_paired(left, came)
  require are_drawn_from(left, days_on(tally.departures, leg))
    and are_drawn_from(came, days_on(tally.arrivals, leg))

  claim left.size <= tally.pairs_on(leg)

  if left.size > 0 {
    if tally.departures.get(leg) is some(departures) and tally.arrivals.get(leg) is some(arrivals) {
      no_pairing_has_more(left, came, departures.sorted(), arrivals.sorted())
    }
  }
}

// Each join is on some leg of its cohort.
proof fn cohort_limits_joins(
  tally: Tally,
  legs: [Leg],
  cohort: Cohort,
  before: [Trip],
  period: Period,
) {
  require every leg in legs { days_left(before, leg, period).size <= tally.pairs_on(leg) }

  claim before.count(trip => is_on_a_leg(trip, legs, cohort, period))
    <= tally.most_joins(legs, cohort)

  if legs.last() is some(leg) {
    rest = legs[..legs.size - 1]
    cohort_limits_joins(tally, rest, cohort, before, period)
    prove every trip in before {
      is_on_a_leg(trip, legs, cohort, period)
        == (is_on_a_leg(trip, rest, cohort, period)
          or (leg.cohort == cohort and leaves_by(trip, leg, period)))
    }
  }
}

spec fn is_on_a_leg(trip: Trip, legs: [Leg], cohort: Cohort, period: Period) -> Bool {
  legs.any(leg => leg.cohort == cohort and leaves_by(trip, leg, period))
}

proof fn leg_is_listed(
  tally: Tally,
  found: [Trip],
  period: Period,
  earlier: Trip,
  later: Trip,
  cohort: Cohort,
) {
  require are_departures_of(tally.departures, found, period) and found.has(earlier)
  require is_open_join(earlier, later, period) and later.first().is_in(cohort)

  claim is_on_a_leg(earlier, tally.departures.keys(), cohort, period)

  leg = Leg { from: earlier.last().island, to: earlier.last().next_port, cohort }
  prove leaves_by(earlier, leg, period)
  prove days_left(found, leg, period).size > 0
  prove tally.departures.has(leg)
  prove tally.departures.keys().has(leg)
}

proof fn joins_are_on_legs(
  tally: Tally,
  found: [Trip],
  period: Period,
  before: [Trip],
  after: [Trip],
  cohort: Cohort,
) {
  require are_departures_of(tally.departures, found, period) and are_joins(before, after, period)
  require every trip in before { found.has(trip) }

  claim trips_in(after, cohort)
    <= before.count(trip => is_on_a_leg(trip, tally.departures.keys(), cohort, period))

  if before.size > 0 {
    last = before.size - 1
    joins_are_on_legs(tally, found, period, before[..last], after[..last], cohort)
    if after[last].first().is_in(cohort) {
      leg_is_listed(tally, found, period, before[last], after[last], cohort)
    }
  }
}

// A party is in the cohort of each of its trips.
proof fn cohort_has_a_party(parties: [List<Trip>], period: Period, cohort: Cohort) {
  require are_joined(parties, period)

  claim if trips_in(parties.flat_map(party => party), cohort) > 0 {
    trips_in(first_trips(parties), cohort) > 0
  }

  if parties.last() is some(party) {
    cohort_has_a_party(parties[..parties.size - 1], period, cohort)
    prove every step in 0..party.size {
      party[step].first().is_in(cohort) == party[0].first().is_in(cohort)
    }

    prove first_trips(parties) == first_trips(parties[..parties.size - 1]) + [party[0]]
  }
}

proof fn settling_is_joined(found: [Trip], period: Period, way: Settling) {
  require are_well_marked(found, period) and way.settles(found)

  claim are_joined(way.parties, period)
}

proof fn range_has_settling(tally: Tally, found: [Trip], period: Period, way: Settling) {
  require tally.is_of(found, period) and are_well_marked(found, period) and way.settles(found)

  claim tally.low_end() <= way.people() <= people_in(found)

  parties = way.parties
  (before, after, firsts) = (before_joins(parties), after_joins(parties), first_trips(parties))
  settling_is_joined(found, period, way)
  parties_make_joins(parties, period)
  joins_share_out(parties)
  part_of_found(firsts, after, found)
  part_of_found(last_trips(parties), before, found)

  legs = tally.departures.keys()
  prove every leg in legs { days_left(before, leg, period).size <= tally.pairs_on(leg) } by {
    joins_are_paired(before, after, leg, period)
    days_are_drawn(firsts, after, found, leg, period)
    days_are_drawn(last_trips(parties), before, found, leg, period)
    leg_limits_joins(tally, leg, days_left(before, leg, period), days_came(after, leg, period))
  }

  prove every cohort in tally.trips.keys() {
    tally.fewest_parties(cohort) <= trips_in(firsts, cohort)
  } by {
    joins_are_on_legs(tally, found, period, before, after, cohort)
    cohort_limits_joins(tally, legs, cohort, before, period)
    cohort_has_a_party(parties, period, cohort)
    trips_add_up([], parties.flat_map(party => party), found, cohort)
  }

  low_is_at_most(tally, firsts)
}

proof fn part_of_found(others: [Trip], joined: [Trip], found: [Trip]) {
  require is_permutation(others + joined, found)

  claim (every trip in others { found.has(trip) }) and every trip in joined { found.has(trip) }
  claim people_in(others) <= people_in(found)

  permutation_has_same_items(others + joined, found)
}

proof fn trips_add_up(others: [Trip], joined: [Trip], found: [Trip], cohort: Cohort) {
  require is_permutation(others + joined, found)

  claim trips_in(others, cohort) + trips_in(joined, cohort) == trips_in(found, cohort)
}

// ## A period's trips

pub proof fn trips_are_well_marked(
  found: [Trip],
  period: Period,
  cards: [Card],
  islands: Set<Text>,
) {
  require period.has_trips(found, cards, islands)

  claim are_well_marked(found, period)

  prove every trip in found { spans(trip, period) } by { trip_spans_period(trip, period, cards) }
  prove every earlier in found {
    every later in found {
      if fits_without_details(earlier.last(), later.first()) {
        is_open_join(earlier, later, period)
      }
    }
  } by {
    prove cards.has(earlier.last()) and cards.has(later.first())
  }
}

spec fn spans(trip: Trip, period: Period) -> Bool {
  trip.last().is_in(trip.first().cohort())
    and trip.first().arrived.day_number() <= period.to.day_number()
    and period.from.day_number() <= trip.last().arrived.day_number()
}

proof fn trip_spans_period(trip: Trip, period: Period, cards: [Card]) {
  require trip.is_linked_in(cards) and trip.cards.any(card => period.has(card))

  claim spans(trip, period)

  prove every card in trip.cards { card.is_in(trip.first().cohort()) }

  trips.stays_are_in_order(cards, trip, trip.cards.find_where(card => period.has(card)) else 0)
}
