// How many different people are behind a period's arrivals.
//
// Every trip counts here, so each join makes one party fewer, whatever happens on the other legs.
// That lets the low end be found a leg at a time, by pairing off sorted days. stayovers.stet needs
// a maximum flow instead. That isn't used here because it's slower, and could count nobody for day
// visits that go in a circle.
part proofs/pairs, proofs/visitors

import json { Json }
import ./card { Card, Cohort }
import ./links { Leg, fits_without_details }
import ./period { Period }
import ./trips { Trip }

pub data Range { low: Int, high: Int }
pub Range is Json

// One way of joining the trips at their open ends, whatever the details say. It lists the trips
// that each party made, in order.
pub spec data Settling { parties: List<List<Trip>> }

pub spec fn Settling.settles(self, found: [Trip]) -> Bool {
  is_permutation(@parties.flat_map(party => party), found)
    and every party in @parties { could_be_one_party(party) }
}

spec fn could_be_one_party(party: [Trip]) -> Bool {
  party.size > 0 and every step in 1..party.size {
    fits_without_details(party[step - 1].last(), party[step].first())
  }
}

pub spec fn Settling.people(self) -> Int {
  @parties.sum(party => if party.size > 0 { party[0].first().party_size } else { 0 })
}

// True if the range has the number of people that each way of settling gives.
pub spec fn covers(range: Range, found: [Trip]) -> Bool {
  every way: Settling {
    if way.settles(found) { range.low <= way.people() <= range.high }
  }
}

// It counts nobody only if nobody came, and is one number if no end is doubtful or mismatched.
pub spec fn is_sensible(range: Range, found: [Trip]) -> Bool {
  range.high == found.sum(trip => trip.first().party_size)
    and 0 <= range.low <= range.high
    and (range.low == 0) == found.is_empty()
    and (range.low == range.high or any trip in found { trip.end is :doubtful | :mismatch })
}

// Each of `found` has an arrival in `period`. The high end takes every trip for a different party.
// The low end joins as many trips at their doubtful and mismatched ends as can be joined at once.
pub fn count(found: [Trip], period: Period) -> Range {
  claim is_sensible(result, found)
  claim if are_well_marked(found, period) { covers(result, found) }

  tally = tally_of(found, period)
  range = Range { low: tally.fewest_people(), high: found.sum(trip => trip.first().party_size) }
  proof low_is_in_bounds(tally, found, period)
  prove every way: Settling {
    if are_well_marked(found, period) and way.settles(found) {
      range.low <= way.people() <= range.high
    }
  } by {
    range_has_settling(tally, found, period, way)
  }

  range
}

// Each cohort's number of trips, and the days of the ends that could join on each leg.
data Tally {
  trips: Map<Cohort, Int> = Map(),
  departures: Map<Leg, List<Int>> = Map(),
  arrivals: Map<Leg, List<Int>> = Map(),
}

fn tally_of(found: [Trip], period: Period) -> Tally {
  claim result.is_of(found, period)

  var tally = Tally {}
  for done, trip in found {
    invariant are_counted(tally.trips, found[..done])
    invariant are_departures_of(tally.departures, found[..done], period)
    invariant are_arrivals_of(tally.arrivals, found[..done], period)

    tally.trips.increment(trip.first().cohort())

    // A link to a card outside the period can't join two of the period's arrivals.
    if trip.end.could_join() and period.has(trip.last()) {
      crossing = links.departure(trip.last())
      tally.departures.get_or_insert(crossing.leg, []).push(crossing.day)
    }

    if trip.start.could_join() and period.has(trip.first()) {
      crossing = links.arrival(trip.first())
      tally.arrivals.get_or_insert(crossing.leg, []).push(crossing.day)
    }
  }

  tally
}

fn Tally.fewest_people(self) -> Int {
  claim result == @low_end()

  var joins = Map<Cohort, Int>()
  legs = @departures.keys()
  for done, leg in legs {
    invariant every cohort: Cohort {
      (joins.get(cohort) else 0) == @most_joins(legs[..done], cohort)
    }

    days_arrived = @arrivals.get(leg) else continue
    joins.get_or_insert(leg.cohort, 0) += most_pairs(
      @departures[leg].sorted(),
      days_arrived.sorted(),
    )
  }

  // Day visits on one date can pair off in a circle, but somebody made them.
  @trips.keys()
    .sum(cohort => cohort.party_size * max(@trips[cohort] - (joins.get(cohort) else 0), 1))
}

// How many departures can each have an arrival of their own, on that day or the next. Both lists
// are sorted. Giving each the earliest arrival that it can have leaves the most for the rest.
fn most_pairs(departures: [Int], arrivals: [Int]) -> Int {
  claim 0 <= result <= min(departures.size, arrivals.size)
  claim result == greedy_pairs(departures, arrivals)

  var pairs = 0, next = 0
  for done, day in departures {
    // The pairs so far, and those that the remaining days will make, are all of them.
    invariant pairs + greedy_pairs(departures[done..], arrivals[next..])
      == greedy_pairs(departures, arrivals)

    while next < arrivals.size and arrivals[next] < day {
      invariant pairs + greedy_pairs(departures[done..], arrivals[next..])
        == greedy_pairs(departures, arrivals)

      next += 1
    }

    if next < arrivals.size and arrivals[next] <= day + 1 {
      pairs += 1
      next += 1
    }
  }

  pairs
}
