// How many different people are behind a period's arrivals.
part proofs/pairs

import json { Json }
import ./card { Cohort }
import ./links { Leg }
import ./period { Period }
import ./trips { Trip }

pub data Range { low: Int, high: Int }
pub Range is Json

// Each of `found` has an arrival in `period`. The high end takes every trip for a different party.
// The low end joins as many trips at their doubtful links as can be joined at once.
pub fn count(found: [Trip], period: Period) -> Range {
  claim result.high == found.sum(trip => trip.first().party_size)

  var parties = Map<Cohort, Int>()
  var departures = Map<Leg, List<Int>>(), arrivals = Map<Leg, List<Int>>()
  for trip in found {
    parties.increment(trip.first().cohort())

    // A link to a card outside the period can't join two of the period's arrivals.
    if trip.end == :doubtful and period.has(trip.last()) {
      crossing = links.departure(trip.last())
      departures.get_or_insert(crossing.leg, []).push(crossing.day)
    }

    if trip.start == :doubtful and period.has(trip.first()) {
      crossing = links.arrival(trip.first())
      arrivals.get_or_insert(crossing.leg, []).push(crossing.day)
    }
  }

  for leg, days_left in departures {
    days_arrived = arrivals.get(leg) else continue
    parties[leg.cohort] -= most_pairs(days_left.sorted(), days_arrived.sorted())
  }

  // Day visits on one date can pair off in a circle, but somebody made them.
  var low = 0
  for cohort, fewest in parties { low += cohort.party_size * max(fewest, 1) }

  Range { low, high: found.sum(trip => trip.first().party_size) }
}

// How many departures can each have an arrival of their own, on that day or the next. Both lists
// are sorted. Giving each the earliest arrival that it can have leaves the most for the rest.
fn most_pairs(departures: [Int], arrivals: [Int]) -> Int {
  claim 0 <= result <= min(departures.size, arrivals.size)
  claim result == greedy_pairs(departures, arrivals)

  var pairs = 0, next = 0
  for done, day in departures {
    invariant 0 <= next <= arrivals.size
    invariant pairs + greedy_pairs(departures[done..], arrivals[next..])
      == greedy_pairs(departures, arrivals)

    while next < arrivals.size and arrivals[next] < day {
      invariant pairs + greedy_pairs(departures[done..], arrivals[next..])
        == greedy_pairs(departures, arrivals)

      next += 1
    }

    if next < arrivals.size and arrivals[next] <= day + 1 {
      pairs += 1
      next += 1
    }
  }

  pairs
}
