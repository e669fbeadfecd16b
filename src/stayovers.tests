import ./card { Card }
import ./model
import ./samples {
  born, crowd, day, period_and_trips, stay, travelers, with_details, without_years,
}

fn stayovers_in(cards: [Card], from: Int = 1, to: Int = 100) -> Range {
  (period, found) = period_and_trips(cards, from, to)
  count(found, period)
}

test "a party counts in a period only if it arrived there for a night or more" {
  cards = [stay("US>AG>MS", 1, 5), stay("AG>MS>US", 5, 5), stay("US>KN>US", 1, 1)]
  expect stayovers_in(cards) == Range { low: 2, high: 2 }
  expect stayovers_in(cards, 2, 9) == Range { low: 0, high: 0 }
}

test "a day visit with an open end, or a circle of them, adds nobody" {
  expect stayovers_in([stay("MS>AG>MS", 1, 1), stay("AG>MS>AG", 1, 1)]) == Range { low: 0, high: 0 }
  expect stayovers_in([stay("US>AG>MS", 1, 5), stay("AG>MS>US", 5, 5), stay("AG>MS>US", 6, 6)])
    == Range { low: 2, high: 2 }
}

test "two couples who break their stays with the same day visit may be just four people" {
  (before, visit, after) = (stay("US>AG>MS", 1, 5), stay("AG>MS>AG", 5, 5), stay("MS>AG>US", 5, 9))
  expect stayovers_in([before, before, visit, visit, after, after]) == Range { low: 4, high: 8 }

  // One day visit can't be both couples'.
  expect stayovers_in([before, before, visit, after, after]) == Range { low: 6, high: 8 }
}

test "stays are joined through several day visits, nights at sea and slips of the pen" {
  cards = [
    born(1960, stay("US>AG>MS", 1, 5)),
    born(1906, stay("AG>MS>KN", 6, 6)),
    born(1960, stay("MS>KN>BB", 7, 7)),
    born(1906, stay("KN>BB>US", 8, 9)),
  ]
  expect stayovers_in(cards) == Range { low: 2, high: 4 }
  expect stayovers_in(cards, 1, 7) == Range { low: 2, high: 2 }
}

test "the low end is the fewest people who could have made the stayover trips" (seed: u64) {
  for size in 1..=9 {
    blank = crowd(seed +% u64(size), size)
    for cards in [copy blank, with_details(seed, blank)] {
      for (from, to) in [(1, 9), (2, 3)] {
        stays =
          cards.filter(card => from <= card.arrived.day <= to and card.departed > card.arrived)
        runs = model.trips(cards)
        stayover_trips = runs.filter(run => run.any(card => stays.has(card)))
        range = stayovers_in(cards, from, to)
        expect range.low == model.fewest_people_on(runs, stays)
        expect range.high == stayover_trips.sum(run => run[0].party_size)

        // It's the usual range of the stayover trips, unless that would miss a way to join them.
        (period, found) = period_and_trips(cards, from, to)
        usual = visitors.count(found.filter(trip => has_stayover(trip, period)), period)
        expect range.high == usual.high and range.low <= usual.low
        if range.low == model.fewest_people(stayover_trips) { expect range == usual }
      }
    }
  }
}

test "the range has the true number of stayover visitors" (seed: u64) {
  parties = travelers(seed, max_parties: 200, last_start: 10, max_nights: 1)
  people = parties
    .filter(
      party => party.any(card => day(3) <= card.arrived <= day(12) and card.departed > card.arrived)
    )
    .sum(party => party[0].party_size)
  range = stayovers_in(without_years(parties.flat_map(party => party)), 3, 12)
  expect range.low <= people <= range.high
}
