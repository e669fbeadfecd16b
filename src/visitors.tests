import ./card { Card }
import ./model
import ./samples {
  born, crowd, day, period_and_trips, stay, travelers, with_details, without_years,
}

fn visitors_in(cards: [Card], from: Int = 1, to: Int = 100) -> Range {
  (period, found) = period_and_trips(cards, from, to)
  count(found, period)
}

test most_pairs {
  [], [1]           => 0
  [1, 2], [2, 3]    => 2
  [2, 2], [1, 4]    => 0
  [1, 1, 1], [1, 2] => 2
  [1, 5], [5, 5]    => 1
}

test "a couple on four islands is two visitors" {
  cards = [
    stay("US>AG>MS", 1, 2),
    stay("AG>MS>KN", 2, 4),
    stay("MS>KN>BB", 4, 6),
    stay("KN>BB>US", 7, 9),
  ]
  expect visitors_in(cards) == Range { low: 2, high: 2 }
  expect visitors_in(cards, 2, 4) == Range { low: 2, high: 2 }
  expect visitors_in(cards, 8, 9) == Range { low: 0, high: 0 }
}

test "a doubtful link makes a range, if both of its cards are in the period" {
  cards = [stay("US>AG>MS", 1, 5), stay("AG>MS>US", 5, 9), stay("AG>MS>US", 6, 9)]
  expect visitors_in(cards) == Range { low: 4, high: 6 }
  expect visitors_in(cards, 1, 5) == Range { low: 2, high: 4 }
  expect visitors_in(cards, 2, 9) == Range { low: 4, high: 4 }
}

test "day visits that go in a circle are still somebody's" {
  expect visitors_in([stay("MS>AG>MS", 1, 1), stay("AG>MS>AG", 1, 1)]) == Range { low: 2, high: 4 }
}

test "a mismatch makes a range, unless the other card is linked or outside the period" {
  cards: List<Card> = [born(1960, stay("US>AG>MS", 1, 3)), born(1906, stay("AG>MS>US", 3, 8))]
  expect visitors_in(cards) == Range { low: 2, high: 4 }
  expect visitors_in(cards, 2, 9) == Range { low: 2, high: 2 }
  expect visitors_in(cards + [born(1960, stay("AG>MS>US", 3, 8))]) == Range { low: 4, high: 4 }
}

// Only a circle lets the low end fall short, and that takes two day visits that would fit.
fn may_have_circle(cards: [Card]) -> Bool {
  day_visits = cards.filter(card => card.arrived == card.departed)
  day_visits.any(a => day_visits.any(b => a.arrived == b.arrived and model.would_fit(a, b)))
}

test "the low end is the fewest people who could have filled in the period's cards" (seed: u64) {
  for size in 1..=9 {
    cards = crowd(seed +% u64(size), size)
    for (from, to) in [(1, 9), (2, 3)] {
      counted = cards.filter(card => day(from) <= card.arrived <= day(to))
      range = visitors_in(cards, from, to)
      fewest = model.fewest_people(counted.map(card => [card]))
      expect range.low <= fewest <= range.high <= counted.sum(card => card.party_size)
      if not may_have_circle(counted) { expect range.low == fewest }
    }
  }
}

test "with details, the low end is the fewest people who could have made the trips" (seed: u64) {
  for size in 1..=9 {
    cards = with_details(seed, crowd(seed +% u64(size), size))
    for (from, to) in [(1, 9), (2, 3)] {
      counted = cards.filter(card => day(from) <= card.arrived <= day(to))
      runs = model.trips(cards).filter(run => run.any(card => counted.has(card)))
      (range, fewest) = (visitors_in(cards, from, to), model.fewest_people(runs))
      expect range.low <= fewest and range.high == runs.sum(run => run[0].party_size)
      if not may_have_circle(counted) { expect range.low == fewest }
    }
  }
}

test "the range has the true number of travelers" (seed: u64) {
  parties = travelers(seed, max_parties: 60, last_start: 20, max_nights: 3)
  people = parties
    .filter(party => party.any(card => day(5) <= card.arrived <= day(15)))
    .sum(party => party[0].party_size)
  cards = parties.flat_map(party => party)
  for range in [visitors_in(cards, 5, 15), visitors_in(without_years(cards), 5, 15)] {
    expect range.low <= people <= range.high
  }
}
