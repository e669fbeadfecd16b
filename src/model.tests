// A slow, plain version of the rules, which calls nothing of the program's.
import time
import ./card { Card }
import ./trips as chained { End, Trip }

pub fn would_fit(earlier: Card, later: Card) -> Bool {
  earlier.next_port == later.island
    and later.previous_port == earlier.island
    and earlier.party_size == later.party_size
    and earlier.home_country == later.home_country
    and time.days_between(earlier.departed, later.arrived) is 0 | 1
}

pub fn disagree(earlier: Card, later: Card) -> Bool {
  if not would_fit(earlier, later) { return false }
  gives_years = earlier.birth_year is not none and later.birth_year is not none
  gives_passages = earlier.departed_by is not none and later.arrived_by is not none
  (gives_years and earlier.birth_year != later.birth_year)
    or (gives_passages and earlier.departed_by != later.arrived_by)
}

pub fn fits(earlier: Card, later: Card) -> Bool {
  would_fit(earlier, later) and not disagree(earlier, later)
}

fn sole_next(cards: [Card], card: Card) -> Card? {
  [later] = cards.filter(other => fits(card, other)) else return none
  if cards.count(other => fits(other, later)) == 1 { later } else { none }
}

// The cards that sole fits lead through from `first`, or just `first` if they lead back to it.
fn follow(cards: [Card], first: Card) -> List<Card> {
  var trip: List<Card> = [first]
  while sole_next(cards, trip[trip.size - 1]) is some(later) {
    if later == first { return [first] }
    trip.push(later)
  }

  trip
}

// Each trip's cards. No two of `cards` may be the same.
pub fn trips(cards: [Card]) -> List<List<Card>> {
  tails = cards.map(card => follow(cards, card))
  tails.filter(tail => not tails.any(other => other[1..].has(tail[0])))
}

// `pairs` has `card` with each of the cards, in the order in which they'd be joined.
fn end_at(port: Str, card: Card, pairs: [(Card, Card)], islands: Set<Text>) -> End {
  if pairs.any(((earlier, later)) => fits(earlier, later)) { return :doubtful }
  if pairs.any(((earlier, later)) => disagree(earlier, later)) { return :mismatch }
  if islands.has(port) and not port.starts_with(card.home_country) { :missing } else { :outside }
}

// The same trips, with what's known of their ends.
pub fn trips_with_ends(cards: [Card], islands: Set<Text>) -> List<Trip> {
  trips(cards).map(stays => {
    (first, last) = (stays[0], stays[stays.size - 1])
    Trip {
      cards: stays,
      start: end_at(first.previous_port, first, cards.map(other => (other, first)), islands),
      end: end_at(last.next_port, last, cards.map(other => (last, other)), islands),
    }
  })
}

// The fewest people that could have filled in all of `runs`.
pub fn fewest_people(runs: [List<Card>]) -> Int {
  fewest_people_on(runs, runs.flat_map(run => run))
}

// Tries every way of giving each run of cards a next run, or none, ignoring details, and returns
// the fewest people that could have filled in `counted`. `next` has the choices for earlier runs.
pub fn fewest_people_on(runs: [List<Card>], counted: [Card], next: [Int?] = []) -> Int {
  at = next.size
  if at == runs.size {
    var last_runs = Set<Int>()
    for start, run in runs {
      if not run.any(card => counted.has(card)) { continue }
      var last: Int = start
      while next[last] is some(later) { last = later }
      last_runs.add(last)
    }

    return last_runs.keys().sum(last => runs[last][0].party_size)
  }

  card = runs[at][runs[at].size - 1]
  var fewest = fewest_people_on(runs, counted, next + [none])
  for later, run in runs {
    if would_fit(card, run[0]) and not next.has(later) and not leads_to(next, later, at) {
      fewest = min(fewest, fewest_people_on(runs, counted, next + [some(later)]))
    }
  }

  fewest
}

fn leads_to(next: [Int?], from: Int, to: Int) -> Bool {
  from == to or (from < next.size and next[from] is some(later) and leads_to(next, later, to))
}

// Those of `cards` that have an open side, with the names of both sides.
pub fn open_cards(cards: [Card], all_trips: [Trip]) -> List<(Card, Str, Str)> {
  cards.filter_map(card => {
    trip = all_trips.first_where(each => each.cards.has(card)) else panic("it's in some trip")
    before = if trip.cards.first() == card { trip.start.name } else { "linked" }
    after = if trip.cards.last() == card { trip.end.name } else { "linked" }
    if [before, after].all(side => side is "linked" | "outside") { return none }
    (card, before, after)
  })
}
