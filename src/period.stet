// The dates that someone asks about, and the whole trips that have an arrival on them.
part proofs/period

import server/http
import ./card { Card, Cohort, Day }
import ./compute
import ./links { Circle, fits, is_in_circle, is_link }
import ./trips { Trip, cards_of }

// Both dates are included.
pub data Period { from: Day, to: Day } where from <= to, "needs `from` to be on or before `to`"
pub Period is http.Query

// A card counts in the period of its arrival, with all of its nights.
pub fn Period.has(self, card: Card) -> Bool {
  claim result == (@from.day_number() <= card.arrived.day_number() <= @to.day_number())

  @from <= card.arrived <= @to
}

pub spec fn Period.own(self, cards: [Card]) -> [Card] { cards.filter(card => @has(card)) }

// True if `found` are the trips of `cards` that have an arrival in the period, each of them once.
pub spec fn Period.has_trips(self, found: [Trip], cards: [Card], islands: Set<Text>) -> Bool {
  (every trip in found {
    trip.is_trip_of(cards, islands) and trip.cards.any(card => @has(card))
  }) and is_permutation(@own(cards_of(found)), @own(cards))
}

// A trip that's found for one period is found for any other in which it has an arrival, whatever
// order the cards are in.
pub proof fn dates_and_order_are_ignored(
  period: Period,
  found: [Trip],
  cards: [Card],
  other: Period,
  others: [Trip],
  shuffled: [Card],
  islands: Set<Text>,
  trip: Trip,
  step: Int,
) {
  require period.has_trips(found, cards, islands) and other.has_trips(others, shuffled, islands)
  require is_permutation(cards, shuffled)
  require found.has(trip) and 0 <= step < trip.cards.size and other.has(trip.cards[step])

  claim others.has(trip)

  card = trip.cards[step]
  trips.order_is_ignored(cards, shuffled, islands, trip)
  prove other.own(shuffled).has(card)
  prove cards_of(others).has(card)
  prove any each in others { each.cards.has(card) }
  if others.first_where(each => each.cards.has(card)) is some(same) {
    trips.a_card_has_one_trip(shuffled, islands, trip, same, step, same.cards.find(card) else 0)
  }
}

// Chains `cards`, and keeps the trips that have an arrival in the period.
pub fn Period.trips_among(self, cards: [Card], islands: Set<Text>) -> List<Trip> {
  claim @has_trips(result, cards, islands)

  chained = trips.chain(cards, islands)
  proof others_add_nothing(self, chained)
  proof permutation_filter(cards_of(chained), cards, card => @has(card))
  chained.filter(trip => trip.cards.any(card => @has(card)))
}

// Days, by their numbers. Both ends are included.
pub data Window { first: Int, last: Int }

// True if `card` is one of the cohort's, and its stay overlaps the window.
spec fn Window.has(self, cohort: Cohort, card: Card) -> Bool {
  card.is_in(cohort) and card.departed.day_number() >= @first and card.arrived.day_number() <= @last
}

// Which of the period's cards share a trip depends only on the stays that overlap these days.
pub fn Period.days_of_rivals(self) -> Window {
  claim every earlier: Card {
    every later: Card {
      if fits(earlier, later) and @has(earlier) and @has(later) {
        every rival: Card {
          if fits(earlier, rival) or fits(rival, later) { result.has(later.cohort(), rival) }
        }
      }
    }
  }

  Window { first: @from.day_number() - 1, last: @to.day_number() + 1 }
}

// The proofs stop at this call, since they can't see what a query returns.
fn fetch<E>(
  cohort: Cohort,
  window: Window,
  cards_during: fn(Cohort, Window) -> List<Card> fails E,
) -> List<Card> {
  cards_during(cohort, window)
}

// True if each fetch returned just those of `all_cards` that it was asked for, in any order.
spec fn were_fetched_from(all_cards: [Card]) -> Bool {
  every fetch(cohort, window, _) returned cards {
    is_permutation(cards, all_cards.filter(card => window.has(cohort, card)))
  }
}

// Most trips end within this many days, so one read is usually enough.
const first_margin = 30

// Returns the trips that chaining every card would give, of those with an arrival in the period.
// Cards of different cohorts never fit, so each of `cohorts` is read and chained by itself. A long
// trip then widens only its own cohort's read.
pub fn Period.whole_trips<E>(
  self,
  cohorts: [Cohort],
  islands: Set<Text>,
  cards_during: fn(Cohort, Window) -> List<Card> fails E,
) -> List<Trip> {
  claim every all_cards: List<Card> {
    if succeeds and were_fetched_from(all_cards) and @has_cohorts(cohorts, all_cards) {
      @has_trips(result, all_cards, islands)
    }
  }

  var found = List<Trip>()
  for done, cohort in cohorts {
    invariant every all_cards: List<Card> {
      if were_fetched_from(all_cards) and cohorts.all_distinct(each => each) {
        @has_trips_in(cohorts[..done], found, all_cards, islands)
      }
    }

    more = @trips_of_cohort(cohort, islands, cards_during)
    prove every all_cards: List<Card> {
      if were_fetched_from(all_cards) and cohorts.all_distinct(each => each) {
        @has_trips_in(cohorts[..done + 1], found + more, all_cards, islands)
      }
    } by {
      one_more_cohort(self, cohorts, done, found, more, all_cards, islands)
    }

    found.append(more)
  }

  prove every all_cards: List<Card> {
    if were_fetched_from(all_cards) and @has_cohorts(cohorts, all_cards) {
      @has_trips(found, all_cards, islands)
    }
  } by {
    filter_all(@own(all_cards), card => is_among(card, cohorts))
  }

  found
}

// True if `cohorts` has no repeats, and has the cohort of each of the period's cards.
spec fn Period.has_cohorts(self, cohorts: [Cohort], cards: [Card]) -> Bool {
  cohorts.all_distinct(cohort => cohort) and every card in @own(cards) { is_among(card, cohorts) }
}

spec fn is_among(card: Card, cohorts: [Cohort]) -> Bool {
  cohorts.any(cohort => card.is_in(cohort))
}

// The window is widened until it holds the cohort's trips and every rival for their links.
fn Period.trips_of_cohort<E>(
  self,
  cohort: Cohort,
  islands: Set<Text>,
  cards_during: fn(Cohort, Window) -> List<Card> fails E,
) -> List<Trip> {
  claim every all_cards: List<Card> {
    if succeeds and were_fetched_from(all_cards) {
      @has_trips_in([cohort], result, all_cards, islands)
    }
  }

  var margin = first_margin
  var window = Window { first: @from.day_number() - margin, last: @to.day_number() + margin }
  loop {
    invariant margin > 0 and window.first <= @from.day_number() and @to.day_number() <= window.last

    cards = fetch(cohort, window, cards_during)
    prove every all_cards: List<Card> {
      if were_fetched_from(all_cards) { window.shows(cohort, cards, all_cards) }
    }

    found = compute.aside(() => @trips_among(cards, islands))
    prove @has_trips(found, cards, islands)

    prove every all_cards: List<Card> {
      if were_fetched_from(all_cards) and (every trip in found { window.decides(trip) }) {
        @has_trips_in([cohort], found, all_cards, islands)
      }
    } by {
      window_is_enough(self, cohort, window, cards, found, all_cards, islands)
    }

    needed = days_that_decide(found) else return found
    if window.first <= needed.first and needed.last <= window.last { return found }

    margin *= 2
    window = Window {
      first: if needed.first < window.first { needed.first - margin } else { window.first },
      last: if needed.last > window.last { needed.last + margin } else { window.last },
    }
  }
}

// A card's fits, and their other fits, all arrive or leave within a day of its stay.
fn days_that_decide(found: [Trip]) -> Window? {
  claim every trip in found { result is some(window) and window.decides(trip) }

  first = try found.map(trip => trip.first().arrived.day_number()).min()
  last = try found.map(trip => trip.last().departed.day_number()).max()
  Window { first: first - 1, last: last + 1 }
}
