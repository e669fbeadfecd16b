// The dates that someone asks about, and the whole trips that have an arrival on them.
import server/http
import ./card { Card, Day }
import ./compute
import ./trips { Trip }

// Both dates are included.
pub data Period { from: Day, to: Day } where from <= to, "needs `from` to be on or before `to`"
pub Period is http.Query

// A card counts in the period of its arrival, with all of its nights.
pub fn Period.has(self, card: Card) -> Bool {
  claim result == (@from.day_number() <= card.arrived.day_number() <= @to.day_number())

  @from <= card.arrived <= @to
}

pub spec fn Period.own(self, cards: [Card]) -> [Card] { cards.filter(card => @has(card)) }

// Days, by their numbers. Both ends are included.
pub data Window { first: Int, last: Int }

// Most trips end within this many days, so one read is usually enough.
const first_margin = 30

// Returns the trips that chaining every card would give, of those with an arrival in `period`.
// `cards_during` returns the cards whose stays overlap a window, which is widened until it holds
// those trips and every rival for their links.
pub fn Period.whole_trips<E>(
  self,
  islands: Set<Text>,
  cards_during: fn(Window) -> List<Card> fails E,
) -> List<Trip> {
  var margin = first_margin
  var window = Window { first: @from.day_number() - margin, last: @to.day_number() + margin }
  loop {
    cards = cards_during(window)
    found = compute.aside(() => {
      trips.chain(cards, islands).filter(trip => trip.cards.any(card => @has(card)))
    })

    needed = days_that_decide(found) else return found
    if window.first <= needed.first and needed.last <= window.last { return found }

    margin *= 2
    window = Window {
      first: if needed.first < window.first { needed.first - margin } else { window.first },
      last: if needed.last > window.last { needed.last + margin } else { window.last },
    }
  }
}

// A card's fits, and their other fits, all arrive or leave within a day of its stay.
fn days_that_decide(found: [Trip]) -> Window? {
  first = try found.map(trip => trip.first().arrived.day_number()).min()
  last = try found.map(trip => trip.last().departed.day_number()).max()
  Window { first: first - 1, last: last + 1 }
}
