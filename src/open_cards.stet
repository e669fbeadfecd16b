// Which cards their unit should check, because a side of theirs is open.
import json { Json }
import ./card { Card }
import ./trips { End, Trip }

// A side of a card is linked, or else has the name of what its trip shows at that end.
pub type Status = linked | outside | missing | mismatch | doubtful

table status_at(end: End) -> Status {
  :outside  => :outside
  :missing  => :missing
  :mismatch => :mismatch
  :doubtful => :doubtful
}

claim every end: End { status_at(end).name == end.name }

fn Status.is_open(self) -> Bool { self is :doubtful | :mismatch | :missing }

pub data OpenCard { card: Card, before: Status, after: Status }
pub OpenCard is Json

// A card is open if it begins or ends a trip anywhere but outside.
spec fn is_open_in(trip: Trip, card: Card) -> Bool {
  (card == trip.first() and trip.start != :outside)
    or (card == trip.last() and trip.end != :outside)
}

spec fn OpenCard.is_true_of(self, trip: Trip) -> Bool {
  any step in 0..trip.cards.size {
    @card == trip.cards[step]
      and @before == (if step == 0 { status_at(trip.start) } else { :linked })
      and @after == (if step == trip.cards.size - 1 { status_at(trip.end) } else { :linked })
  }
}

// Returns those of `cards` that have an open side in one of `found`, in their order.
pub fn among(cards: [Card], found: [Trip]) -> List<OpenCard> {
  claim result.map(item => item.card)
    == cards.filter(card => found.any(trip => is_open_in(trip, card)))
  claim every item in result {
    any trip in found { item.is_true_of(trip) }
  }

  wanted = Set.of(cards)
  var open = Map<Card, OpenCard>()
  for done, trip in found {
    invariant every card: Card {
      open.has(card) == (wanted.has(card) and found[..done].any(each => is_open_in(each, card)))
    }

    invariant every card, item in open {
      item.card == card and any each in found { item.is_true_of(each) }
    }

    spec was_open = open
    for step, card in trip.cards {
      invariant every other: Card {
        open.has(other)
          == (was_open.has(other)
            or (wanted.has(other)
              and ((step > 0 and other == trip.first() and trip.start != :outside)
                or (step == trip.cards.size and other == trip.last() and trip.end != :outside))))
      }

      invariant every other, item in open {
        item.card == other and any each in found { item.is_true_of(each) }
      }

      before = if step == 0 { status_at(trip.start) } else { :linked }
      after = if step == trip.cards.size - 1 { status_at(trip.end) } else { :linked }
      if (before.is_open() or after.is_open()) and wanted.has(card) {
        open[card] = OpenCard { card, before, after }
      }
    }
  }

  cards.filter(card => open.has(card)).map(card => open[card])
}
