// Which cards fit together, and which of those fits are certain enough to link.
part proofs/links

import ./card { Card, Cohort }

// The rule, as a unit would check it by hand. The party may have spent one night at sea.
pub spec fn fits(earlier: Card, later: Card) -> Bool {
  earlier.next_port == later.island
    and later.previous_port == earlier.island
    and earlier.party_size == later.party_size
    and earlier.home_country == later.home_country
    and 0 <= later.arrived.day_number() - earlier.departed.day_number() <= 1
}

pub spec fn are_sole_fits(cards: [Card], earlier: Int, later: Int) -> Bool {
  0 <= earlier < cards.size
    and 0 <= later < cards.size
    and fits(cards[earlier], cards[later])
    and every other in 0..cards.size {
      (other == later or not fits(cards[earlier], cards[other]))
        and (other == earlier or not fits(cards[other], cards[later]))
    }
}

// The same, of two cards wherever they are in the list.
pub spec fn is_link(cards: [Card], earlier: Card, later: Card) -> Bool {
  cards.has(earlier)
    and cards.has(later)
    and fits(earlier, later)
    and cards.count(other => fits(earlier, other)) == 1
    and cards.count(other => fits(other, later)) == 1
}

// Cards that each follow another of them by a link, so that none can be the first.
pub spec data Circle { members: List<Card> }

pub spec fn Circle.is_closed(self, cards: [Card]) -> Bool {
  every member in @members {
    any earlier in @members { is_link(cards, earlier, member) }
  }
}

pub spec fn Circle.is_around(self, cards: [Card], card: Card) -> Bool {
  @members.has(card) and @is_closed(cards) and every member in @members {
    member.arrived.day_number() == card.arrived.day_number()
      and member.departed.day_number() == card.arrived.day_number()
  }
}

// True if `card` is one of some day visits on one date whose links go in a circle.
pub spec fn is_in_circle(cards: [Card], card: Card) -> Bool {
  any circle: Circle { circle.is_around(cards, card) }
}

// All that the cards on both sides of a journey have to agree on, apart from the day.
pub data Leg { from: Text, to: Text, cohort: Cohort }

// One side of a journey between two ports.
pub data Crossing { leg: Leg, day: Int }

pub fn departure(card: Card) -> Crossing {
  Crossing {
    leg: Leg { from: card.island, to: card.next_port, cohort: card.cohort() },
    day: card.departed.day_number(),
  }
}

pub fn arrival(card: Card) -> Crossing {
  Crossing {
    leg: Leg { from: card.previous_port, to: card.island, cohort: card.cohort() },
    day: card.arrived.day_number(),
  }
}

// The cards that fit one end of a card. A card is named by its position in the list.
pub type Fits = nobody | only(Size) | several

table either(first: Fits, second: Fits) -> Fits {
  :nobody | _       => second
  _       | :nobody => first
  _       | _       => :several
}

spec fn describes(found: Fits, count: Int, is_fit: fn(Int) -> Bool) -> Bool {
  match found {
    :nobody => every at in 0..count { not is_fit(at) }
    :only(one) => one < count
      and is_fit(one)
      and every at in 0..count { at == one or not is_fit(at) }
    :several => any a in 0..count {
      any b in 0..count { a != b and is_fit(a) and is_fit(b) }
    }
  }
}

fn index(crossings: [Crossing]) -> Map<Crossing, Fits> {
  claim every wanted: Crossing {
    describes(result.get(wanted) else :nobody, crossings.size, at => crossings[at] == wanted)
  }

  var found = Map<Crossing, Fits>()
  for done, crossing in crossings {
    found[crossing] = either(found.get(crossing) else :nobody, :only(done))
  }

  found
}

// For each of `sides`, finds the `others` that are on its day, or `shift` days from it.
fn find_fits(sides: [Crossing], others: [Crossing], shift: Int) -> List<Fits> {
  require shift != 0

  claim result.size == sides.size
  claim every side in 0..sides.size {
    describes(
      result[side],
      others.size,
      at => others[at].leg == sides[side].leg
        and (others[at].day == sides[side].day or others[at].day == sides[side].day + shift),
    )
  }

  found = index(others)
  sides.map(side => {
    shifted = Crossing { leg: side.leg, day: side.day + shift }
    either(found.get(side) else :nobody, found.get(shifted) else :nobody)
  })
}

// What lies at one end of a card.
pub type Link =
  | no_fit
  | doubtful  // Some card fits, but one of the two has another fit.
  | sole(Size)

pub data Links { previous: List<Link>, next: List<Link> }

fn settle(forward: [Fits], backward: [Fits]) -> List<Link> {
  forward.map(found => match found {
    :nobody => Link.no_fit
    :only(other) => if backward[other] is :only(_) { :sole(other) } else { :doubtful }
    :several => :doubtful
  })
}

pub fn link(cards: [Card]) -> Links {
  claim result.previous.size == cards.size and result.next.size == cards.size
  claim every earlier in 0..cards.size {
    every later: Size {
      (result.next[earlier] == :sole(later)) == are_sole_fits(cards, earlier, later)
    }
  }

  claim every later in 0..cards.size {
    every earlier: Size {
      (result.previous[later] == :sole(earlier)) == are_sole_fits(cards, earlier, later)
    }
  }

  // No doubt is hidden.
  claim every at in 0..cards.size {
    (result.next[at] == :no_fit)
      == every other in 0..cards.size { not fits(cards[at], cards[other]) }
  }

  claim every at in 0..cards.size {
    (result.previous[at] == :no_fit)
      == every other in 0..cards.size { not fits(cards[other], cards[at]) }
  }

  departures = cards.map(card => departure(card))
  arrivals = cards.map(card => arrival(card))
  after = find_fits(departures, arrivals, 1)
  before = find_fits(arrivals, departures, -1)
  Links { previous: settle(before, after), next: settle(after, before) }
}
