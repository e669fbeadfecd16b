// What follows from the rule for links, whatever code finds them.
part of links

pub proof fn link_by_position(cards: [Card], earlier: Int, later: Int) {
  require 0 <= earlier < cards.size and 0 <= later < cards.size

  claim is_link(cards, cards[earlier], cards[later]) == are_sole_fits(cards, earlier, later)

  (first, second) = (cards[earlier], cards[later])
  if fits(first, second) {
    prove cards.count(other => fits(first, other))
      == cards[..later].count(other => fits(first, other))
        + 1
        + cards[later + 1..].count(other => fits(first, other))
    prove cards.count(other => fits(other, second))
      == cards[..earlier].count(other => fits(other, second))
        + 1
        + cards[earlier + 1..].count(other => fits(other, second))
  }
}

pub proof fn link_ignores_order(cards: [Card], shuffled: [Card], earlier: Card, later: Card) {
  require is_permutation(cards, shuffled)

  claim is_link(cards, earlier, later) == is_link(shuffled, earlier, later)
}

// A card has at most one link on each side.
pub proof fn links_never_branch(cards: [Card], a: Card, b: Card, c: Card, d: Card) {
  require is_link(cards, a, b) and is_link(cards, c, d)

  claim (a == c) == (b == d)

  (at_a, at_b) = (cards.find(a) else 0, cards.find(b) else 0)
  (at_c, at_d) = (cards.find(c) else 0, cards.find(d) else 0)
  link_by_position(cards, at_a, at_b)
  link_by_position(cards, at_c, at_d)
}

// Taking away a member that leads to no other would leave a smaller circle with the same fault.
proof fn member_leads_on(cards: [Card], circle: Circle, card: Card) {
  require circle.is_closed(cards) and circle.members.has(card)
  decreases circle.members.size

  claim any later in circle.members { is_link(cards, card, later) }

  if every later in circle.members { not is_link(cards, card, later) } {
    rest = Circle { members: circle.members.filter(member => member != card) }
    prove rest.is_closed(cards)
    if circle.members.first_where(member => is_link(cards, member, card)) is some(earlier) {
      member_leads_on(cards, rest, earlier)
      prove every later in rest.members { not is_link(cards, earlier, later) } by {
        if is_link(cards, earlier, later) {
          links_never_branch(cards, earlier, card, earlier, later)
        }
      }
    }
  }
}

// The members that arrive no later than `earlier` are a circle too, so `later` is among them.
proof fn circle_takes_no_time(cards: [Card], circle: Circle, earlier: Card) {
  require circle.is_closed(cards) and circle.members.has(earlier)

  claim earlier.departed.day_number() == earlier.arrived.day_number()
  claim every later in cards {
    if is_link(cards, earlier, later) { later.arrived.day_number() == earlier.arrived.day_number() }
  }

  so_far = Circle {
    members: circle.members.filter(
      member => member.arrived.day_number() <= earlier.arrived.day_number()
    ),
  }

  prove every member in circle.members {
    member.arrived.day_number() <= member.departed.day_number()
  }

  prove so_far.is_closed(cards)
  member_leads_on(cards, so_far, earlier)
  if so_far.members.first_where(member => is_link(cards, earlier, member)) is some(next) {
    prove every later in cards {
      if is_link(cards, earlier, later) { later == next }
    } by {
      links_never_branch(cards, earlier, next, earlier, later)
    }
  }
}

pub proof fn stay_is_forward(card: Card) {
  claim card.arrived.day_number() <= card.departed.day_number()
}

pub proof fn member_is_in_circle(cards: [Card], circle: Circle, card: Card) {
  require circle.is_closed(cards) and circle.members.has(card)

  claim is_in_circle(cards, card)

  prove every member in circle.members {
    member.departed.day_number() == member.arrived.day_number() and every later in cards {
      if is_link(cards, member, later) { later.arrived.day_number() == member.arrived.day_number() }
    }
  } by {
    circle_takes_no_time(cards, circle, member)
  }

  that_day = Circle {
    members: circle.members.filter(
      member => member.arrived.day_number() == card.arrived.day_number()
    ),
  }

  prove that_day.is_closed(cards)
  prove that_day.is_around(cards, card)
}

// ## Blanks

// True if `card` is `full` with any of its details left blank.
spec fn is_blanked(card: Card, full: Card) -> Bool {
  arrival(card) == arrival(full)
    and departure(card) == departure(full)
    and (card.birth_year is none or card.birth_year == full.birth_year)
    and (card.arrived_by is none or card.arrived_by == full.arrived_by)
    and (card.departed_by is none or card.departed_by == full.departed_by)
}

pub proof fn a_blank_rules_nothing_out(earlier: Card, later: Card, first: Card, second: Card) {
  require fits(earlier, later) and is_blanked(first, earlier) and is_blanked(second, later)

  claim fits(first, second)
}

pub proof fn no_details_change_nothing(card: Card, other: Card) {
  require card.birth_year is none and card.arrived_by is none and card.departed_by is none

  claim fits(card, other) == fits_without_details(card, other) and not disagree(card, other)
  claim fits(other, card) == fits_without_details(other, card) and not disagree(other, card)
}
