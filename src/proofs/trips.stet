// Why the paths through the links are the trips.
part of trips

spec fn has_sole_fits(linked: Links, cards: [Card]) -> Bool {
  linked.previous.size == cards.size
    and linked.next.size == cards.size
    and are_mutual(linked)
    and every earlier in 0..cards.size {
      every later: Size {
        (linked.next[earlier] == :sole(later)) == are_sole_fits(cards, earlier, later)
      }
    }
}

proof fn path_is_linked(cards: [Card], linked: Links, path: [Size], trip: Trip) {
  require has_sole_fits(linked, cards) and is_path(linked, path)
  require trip.cards == path.map(at => cards[at])

  claim trip.is_linked_in(cards)

  prove every step in 1..path.size { is_link(cards, trip.cards[step - 1], trip.cards[step]) }
}

proof fn path_is_whole(
  cards: [Card],
  linked: Links,
  found: [List<Size>],
  path: [Size],
  trip: Trip,
) {
  require has_sole_fits(linked, cards)
  require every each in found { is_path(linked, each) and is_finished(linked, found, each) }
  require found.has(path) and trip.cards == path.map(at => cards[at])

  claim trip.is_whole_in(cards)

  if linked.previous[path[0]] is :sole(_) {
    stranded = found.filter(each => linked.previous[each[0]] is :sole(_))
    circle = links.Circle { members: stranded.map(each => cards[each[0]]) }
    prove every each in stranded {
      any earlier in circle.members { is_link(cards, earlier, cards[each[0]]) }
    } by {
      if linked.previous[each[0]] is :sole(at) { links.link_by_position(cards, at, each[0]) }
    }

    links.member_is_in_circle(cards, circle, trip.first())
  } else {
    prove every other in 0..cards.size {
      not is_link(cards, cards[other], trip.first())
        and not is_link(cards, trip.last(), cards[other])
    } by {
      links.link_by_position(cards, other, path[0])
      links.link_by_position(cards, path[path.size - 1], other)
    }
  }
}

proof fn cards_follow_paths(trips: [Trip], found: [List<Size>], cards: [Card]) {
  require trips.size == found.size
  require every path in found {
    every at in path { at < cards.size }
  }

  require every at in 0..trips.size { trips[at].cards == found[at].map(each => cards[each]) }

  claim every at in found.flat_map(path => path) { at < cards.size }
  claim trips.flat_map(trip => trip.cards) == found.flat_map(path => path).map(at => cards[at])

  if trips.size > 0 {
    cards_follow_paths(trips[..trips.size - 1], found[..found.size - 1], cards)
  }
}

proof fn each_position_once(order: [Int], cards: [Card]) {
  require every at in order { 0 <= at < cards.size }
  require every at in 0..cards.size { order.count_of(at) == 1 }

  claim is_permutation(order.map(at => cards[at]), cards)

  prove every at in 0..cards.size { range_list(0, cards.size).count_of(at) == 1 }

  prove is_permutation(order, range_list(0, cards.size))

  prove range_list(0, cards.size).map(at => cards[at]) == cards
}

proof fn nights_by_trip(trips: [Trip]) {
  claim trips.sum(trip => nights_on(trip.cards)) == nights_on(trips.flat_map(trip => trip.cards))

  if trips.size > 0 { nights_by_trip(trips[..trips.size - 1]) }
}

// Wherever a card is in a trip, the card that it's linked to comes next.
pub proof fn sole_fits_are_joined(
  cards: [Card],
  islands: Set<Text>,
  trip: Trip,
  step: Int,
  later: Card,
) {
  require trip.is_trip_of(cards, islands) and 0 <= step < trip.cards.size
  require is_link(cards, trip.cards[step], later)

  claim trip.cards.get(step + 1) == later or is_in_circle(cards, trip.cards[step])

  if step + 1 < trip.cards.size {
    links.links_never_branch(cards, trip.cards[step], trip.cards[step + 1], trip.cards[step], later)
  }
}

pub proof fn stays_are_in_order(cards: [Card], trip: Trip, step: Int) {
  require trip.is_linked_in(cards) and 0 <= step < trip.cards.size

  claim trip.first().arrived.day_number() <= trip.cards[step].arrived.day_number()
  claim trip.cards[step].arrived.day_number() <= trip.last().arrived.day_number()
  claim trip.cards[step].departed.day_number() <= trip.last().departed.day_number()

  steps_go_forward(trip.cards, 0, step)
  steps_go_forward(trip.cards, step, trip.cards.size - 1)
}

proof fn steps_go_forward(stays: [Card], from: Int, to: Int) {
  require 0 <= from <= to < stays.size
  require every card in stays { card.arrived.day_number() <= card.departed.day_number() }
  require every step in 1..stays.size { fits(stays[step - 1], stays[step]) }

  claim stays[from].arrived.day_number() <= stays[to].arrived.day_number()
  claim stays[from].departed.day_number() <= stays[to].departed.day_number()

  if from < to { steps_go_forward(stays, from, to - 1) }
}

// ## The trips depend only on the cards

pub proof fn order_is_ignored(cards: [Card], shuffled: [Card], islands: Set<Text>, trip: Trip) {
  require is_permutation(cards, shuffled) and trip.is_trip_of(cards, islands)

  claim trip.is_trip_of(shuffled, islands)

  permutation_has_same_items(cards, shuffled)
  prove every earlier: Card {
    every later: Card {
      is_link(cards, earlier, later) == is_link(shuffled, earlier, later)
    }
  } by {
    links.link_ignores_order(cards, shuffled, earlier, later)
  }

  prove every circle: links.Circle {
    if circle.is_around(cards, trip.first()) { circle.is_around(shuffled, trip.first()) }
  }

  prove trip.is_linked_in(shuffled)
  prove trip.is_whole_in(shuffled)
  prove trip.has_ends_from(shuffled, islands)
}

// So `is_trip_of` leaves no choice: two trips that share a card are the same trip.
pub proof fn a_card_has_one_trip(
  cards: [Card],
  islands: Set<Text>,
  a: Trip,
  b: Trip,
  i: Int,
  j: Int,
) {
  require a.is_trip_of(cards, islands) and b.is_trip_of(cards, islands)
  require 0 <= i < a.cards.size and 0 <= j < b.cards.size and a.cards[i] == b.cards[j]

  claim a == b

  if is_in_circle(cards, a.cards[i]) {
    circle_stands_alone(cards, a, i)
    circle_stands_alone(cards, b, j)
  } else {
    same_first_card(cards, a, b, i, j)
    prove every step in 0..min(a.cards.size, b.cards.size) { a.cards[step] == b.cards[step] } by {
      same_card_at(cards, a, b, step)
    }

    prove a.cards.size == b.cards.size by {
      if a.cards.size < b.cards.size { prove is_link(cards, a.last(), b.cards[a.cards.size]) }
      if b.cards.size < a.cards.size { prove is_link(cards, b.last(), a.cards[b.cards.size]) }
    }
  }
}

spec fn runs_out(cards: [Card], trip: Trip) -> Bool {
  trip.is_linked_in(cards) and every other in cards {
    not is_link(cards, other, trip.first()) and not is_link(cards, trip.last(), other)
  }
}

proof fn circle_stands_alone(cards: [Card], trip: Trip, step: Int) {
  require trip.is_linked_in(cards) and trip.is_whole_in(cards) and 0 <= step < trip.cards.size

  claim if is_in_circle(cards, trip.cards[step]) { trip.cards.size == 1 }

  if runs_out(cards, trip) {
    prove every circle: links.Circle { not circle.is_around(cards, trip.cards[step]) } by {
      if circle.is_closed(cards) { never_enters_circle(cards, trip, circle, step) }
    }
  }
}

proof fn never_enters_circle(cards: [Card], trip: Trip, circle: links.Circle, step: Int) {
  require runs_out(cards, trip) and circle.is_closed(cards) and 0 <= step < trip.cards.size

  claim not circle.members.has(trip.cards[step])

  if step > 0 {
    never_enters_circle(cards, trip, circle, step - 1)
    if circle.members.first_where(member => is_link(cards, member, trip.cards[step]))
        is some(earlier) {
      links.links_never_branch(
        cards,
        earlier,
        trip.cards[step],
        trip.cards[step - 1],
        trip.cards[step],
      )
    }
  }
}

proof fn same_first_card(cards: [Card], a: Trip, b: Trip, i: Int, j: Int) {
  require runs_out(cards, a) and runs_out(cards, b)
  require 0 <= i < a.cards.size and 0 <= j < b.cards.size and a.cards[i] == b.cards[j]

  claim a.first() == b.first()

  if i > 0 { prove is_link(cards, a.cards[i - 1], a.cards[i]) }
  if j > 0 { prove is_link(cards, b.cards[j - 1], b.cards[j]) }
  if i > 0 and j > 0 {
    links.links_never_branch(cards, a.cards[i - 1], a.cards[i], b.cards[j - 1], b.cards[j])
    same_first_card(cards, a, b, i - 1, j - 1)
  }
}

proof fn same_card_at(cards: [Card], a: Trip, b: Trip, step: Int) {
  require a.is_linked_in(cards) and b.is_linked_in(cards) and a.first() == b.first()
  require 0 <= step < a.cards.size and step < b.cards.size

  claim a.cards[step] == b.cards[step]

  if step > 0 {
    same_card_at(cards, a, b, step - 1)
    links.links_never_branch(
      cards,
      a.cards[step - 1],
      a.cards[step],
      b.cards[step - 1],
      b.cards[step],
    )
  }
}
