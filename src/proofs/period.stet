// Why one cohort's cards in a window give the same trips as all of the cards.
part of period

proof fn others_add_nothing(period: Period, chained: [Trip]) {
  claim period.own(cards_of(chained.filter(trip => trip.cards.any(card => period.has(card)))))
    == period.own(cards_of(chained))

  if chained.size > 0 { others_add_nothing(period, chained[..chained.size - 1]) }
}

// `has_trips`, for just the cards of some cohorts.
spec fn Period.has_trips_in(
  self,
  cohorts: [Cohort],
  found: [Trip],
  cards: [Card],
  islands: Set<Text>,
) -> Bool {
  (every trip in found {
    trip.is_trip_of(cards, islands) and trip.cards.any(card => @has(card))
  }) and is_permutation(@own(cards_of(found)), @own(cards).filter(card => is_among(card, cohorts)))
}

proof fn one_more_cohort(
  period: Period,
  cohorts: [Cohort],
  done: Int,
  found: [Trip],
  more: [Trip],
  cards: [Card],
  islands: Set<Text>,
) {
  require 0 <= done < cohorts.size and cohorts.all_distinct(cohort => cohort)
  require period.has_trips_in(cohorts[..done], found, cards, islands)
  require period.has_trips_in([cohorts[done]], more, cards, islands)

  claim period.has_trips_in(cohorts[..done + 1], found + more, cards, islands)

  cohorts_share_out(cohorts, done, period.own(cards))
  prove period.own(cards_of(found + more))
    == period.own(cards_of(found)) + period.own(cards_of(more))
}

proof fn cohorts_share_out(cohorts: [Cohort], done: Int, cards: [Card]) {
  require 0 <= done < cohorts.size and cohorts.all_distinct(cohort => cohort)

  claim is_permutation(
    cards.filter(card => is_among(card, cohorts[..done]))
      + cards.filter(card => is_among(card, [cohorts[done]])),
    cards.filter(card => is_among(card, cohorts[..done + 1])),
  )

  prove every card in cards {
    Int(is_among(card, cohorts[..done + 1]))
      == Int(is_among(card, cohorts[..done])) + Int(is_among(card, [cohorts[done]]))
  }
}

// True if the window reaches a day past both ends of the trip.
spec fn Window.decides(self, trip: Trip) -> Bool {
  @first < trip.first().arrived.day_number() and trip.last().departed.day_number() < @last
}

spec fn Window.surrounds(self, cohort: Cohort, card: Card) -> Bool {
  card.is_in(cohort) and @first < card.arrived.day_number() and card.departed.day_number() < @last
}

spec fn Window.shows(self, cohort: Cohort, seen: [Card], cards: [Card]) -> Bool {
  is_permutation(seen, cards.filter(card => @has(cohort, card)))
}

proof fn window_is_enough(
  period: Period,
  cohort: Cohort,
  window: Window,
  seen: [Card],
  found: [Trip],
  cards: [Card],
  islands: Set<Text>,
) {
  require window.shows(cohort, seen, cards) and period.has_trips(found, seen, islands)
  require window.first <= period.from.day_number() and period.to.day_number() <= window.last
  require every trip in found { window.decides(trip) }

  claim period.has_trips_in([cohort], found, cards, islands)

  prove every trip in found { trip.is_trip_of(cards, islands) } by {
    trip_is_unchanged(cohort, window, seen, cards, islands, trip)
  }

  permutation_filter(seen, cards.filter(card => window.has(cohort, card)), card => period.has(card))
  window_has_period(period, cohort, window, cards)
}

proof fn window_has_period(period: Period, cohort: Cohort, window: Window, cards: [Card]) {
  require window.first <= period.from.day_number() and period.to.day_number() <= window.last

  claim period.own(cards.filter(card => window.has(cohort, card)))
    == period.own(cards).filter(card => is_among(card, [cohort]))

  if cards.last() is some(card) {
    links.stay_is_forward(card)
    window_has_period(period, cohort, window, cards[..cards.size - 1])
  }
}

proof fn window_shows_its_own(cohort: Cohort, window: Window, seen: [Card], cards: [Card]) {
  require window.shows(cohort, seen, cards)

  claim every card in seen { cards.has(card) and window.has(cohort, card) }
  claim every card in cards {
    if window.has(cohort, card) { seen.has(card) }
  }
}

// Only the cards of one cohort, on a few days, can take part in a card's links.
proof fn link_is_unchanged(
  cohort: Cohort,
  window: Window,
  seen: [Card],
  cards: [Card],
  earlier: Card,
  later: Card,
) {
  require window.shows(cohort, seen, cards)
  require window.surrounds(cohort, earlier) or window.surrounds(cohort, later)

  claim is_link(seen, earlier, later) == is_link(cards, earlier, later)

  if fits(earlier, later) {
    window_shows_its_own(cohort, window, seen, cards)
    prove every other in cards {
      if fits(earlier, other) or fits(other, later) { window.has(cohort, other) }
    }

    shown = cards.filter(card => window.has(cohort, card))
    prove shown.count(other => fits(earlier, other)) == cards.count(other => fits(earlier, other))
    prove shown.count(other => fits(earlier, other)) == seen.count(other => fits(earlier, other))
    prove shown.count(other => fits(other, later)) == seen.count(other => fits(other, later))
  }
}

proof fn circle_is_unchanged(
  cohort: Cohort,
  window: Window,
  seen: [Card],
  cards: [Card],
  card: Card,
) {
  require window.shows(cohort, seen, cards) and window.surrounds(cohort, card)

  claim if is_in_circle(seen, card) { is_in_circle(cards, card) }

  window_shows_its_own(cohort, window, seen, cards)
  prove every circle: Circle {
    if circle.is_around(seen, card) { circle.is_around(cards, card) }
  } by {
    prove every member in circle.members {
      every earlier in circle.members {
        if is_link(seen, earlier, member) { is_link(cards, earlier, member) }
      }
    } by {
      link_is_unchanged(cohort, window, seen, cards, earlier, member)
    }
  }
}

proof fn trip_is_unchanged(
  cohort: Cohort,
  window: Window,
  seen: [Card],
  cards: [Card],
  islands: Set<Text>,
  trip: Trip,
) {
  require window.shows(cohort, seen, cards) and window.decides(trip)
  require trip.is_trip_of(seen, islands)

  claim trip.is_trip_of(cards, islands)

  window_shows_its_own(cohort, window, seen, cards)
  prove every step in 0..trip.cards.size { window.surrounds(cohort, trip.cards[step]) } by {
    trips.stays_are_in_order(seen, trip, step)
  }

  prove every step in 1..trip.cards.size {
    is_link(cards, trip.cards[step - 1], trip.cards[step])
  } by {
    link_is_unchanged(cohort, window, seen, cards, trip.cards[step - 1], trip.cards[step])
  }

  prove trip.is_linked_in(cards)

  (first, last) = (trip.first(), trip.last())
  prove every other in cards {
    is_link(seen, other, first) == is_link(cards, other, first)
      and is_link(seen, last, other) == is_link(cards, last, other)
  } by {
    link_is_unchanged(cohort, window, seen, cards, other, first)
    link_is_unchanged(cohort, window, seen, cards, last, other)
  }

  circle_is_unchanged(cohort, window, seen, cards, first)
  prove trip.is_whole_in(cards)

  links.stay_is_forward(first)
  links.stay_is_forward(last)
  prove every other in cards {
    if fits(other, first) or fits(last, other) { seen.has(other) }
  } by {
    links.stay_is_forward(other)
  }

  prove trip.has_ends_from(cards, islands)
}
