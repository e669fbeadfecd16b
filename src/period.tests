import ./samples { day, islands, stay }

fn trips_in(period: Period, cards: [Card]) -> List<Trip> {
  cohorts = Set.of(cards.filter(card => period.has(card)).map(card => card.cohort())).keys()
  period.whole_trips(cohorts, islands(), (cohort, window) => cards.filter(card => {
    card.cohort() == cohort
      and card.departed.day_number() >= window.first
      and card.arrived.day_number() <= window.last
  }))
}

test "a trip that goes on for years is found whole from any of its days" {
  var cards = List<Card>()
  for leg in 0..40 {
    route = if leg % 2 == 0 { "MS>AG>MS" } else { "AG>MS>AG" }
    cards.push(stay(route, leg * 50, leg * 50 + 49))
  }

  on = day(each(0, 1000, 1950))
  expect trips_in(Period { from: on, to: on }, cards).map(trip => trip.cards) == [cards]
  expect trips_in(Period { from: day(1), to: day(49) }, cards).is_empty()
}

// The stays' lengths put the rivals on each side of the first window's edges.
test "a rival is seen however far it is from the period" {
  for nights in 1..70 {
    cards: List<Card> = [
      stay("US>AG>MS", 1, 1 + nights),
      stay("AG>MS>US", 1 + nights, 1 + nights),
      stay("AG>MS>US", 2 + nights, 3 + nights),
    ]
    expect trips_in(Period { from: day(1), to: day(1) }, cards).map(trip => trip.end) == [:doubtful]

    earlier: List<Card> = [
      stay("US>AG>MS", -nights - 5, -nights - 1),
      stay("US>AG>MS", -nights, -nights),
      stay("AG>MS>KN", -nights, 1),
      stay("MS>KN>US", 1, 2),
    ]
    expect trips_in(Period { from: day(1), to: day(1) }, earlier).map(trip => trip.start)
      == [:doubtful]
  }
}

fn by_cohort(found: [Trip]) -> List<Trip> {
  found.sorted_by(trip => (trip.first().party_size, trip.first().home_country[..]))
}

test "the dates asked about don't change any trip" (seed: u64) {
  // Stretching the calendar carries the trips far past the first window.
  cards = samples.crowd(seed, 12).map(card => Card {
    ..card,
    arrived: day(card.arrived.day * 31),
    departed: day(card.departed.day * 31 - Int(card.nights() == 2)),
  })

  everything = trips.chain(cards, islands())
  for number in 1..=6 {
    on = day(number * 31)
    expected = everything.filter(trip => trip.cards.any(card => card.arrived == on))
    expect by_cohort(trips_in(Period { from: on, to: on }, cards)) == by_cohort(expected)
  }
}
