import ./model
import ./samples { born, crowd, day, islands, period_and_trips, stay, with_details }

fn report_on(
  cards: [Card],
  from: Int = 1,
  to: Int = 100,
  day_visits: DayVisits = :include,
) -> Report {
  (period, found) = period_and_trips(cards, from, to)
  build(found, Scope { period, day_visits }, islands(), 20)
}

test "a period with no cards has zeros for every island" {
  empty = report_on([])
  expect empty.arrivals == 0 and empty.visitors == Range { low: 0, high: 0 }
  expect empty.islands == ["AG", "BB", "KN", "MS"].map(island => IslandTotals { island })
}

test "each trip is counted by how it ends" {
  cards = [
    stay("US>AG>US", 1, 2),
    stay("US>AG>KN", 1, 2),
    stay("KN>BB>US", 1, 2),
    stay("BB>AG>MS", 1, 5),
    stay("AG>MS>US", 5, 6),
    stay("AG>MS>US", 5, 7),
  ]
  expect report_on(cards).trips
    == TripCounts { complete: 1, with_doubtful_link: 3, with_mismatch: 0, with_missing_card: 2 }
}

test "a trip with two kinds of open end counts as doubtful first, and then as a mismatch" {
  cards = [
    stay("US>BB>AG", 1, 1),
    stay("US>BB>AG", 1, 2),
    born(1960, stay("BB>AG>MS", 2, 5)),
    born(1906, stay("AG>MS>KN", 5, 6)),
  ]
  expect report_on(cards).trips
    == TripCounts { complete: 0, with_doubtful_link: 3, with_mismatch: 1, with_missing_card: 0 }
}

test "a trip with a mismatch is no circuit, and has no certain gateway after it" {
  made = report_on([
    born(1960, stay("US>AG>MS", 1, 3)),
    born(1906, stay("AG>MS>KN", 3, 8)),
    stay("MS>KN>US", 8, 9),
  ])
  expect made.circuits.is_empty() and made.gateways.all(gateway => gateway.nights_elsewhere == 0)
  expect made.gateways.map(gateway => gateway.unresolved_nights_elsewhere) == [12, 0, 0, 0]
}

test "a circuit shows all of its nights, whichever of its stays the period has" {
  cards = [stay("US>AG>MS", 1, 3), stay("AG>MS>KN", 3, 7), stay("MS>KN>US", 8, 16)]
  (on, nights_in_period) = each((1, 4), (3, 8), (8, 16))
  made = report_on(cards, on, on)
  expect made.visitor_nights == nights_in_period
  expect made.circuits
    == [Circuit { islands: ["AG", "MS", "KN"], trips: 1, visitors: 2, visitor_nights: 28 }]
}

test "an island's totals are those of its cards that arrived in the period" (seed: u64) {
  cards = crowd(seed, 20)
  counted = cards.filter(card => 2 <= card.arrived.day <= 4)
  made = report_on(cards, 2, 4)
  expect made.cards == counted.size and made.arrivals == counted.sum(card => card.party_size)
  expect made.visitor_nights
    == counted.sum(card => card.party_size * (card.departed.day - card.arrived.day))
  for totals in made.islands {
    own = counted.filter(card => card.island == totals.island)
    expect totals.cards == own.size and totals.arrivals == own.sum(card => card.party_size)
    expect totals.visitor_nights
      == own.sum(card => card.party_size * (card.departed.day - card.arrived.day))
  }
}

test "excluding day visits takes off just their cards and arrivals, and moves no night" (
  seed: u64,
) {
  cards = with_details(seed, crowd(seed, 20))
  day_visits = cards.filter(card => 2 <= card.arrived.day <= 4 and card.departed == card.arrived)
  (all, stayover) = (report_on(cards, 2, 4), report_on(cards, 2, 4, :exclude))
  expect stayover.gateways == all.gateways and stayover.visitor_nights == all.visitor_nights
  expect stayover.cards == all.cards - day_visits.size
  expect stayover.arrivals == all.arrivals - day_visits.sum(card => card.party_size)
  expect stayover.islands == all.islands.map(totals => {
    own = day_visits.filter(card => card.island == totals.island)
    IslandTotals {
      ..totals,
      cards: totals.cards - own.size,
      arrivals: totals.arrivals - own.sum(card => card.party_size),
    }
  })
}

test "without day visits, trips and circuits are the usual ones of the stayover trips" (seed: u64) {
  for size in 1..=12 {
    cards = with_details(seed, crowd(seed +% u64(size), size))
    stayover_trips = model.trips_with_ends(cards, islands()).filter(trip => {
      trip.cards.any(card => 2 <= card.arrived.day <= 4 and card.departed > card.arrived)
    })

    usual =
      build(stayover_trips, Scope { period: Period { from: day(2), to: day(4) } }, islands(), 20)
    made = report_on(cards, 2, 4, :exclude)
    expect made.trips == usual.trips and made.circuits == usual.circuits
    expect made.visitors.high == usual.visitors.high
  }
}
