// The server's answers are compared with those of the slow, plain version in model.tests.
import json
import keys
import server/scenarios
import ../card { Card }
import ../model
import ../period { Period }
import ../report
import ../samples { born, crowd, day, in_cohort, stay, with_details }
import ../scope { Scope }
import ../trips { Trip }
import ./calls { ListedTrip, items_on, office, open_cards_of }
import ./setup { Units, with_islands }

with scenarios, Keys, keys.KeyChecks = setup.fake_keys()

// The server reads each cohort's cards by itself, in a window of dates. `all_trips` come from the
// plain version, which saw every card at once.
fn expect_trips_of(all_trips: [Trip], units: Units, from: Int, to: Int) {
  expected = all_trips.filter(trip => trip.cards.any(card => day(from) <= card.arrived <= day(to)))
  dates = "from={day(from)}&to={day(to)}"
  listed = items_on<ListedTrip>([office().get("/trips?{dates}&limit=1000")])
    .map(trip => Trip { cards: trip.cards, start: trip.start, end: trip.end })
  expect expected.filter(trip => not listed.has(trip)) == []
  expect listed.size == expected.size

  period = Period { from: day(from), to: day(to) }
  made = report.build(expected, Scope { period }, samples.islands(), 20)
  expect office().get("/report?{dates}").body == json.encode(made)

  stayovers = report.build(expected, Scope { period, day_visits: :exclude }, samples.islands(), 20)
  expect office().get("/report?{dates}&day_visits=exclude").body == json.encode(stayovers)

  for code in samples.islands() {
    own = expected
      .flat_map(trip => trip.cards)
      .filter(card => card.island == code and day(from) <= card.arrived <= day(to))
      .sorted_by(card => (card.arrived, card.serial[..]))
    expect open_cards_of(units[code], dates) == model.open_cards(own, all_trips)
      .map(((card, before, after)) => "{card.serial} {before} {after}")
  }
}

// Each party's size is its distance from the period, so it's read in a window of its own. One of
// them has its rival on the first or last day of the first window, and another on the second's.
test "a rival is seen on any day before or after the period, even after the longest stay" {
  var cards = List<Card>()
  for gap in 1..=95 {
    before = [
      stay("US>AG>MS", -gap - 367, -gap - 1, "rival"),
      stay("US>AG>MS", -gap, -gap),
      stay("AG>MS>KN", -gap, 0),
      stay("MS>KN>US", 0, 0),
    ]
    after = [
      stay("US>AG>MS", 0, gap),
      stay("AG>MS>US", gap, gap),
      stay("AG>MS>US", gap + 1, gap + 367, "rival"),
    ]
    cards.append(in_cohort(before, "CA", gap) + in_cohort(after, "GB", gap))
  }

  all_trips = model.trips_with_ends(cards, samples.islands())
  expect all_trips.count(trip => trip.cards.size == 2 and trip.start == :doubtful) == 95
  with_islands(samples.islands().keys(), cards, units => {
    expect_trips_of(all_trips, units, 0, 0)
  })
}

test "a card that disagrees is seen on any day before or after the period" {
  var cards = List<Card>()
  for gap in 1..=95 {
    stays = [
      born(1906, stay("US>AG>MS", -gap - 367, -gap - 1)),
      born(1960, stay("AG>MS>KN", -gap, 0)),
      born(1960, stay("MS>KN>BB", 0, gap)),
      born(1906, stay("KN>BB>US", gap + 1, gap + 367)),
    ]
    cards.append(in_cohort(stays, "CA", gap))
  }

  all_trips = model.trips_with_ends(cards, samples.islands())
  expect all_trips.count(trip => trip.start == :mismatch and trip.end == :mismatch) == 95
  with_islands(samples.islands().keys(), cards, units => {
    expect_trips_of(all_trips, units, 0, 0)
  })
}

test "a cohort is found by a card on either of the period's dates, and keeps to its own cards" {
  var cards = List<Card>()
  for arrived in 1..=5 {
    for home_country in ["CA", "US"] {
      stays = [stay("US>AG>MS", arrived, 9), stay("AG>MS>US", 9, 12)]
      cards.append(in_cohort(stays, home_country, arrived))
    }
  }

  all_trips = model.trips_with_ends(cards, samples.islands())
  expect all_trips.size == 10
  with_islands(samples.islands().keys(), cards, units => {
    expect_trips_of(all_trips, units, 2, 4)
  })
}

test "any period's trips, report and open cards are those of the plain version" (seed: u64) {
  set_time_limit(2m)

  // Stretching the calendar puts the ends of stays on and around the windows' edges.
  stretch = [1, 29, 30, 31, 90][Int(seed % 5)]
  blank = crowd(seed, 12).map(card => Card {
    ..card,
    arrived: day(card.arrived.day * stretch + Int(card.nights() == 1)),
    departed: day(card.departed.day * stretch),
  })

  cards = blank + in_cohort(with_details(seed, blank), "GB", 2)
  all_trips = model.trips_with_ends(cards, samples.islands())
  with_islands(samples.islands().keys(), cards, units => {
    for (from, to) in [(1, 1), (2, 3), (4, 4), (1, 9)] {
      expect_trips_of(all_trips, units, from * stretch, to * stretch)
    }
  })
}
