import ./samples { born, stay }

test "a card links to an arrival on the day it leaves, or on the next" {
  (arrived, expected) =
    each((4, Link.no_fit), (5, Link.sole(1)), (6, Link.sole(1)), (7, Link.no_fit))
  expect link([stay("US>AG>MS", 1, 5), stay("AG>MS>US", arrived, 9)]).next == [expected, :no_fit]
}

test "cards that differ in a port, the party or the home country don't fit" {
  later = stay("AG>MS>US", 5, 9)
  other = each(
    stay("KN>MS>US", 5, 9),
    stay("AG>KN>US", 5, 9),
    Card { ..copy later, party_size: 3 },
    Card { ..copy later, home_country: "CA" },
  )
  expect link([stay("US>AG>MS", 1, 5), other]).next == [:no_fit, :no_fit]
}

test "a rival on either side leaves the link open" {
  (earlier, later) = (stay("US>AG>MS", 1, 5), stay("AG>MS>US", 5, 9))
  two_arrivals = link([earlier, later, stay("AG>MS>GB", 6, 8)])
  expect two_arrivals.next == [:doubtful, :no_fit, :no_fit]
  expect two_arrivals.previous == [:no_fit, :doubtful, :doubtful]

  two_departures = link([earlier, later, stay("CA>AG>MS", 2, 4)])
  expect two_departures.next == [:doubtful, :no_fit, :doubtful]
  expect two_departures.previous == [:no_fit, :doubtful, :no_fit]
}

test "two cards disagree only on a detail that both give, of the journey between them" {
  (years, years_differ) = each<((Int?, Int?), Bool)>(
    ((none, none), false),
    ((1960, none), false),
    ((none, 1960), false),
    ((1960, 1960), false),
    ((1960, 1906), true),
  )
  (passages, passages_differ) = each<((Text?, Text?), Bool)>(
    ((none, none), false),
    (("JX1", none), false),
    ((none, "JX1"), false),
    (("JX1", "JX1"), false),
    (("JX1", "JX2"), true),
  )
  linked = link([
    Card {
      ..stay("US>AG>MS", 1, 5),
      birth_year: years.0,
      arrived_by: "A",
      departed_by: passages.0,
    },
    Card {
      ..stay("AG>MS>US", 6, 9),
      birth_year: years.1,
      arrived_by: passages.1,
      departed_by: "B",
    },
  ])
  expect linked
    == if years_differ or passages_differ {
      Links { previous: [:no_fit, :mismatch], next: [:mismatch, :no_fit] }
    } else {
      Links { previous: [:no_fit, :sole(0)], next: [:sole(1), :no_fit] }
    }
}

test "a card that agrees beats one that disagrees, but not a blank one" {
  (earlier, later) = (born(1960, stay("US>AG>MS", 1, 5)), born(1960, stay("AG>MS>US", 5, 9)))
  rival = stay("AG>MS>US", each(5, 6), 8)
  expect link([earlier, later, born(1985, rival)]).previous == [:no_fit, :sole(0), :mismatch]
  expect link([earlier, later, rival]).previous == [:no_fit, :doubtful, :doubtful]
}
