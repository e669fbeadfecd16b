import ./samples { stay }

test "a card links to an arrival on the day it leaves, or on the next" {
  (arrived, expected) =
    each((4, Link.no_fit), (5, Link.sole(1)), (6, Link.sole(1)), (7, Link.no_fit))
  expect link([stay("US>AG>MS", 1, 5), stay("AG>MS>US", arrived, 9)]).next == [expected, :no_fit]
}

test "cards that differ in a port, the party or the home country don't fit" {
  later = stay("AG>MS>US", 5, 9)
  other = each(
    stay("KN>MS>US", 5, 9),
    stay("AG>KN>US", 5, 9),
    Card { ..copy later, party_size: 3 },
    Card { ..copy later, home_country: "CA" },
  )
  expect link([stay("US>AG>MS", 1, 5), other]).next == [:no_fit, :no_fit]
}

test "a rival on either side leaves the link open" {
  (earlier, later) = (stay("US>AG>MS", 1, 5), stay("AG>MS>US", 5, 9))
  two_arrivals = link([earlier, later, stay("AG>MS>GB", 6, 8)])
  expect two_arrivals.next == [:doubtful, :no_fit, :no_fit]
  expect two_arrivals.previous == [:no_fit, :doubtful, :doubtful]

  two_departures = link([earlier, later, stay("CA>AG>MS", 2, 4)])
  expect two_departures.next == [:doubtful, :no_fit, :doubtful]
  expect two_departures.previous == [:no_fit, :doubtful, :no_fit]
}
