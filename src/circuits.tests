import ./samples { islands, tour }

test "circuits keep their order of stops, and are ranked by visitors and then by name" {
  cards =
    tour("MS>AG", 1, 3) + tour("AG>MS", 11, 1) + tour("AG>MS", 21, 2) + tour("KN>MS>KN", 31, 4)
  found = trips.chain(cards, islands())
  expected: List<Circuit> = [
    Circuit { islands: ["KN", "MS", "KN"], trips: 1, visitors: 4, visitor_nights: 24 },
    Circuit { islands: ["AG", "MS"], trips: 2, visitors: 3, visitor_nights: 12 },
    Circuit { islands: ["MS", "AG"], trips: 1, visitors: 3, visitor_nights: 12 },
  ]
  expect most_common(found, 20, _ => true) == expected
  expect most_common(found, 2, _ => true) == expected[..2]
}

test "a single stop, a piece of a trip and a doubtful trip aren't circuits" {
  cards = each(
    tour("AG", 1, 2),
    copy tour("AG>MS>KN", 1, 2)[..2],
    copy tour("AG>MS>KN", 1, 2)[1..],
    tour("AG>MS>KN", 1, 2) + tour("BB>MS>KN", 1, 2),
  )
  expect most_common(trips.chain(cards, islands()), 20, _ => true).is_empty()
}
