import ./model
import ./samples { born, crowd, islands, stay, with_details }

test "cards in any order are followed into one complete trip" {
  cards: List<Card> = [stay("US>AG>MS", 1, 1), stay("AG>MS>KN", 1, 5), stay("MS>KN>US", 6, 9)]
  trips = chain([cards[2], cards[0], cards[1]], islands())
  expect trips == [Trip { cards, start: :outside, end: :outside }]
  expect trips[0].nights() == 7 and trips[0].is_complete()
}

test "a doubtful link leaves its cards in separate trips" {
  trips = chain([stay("US>AG>MS", 1, 5), stay("AG>MS>US", 5, 9), stay("AG>MS>US", 5, 8)], islands())
  expect trips.map(trip => (trip.start, trip.end))
    == [(:outside, :doubtful), (:doubtful, :outside), (:doubtful, :outside)]
}

test "a card is missing only from an island that takes part and isn't home" {
  expect chain([stay("BB>AG>LC", 1, 5)], islands()).map(trip => (trip.start, trip.end))
    == [(:missing, :outside)]
  expect chain([Card { ..stay("BB>AG>BB", 1, 5), home_country: "BB" }], islands())[0].is_complete()
  expect chain([Card { ..stay("KN-N>AG>US", 1, 5), home_country: "KN" }], Set.of(["KN-N"]))[0]
    .is_complete()
}

test "two day visits on one date are linked, unless they go in a circle" {
  expect chain([stay("US>AG>MS", 1, 1), stay("AG>MS>US", 1, 1)], islands()).size == 1

  circle = chain([stay("MS>AG>MS", 1, 1), stay("AG>MS>AG", 1, 1)], islands())
  expect circle.map(trip => (trip.start, trip.end))
    == [(:doubtful, :doubtful), (:doubtful, :doubtful)]
}

test "a mismatch comes before a missing card, and before a port at home" {
  home_country = each("US", "AG", "MS")
  cards = [born(1960, stay("US>AG>MS", 1, 3)), born(1906, stay("AG>MS>US", 3, 8))]
  trips = chain(cards.map(card => Card { ..card, home_country }), islands())
  expect trips.map(trip => (trip.start, trip.end)) == [(:outside, :mismatch), (:mismatch, :outside)]
}

test "a blank card joins two that give different years" {
  cards: List<Card> = [
    born(1960, stay("US>AG>MS", 1, 3)),
    stay("AG>MS>AG", 3, 5),
    born(1985, stay("MS>AG>US", 5, 6)),
  ]
  expect chain(cards, islands()) == [Trip { cards, start: :outside, end: :outside }]
}

test "no cards make no trips" { expect chain([], islands()).is_empty() }

test "the trips are the plain version's, whatever order the cards are in" (seed: u64) {
  for count in 1..=12 {
    blank = crowd(seed +% u64(count), count)
    for cards in [with_details(seed, blank), blank] {
      trips = chain(cards, islands())
      expected = model.trips_with_ends(cards, islands())
      expect trips.size == expected.size and expected.all(trip => trips.has(trip))
      expect chain(cards.reversed(), islands()).all(trip => trips.has(trip))
    }
  }
}
