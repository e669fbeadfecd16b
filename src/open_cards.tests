import ./model
import ./samples { born, crowd, islands, stay, with_details }

fn sides_of(cards: [Card]) -> List<Text> {
  among(cards, trips.chain(cards, islands()))
    .map(item => "{item.card.island} {item.before.name} {item.after.name}")
}

test "only the cards at a trip's open ends are listed" {
  cards = [
    born(1960, stay("BB>AG>MS", 1, 3)),
    stay("AG>MS>KN", 3, 5),
    born(1960, stay("MS>KN>BB", 5, 6)),
    born(1906, stay("KN>BB>US", 6, 7)),
    stay("US>AG>US", 1, 3),
  ]
  expect sides_of(cards) == ["AG missing linked", "KN linked mismatch", "BB mismatch outside"]
}

test "day visits in a circle are doubtful, though each is the other's sole fit" {
  expect sides_of([stay("MS>AG>MS", 1, 1), stay("AG>MS>AG", 1, 1)])
    == ["AG doubtful doubtful", "MS doubtful doubtful"]
}

test "an island's open cards are those at the open ends of the plain version's trips" (seed: u64) {
  for size in 1..=12 {
    cards = with_details(seed, crowd(seed +% u64(size), size))
    all_trips = model.trips_with_ends(cards, islands())
    own = cards.filter(card => card.island == "AG")
    listed = among(own, trips.chain(cards, islands()))
    expect listed.map(item => (item.card, item.before.name, item.after.name))
      == model.open_cards(own, all_trips)
  }
}
