// Why the islands' totals are those of the cards, in any order.
part of report

proof fn one_more_card(before: IslandTotals, after: IslandTotals, seen: [Card], card: Card) {
  require before.are_those_of(seen) and after.island == before.island
  require if card.island == before.island {
    after.cards == before.cards + 1
      and after.arrivals == before.arrivals + card.party_size
      and after.visitor_nights == before.visitor_nights + card.party_size * card.nights()
  } else {
    after == before
  }

  claim after.are_those_of(seen + [card])

  prove on_island(seen + [card], before.island)
    == on_island(seen, before.island) + if card.island == before.island { [card] } else { [] }
}

proof fn totals_ignore_order(made: Report, cards: [Card], shuffled: [Card]) {
  require made.has_totals_of(cards) and is_permutation(cards, shuffled)

  claim made.has_totals_of(shuffled)

  prove every totals in made.islands { totals.are_those_of(shuffled) } by {
    permutation_filter(cards, shuffled, card => card.island == totals.island)
  }
}
