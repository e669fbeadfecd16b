// Why the islands' totals are those of the cards, in any order.
part of report

proof fn one_more_card(before: IslandTotals, after: IslandTotals, seen: [Card], card: Card) {
  require before.are_those_of(seen) and after.island == before.island
  require if card.island == before.island {
    after.cards == before.cards + 1
      and after.arrivals == before.arrivals + card.party_size
      and after.visitor_nights == before.visitor_nights + card.party_size * card.nights()
  } else {
    after == before
  }

  claim after.are_those_of(seen + [card])

  prove on_island(seen + [card], before.island)
    == on_island(seen, before.island) + if card.island == before.island { [card] } else { [] }
}

proof fn totals_ignore_order(made: Report, cards: [Card], shuffled: [Card]) {
  require made.has_totals_of(cards) and is_permutation(cards, shuffled)

  claim made.has_totals_of(shuffled)

  prove every totals in made.islands { totals.are_those_of(shuffled) } by {
    permutation_filter(cards, shuffled, card => card.island == totals.island)
  }
}

spec fn differ_by_day_visits(cards: [Card], stays: [Card], day_visits: [Card]) -> Bool {
  stays.size == cards.size - day_visits.size
    and people_on(stays) == people_on(cards) - people_on(day_visits)
    and visitor_nights_on(stays) == visitor_nights_on(cards)
}

proof fn day_visits_add_no_nights(cards: [Card]) {
  claim differ_by_day_visits(
    DayVisits.include.counted(cards),
    DayVisits.exclude.counted(cards),
    cards.filter(card => card.nights() == 0),
  )

  if cards.size > 0 { day_visits_add_no_nights(cards[..cards.size - 1]) }
}

proof fn filters_commute(cards: [Card], island: Text, is_wanted: fn(Card) -> Bool) {
  claim on_island(cards.filter(is_wanted), island) == on_island(cards, island).filter(is_wanted)

  if cards.size > 0 { filters_commute(cards[..cards.size - 1], island, is_wanted) }
}

spec fn are_with_and_without(usual: Report, made: Report, cards: [Card]) -> Bool {
  usual.has_totals_of(DayVisits.include.counted(cards))
    and made.has_totals_of(DayVisits.exclude.counted(cards))
    and made.islands.map(totals => totals.island) == usual.islands.map(totals => totals.island)
    and made.gateways == usual.gateways
}

proof fn totals_differ_by_day_visits(usual: Report, made: Report, cards: [Card]) {
  require are_with_and_without(usual, made, cards)

  claim made.lacks_only(usual, cards.filter(card => card.nights() == 0))

  day_visits_add_no_nights(cards)
  prove every island: Text {
    differ_by_day_visits(
      on_island(DayVisits.include.counted(cards), island),
      on_island(DayVisits.exclude.counted(cards), island),
      on_island(cards.filter(card => card.nights() == 0), island),
    )
  } by {
    day_visits_add_no_nights(on_island(cards, island))
    filter_all(cards, card => DayVisits.include == :include or card.nights() >= 1)
    filters_commute(cards, island, card => DayVisits.include == :include or card.nights() >= 1)
    filters_commute(cards, island, card => DayVisits.exclude == :include or card.nights() >= 1)
    filters_commute(cards, island, card => card.nights() == 0)
  }
}
