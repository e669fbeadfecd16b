// Why the islands' totals are those of the cards, in any order.
part of report

// ## Adding up the cards

spec fn are_listed(cards: [Card], period: Period, codes: [Text]) -> Bool {
  every card in cards { not period.has(card) or codes.has(card.island) }
}

proof fn each_trip_is_listed(found: [Trip], period: Period, codes: [Text]) {
  require are_listed(cards_of(found), period, codes)

  claim every trip in found { are_listed(trip.cards, period, codes) }

  if found.size > 0 { each_trip_is_listed(found[..found.size - 1], period, codes) }
}

spec fn has_added(
  totals: Map<Text, IslandTotals>,
  codes: [Text],
  scope: Scope,
  seen: [Card],
) -> Bool {
  totals.keys() == codes
    and tallies(totals, scope.counted_cards(seen))
    and are_listed(seen, scope.period, codes)
}

spec fn has_one_more(before: IslandTotals, after: IslandTotals, card: Card) -> Bool {
  after.island == before.island
    and if card.island == before.island {
      after.cards == before.cards + 1
        and after.arrivals == before.arrivals + card.party_size
        and after.visitor_nights == before.visitor_nights + card.party_size * card.nights()
    } else {
      after == before
    }
}

spec fn differ_by_card(
  before: Map<Text, IslandTotals>,
  after: Map<Text, IslandTotals>,
  scope: Scope,
  card: Card,
) -> Bool {
  (earlier, later) = (before.values(), after.values())
  after.keys() == before.keys()
    and (not scope.period.has(card) or before.has(card.island))
    and if scope.counts_card(card) {
      (every code, own in after {
        before.get(code) is some(was) and (was.island != code or has_one_more(was, own, card))
      })
        and later.sum(own => own.cards) == earlier.sum(own => own.cards) + 1
        and later.sum(own => own.arrivals) == earlier.sum(own => own.arrivals) + card.party_size
        and later.sum(own => own.visitor_nights)
          == earlier.sum(own => own.visitor_nights) + card.party_size * card.nights()
    } else {
      identical(after, before)
    }
}

proof fn card_is_added(
  before: Map<Text, IslandTotals>,
  after: Map<Text, IslandTotals>,
  codes: [Text],
  scope: Scope,
  seen: [Card],
  card: Card,
) {
  require has_added(before, codes, scope, seen) and differ_by_card(before, after, scope, card)

  claim has_added(after, codes, scope, seen + [card])

  counted = scope.counted_cards(seen)
  if scope.counts_card(card) {
    prove scope.counted_cards(seen + [card]) == counted + [card]
    prove every code, own in after {
      own.island == code and own.are_those_of(counted + [card])
    } by {
      prove before[code].are_those_of(counted) and before[code].island == code
      one_more_card(before[code], own, counted, card)
    }

    prove visitor_nights_on(counted + [card])
      == visitor_nights_on(counted) + card.party_size * card.nights()
    prove tallies(after, counted + [card])
  } else {
    prove scope.counted_cards(seen + [card]) == counted
  }
}

proof fn one_more_card(before: IslandTotals, after: IslandTotals, seen: [Card], card: Card) {
  require before.are_those_of(seen) and has_one_more(before, after, card)

  claim after.are_those_of(seen + [card])

  prove on_island(seen + [card], before.island)
    == on_island(seen, before.island) + if card.island == before.island { [card] } else { [] }
}

// ## From the trips to all of the cards

proof fn totals_ignore_order(made: Report, cards: [Card], shuffled: [Card]) {
  require made.has_totals_of(cards) and is_permutation(cards, shuffled)

  claim made.has_totals_of(shuffled)

  prove every totals in made.islands { totals.are_those_of(shuffled) } by {
    permutation_filter(cards, shuffled, card => card.island == totals.island)
  }
}

proof fn trips_stand_for_all_cards(made: Report, found: [Trip], scope: Scope, islands: Set<Text>) {
  require made.has_totals_of(scope.counted_cards(cards_of(found)))

  claim every all_cards: List<Card> {
    if scope.period.has_trips(found, all_cards, islands) {
      made.has_totals_of(scope.counted_cards(all_cards))
        and visitors.are_well_marked(found, scope.period)
    }
  } by {
    totals_ignore_order(made, scope.counted_cards(cards_of(found)), scope.counted_cards(all_cards))
    visitors.trips_are_well_marked(found, scope.period, all_cards, islands)
  }
}

proof fn counts_the_right_trips(found: [Trip], scope: Scope) {
  claim found.filter(trip => scope.counts_trip(trip)) == scope.counted_trips(found)
}

// ## With and without day visits

spec fn differ_by_day_visits(cards: [Card], stays: [Card], day_visits: [Card]) -> Bool {
  stays.size == cards.size - day_visits.size
    and people_on(stays) == people_on(cards) - people_on(day_visits)
    and visitor_nights_on(stays) == visitor_nights_on(cards)
}

proof fn day_visits_add_no_nights(cards: [Card]) {
  claim differ_by_day_visits(
    cards,
    cards.filter(card => card.nights() >= 1),
    cards.filter(card => card.nights() == 0),
  )

  if cards.size > 0 { day_visits_add_no_nights(cards[..cards.size - 1]) }
}

proof fn filters_commute(cards: [Card], island: Text, is_wanted: fn(Card) -> Bool) {
  claim on_island(cards.filter(is_wanted), island) == on_island(cards, island).filter(is_wanted)

  if cards.size > 0 { filters_commute(cards[..cards.size - 1], island, is_wanted) }
}

proof fn totals_differ_by_day_visits(
  usual: Report,
  made: Report,
  period: Period,
  all_cards: [Card],
) {
  require usual.has_totals_of(Scope { period, day_visits: :include }.counted_cards(all_cards))
  require made.has_totals_of(Scope { period, day_visits: :exclude }.counted_cards(all_cards))
  require made.islands.map(totals => totals.island) == usual.islands.map(totals => totals.island)
  require made.gateways == usual.gateways

  claim made.lacks_only(usual, period.own(all_cards).filter(card => card.nights() == 0))

  cards = period.own(all_cards)
  prove Scope { period, day_visits: :include }.counted_cards(all_cards) == cards
  prove Scope { period, day_visits: :exclude }.counted_cards(all_cards)
    == cards.filter(card => card.nights() >= 1)
  day_visits_add_no_nights(cards)
  prove every island: Text {
    differ_by_day_visits(
      on_island(cards, island),
      on_island(cards.filter(card => card.nights() >= 1), island),
      on_island(cards.filter(card => card.nights() == 0), island),
    )
  } by {
    day_visits_add_no_nights(on_island(cards, island))
    filters_commute(cards, island, card => card.nights() >= 1)
    filters_commute(cards, island, card => card.nights() == 0)
  }
}
