// Why the figures that are read from the tally are those of the cards.
part of gateways

spec fn nights_at(cards: [Card], period: Period, island: Str) -> Int {
  cards.sum(card => if period.has(card) and card.island == island {
    card.party_size * card.nights()
  } else {
    0
  })
}

spec fn credit(found: [Trip], period: Period, entry: Entry, island: Str) -> Int {
  found.sum(trip => if entry_of(trip) == entry { nights_at(trip.cards, period, island) } else { 0 })
}

spec fn lookup(nights: Map<(Entry, Text), Int>, entry: Entry, island: Text) -> Int {
  nights.get((entry, island)) else 0
}

spec fn elsewhere(
  nights: Map<(Entry, Text), Int>,
  entry: Entry,
  gateway: Text,
  codes: [Text],
) -> Int {
  codes.sum(code => if code != gateway { lookup(nights, entry, code) } else { 0 })
}

spec fn are_read_from(
  places: [Destination],
  gateway: Text,
  codes: [Text],
  nights: Map<(Entry, Text), Int>,
) -> Bool {
  places.sum(place => place.nights) == elsewhere(nights, :gateway(gateway), gateway, codes)
    and places.sum(place => place.unresolved_nights)
      == elsewhere(nights, :unresolved(gateway), gateway, codes)
    and places.all_distinct(place => place.island)
    and every place in places {
      place.island != gateway
        and codes.has(place.island)
        and place.nights == lookup(nights, :gateway(gateway), place.island)
        and place.unresolved_nights == lookup(nights, :unresolved(gateway), place.island)
    }
}

spec fn is_read_from(made: Gateway, codes: [Text], nights: Map<(Entry, Text), Int>) -> Bool {
  made.nights_elsewhere == made.destinations.sum(place => place.nights)
    and made.unresolved_nights_elsewhere == made.destinations.sum(place => place.unresolved_nights)
    and are_read_from(made.destinations, made.island, codes, nights)
}

proof fn tally_is_true(
  made: Gateway,
  codes: [Text],
  nights: Map<(Entry, Text), Int>,
  found: [Trip],
  period: Period,
) {
  require is_read_from(made, codes, nights) and codes.all_distinct(code => code)
  require every trip in found {
    every card in trip.cards { not period.has(card) or codes.has(card.island) }
  }

  require every entry: Entry {
    every island: Text {
      (nights.get((entry, island)) else 0) == credit(found, period, entry, island)
    }
  }

  claim made.is_true_of(found, period)

  (certain, unresolved) =
    (entered_at(found, period, made.island), came_from(found, period, made.island))
  prove every island: Text {
    lookup(nights, :gateway(made.island), island) == visitor_nights_on(on_island(certain, island))
      and lookup(nights, :unresolved(made.island), island)
        == visitor_nights_on(on_island(unresolved, island))
  } by {
    credit_is_by_cards(found, period, made.island, island)
  }

  islands_are_listed(found, period, made.island, codes)
  elsewhere_is_off(certain, codes, nights, :gateway(made.island), made.island)
  elsewhere_is_off(unresolved, codes, nights, :unresolved(made.island), made.island)
}

proof fn islands_are_listed(found: [Trip], period: Period, gateway: Text, codes: [Text]) {
  require every trip in found {
    every card in trip.cards { not period.has(card) or codes.has(card.island) }
  }

  claim every card in entered_at(found, period, gateway) { codes.has(card.island) }
  claim every card in came_from(found, period, gateway) { codes.has(card.island) }
}

proof fn credit_is_by_cards(found: [Trip], period: Period, gateway: Text, island: Text) {
  claim credit(found, period, :gateway(gateway), island)
    == visitor_nights_on(on_island(entered_at(found, period, gateway), island))
  claim credit(found, period, :unresolved(gateway), island)
    == visitor_nights_on(on_island(came_from(found, period, gateway), island))

  if found.last() is some(trip) {
    credit_is_by_cards(found[..found.size - 1], period, gateway, island)
    prove nights_at(trip.cards, period, island)
      == visitor_nights_on(on_island(period.own(trip.cards), island))
  }
}

proof fn islands_add_up(cards: [Card], codes: [Text], gateway: Text) {
  require codes.all_distinct(code => code) and every card in cards { codes.has(card.island) }

  claim nights_off(cards, gateway) == codes.sum(code => if code != gateway {
    visitor_nights_on(on_island(cards, code))
  } else {
    0
  })

  if cards.last() is some(card) {
    rest = cards[..cards.size - 1]
    islands_add_up(rest, codes, gateway)
    prove every code in codes {
      visitor_nights_on(on_island(cards, code))
        == visitor_nights_on(on_island(rest, code))
          + if code == card.island { card.party_size * card.nights() } else { 0 }
    }

    sum_differs_at(
      codes,
      codes.find(card.island) else 0,
      code => if code != gateway { visitor_nights_on(on_island(cards, code)) } else { 0 },
      code => if code != gateway { visitor_nights_on(on_island(rest, code)) } else { 0 },
    )
  }
}

proof fn elsewhere_is_off(
  cards: [Card],
  codes: [Text],
  nights: Map<(Entry, Text), Int>,
  entry: Entry,
  gateway: Text,
) {
  require codes.all_distinct(code => code) and every card in cards { codes.has(card.island) }
  require every code in codes {
    lookup(nights, entry, code) == visitor_nights_on(on_island(cards, code))
  }

  claim elsewhere(nights, entry, gateway, codes) == nights_off(cards, gateway)

  islands_add_up(cards, codes, gateway)
}
