// Cards for tests, and the trips that they make.
import random
import time { Date }
import ./card { BirthYear, Card, Day, Passage }
import ./period { Period }
import ./trips { Trip }

// Day 1 is the first of January 2027.
pub fn day(number: Int) -> Day {
  Date.of(2027, 1, 1)?.plus_days(number - 1) else panic("a test's days are near 2027")
}

// A couple from the US, where "US>AG>MS" is a stay in AG on the way from US to MS.
pub fn stay(route: Str, arrived: Int, departed: Int, serial: Str = "1") -> Card {
  ports = route.split('>').list()
  Card {
    island: ports[1],
    serial,
    arrived: day(arrived),
    departed: day(departed),
    party_size: 2,
    home_country: "US",
    previous_port: ports[0],
    next_port: ports[2],
  }
}

pub fn islands() -> Set<Text> { Set.of(["AG", "BB", "KN", "MS"]) }

// Cards from a world so small that they often fit, compete or go in a circle.
pub fn crowd(seed: u64, count: Int) -> List<Card> {
  var rng = random.new(seed), cards = List<Card>()
  ports = ["AG", "MS", "KN", "US"]
  (island_count, day_count) = (2 + rng.below(2), 1 + rng.below(6))
  for serial in 0..count {
    island = ports[rng.below(island_count)]
    others = ports[..island_count + rng.below(2)].filter(port => port != island)
    route = "{others[rng.below(others.size)]}>{island}>{others[rng.below(others.size)]}"
    arrived = 1 + rng.below(day_count)
    cards.push(Card {
      ..stay(route, arrived, arrived + rng.below(3), "{serial}"),
      party_size: if rng.below(8) == 0 { 3 } else { 2 },
      home_country: if rng.below(8) == 0 { "CA" } else { "US" },
    })
  }

  cards
}

// The same cards with details from so few values that they often agree, disagree or are blank.
pub fn with_details(seed: u64, cards: [Card]) -> List<Card> {
  var rng = random.new(~seed)
  years: List<BirthYear?> = [none, 1960, 1985]
  passages: List<Passage?> = [none, "JX1", "JX2"]
  cards.map(card => Card {
    ..card,
    birth_year: years[rng.below(3)],
    arrived_by: passages[rng.below(3)],
    departed_by: passages[rng.below(3)],
  })
}

pub fn born(year: BirthYear, card: Card) -> Card { Card { ..card, birth_year: year } }

// The two stays of one couple's trip.
pub fn on_antigua(serial: Str) -> Card { stay("US>AG>MS", 1, 3, serial) }
pub fn on_montserrat(serial: Str) -> Card { stay("AG>MS>US", 3, 8, serial) }

// The same stays, of another kind of party and under serials of their own.
pub fn in_cohort(cards: [Card], home_country: Str, party_size: Int) -> List<Card> {
  cards.map(card => {
    Card { ..card, serial: "{home_country}-{party_size}-{card.serial}", home_country, party_size }
  })
}

// A party from the US that spends `nights` on each of `stops`, such as "AG>MS", from day `start`.
pub fn tour(stops: Str, start: Int, party_size: Int, nights: Int = 2) -> List<Card> {
  ports = "US>{stops}>US".split('>').list()
  stays = List.filled_by(ports.size - 2, at => {
    stay(ports[at..at + 3].join(">"), start + nights * at, start + nights * (at + 1), "{at}")
  })

  in_cohort(stays, "US", party_size)
}

// The cards of each of up to `max_parties`, who come from the US by day `last_start` and make one
// to five stays. Most of the cards have their party's birth year.
pub fn travelers(
  seed: u64,
  max_parties: Int,
  last_start: Int,
  max_nights: Int,
) -> List<List<Card>> {
  var rng = random.new(seed)
  ports = ["AG", "BB", "KN", "MS"]
  party_count = rng.below(max_parties + 1)
  List.filled_by(party_count, _ => {
    var cards = List<Card>(), previous = "US", island = rng.below(4)
    var arrived = 1 + rng.below(last_start)
    (party_size, birth_year) = (1 + rng.below(2), 1960 + rng.below(3))
    for stops_left in reverse 0..1 + rng.below(5) {
      (next, departed) = ((island + 1 + rng.below(3)) % 4, arrived + rng.below(max_nights + 1))
      route = "{previous}>{ports[island]}>{if stops_left == 0 { "US" } else { ports[next] }}"
      card = Card { ..stay(route, arrived, departed), party_size }
      cards.push(if rng.below(4) == 0 { card } else { born(birth_year, card) })
      previous = ports[island]
      island = next
      arrived = departed + rng.below(2)
    }

    cards
  })
}

pub fn without_years(cards: [Card]) -> List<Card> {
  cards.map(card => Card { ..card, birth_year: none })
}

// The period of these days, and the trips of `cards` that have an arrival in it.
pub fn period_and_trips(cards: [Card], from: Int, to: Int) -> (Period, List<Trip>) {
  period = Period { from: day(from), to: day(to) }
  (period, period.trips_among(cards, islands()))
}
