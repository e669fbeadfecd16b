import ./card { Card }
import ./model
import ./samples { crowd, day, islands, stay }

fn gateways_of(cards: [Card], from: Int = 1, to: Int = 100) -> List<Gateway> {
  rank(trips.chain(cards, islands()), Period { from: day(from), to: day(to) }, islands())
}

fn totals(gateways: [Gateway]) -> List<Text> {
  gateways.map(each => "{each.island} {each.nights_elsewhere} {each.unresolved_nights_elsewhere}")
}

test "the first island is credited with the nights on the others, even for a day's stop" {
  cards = [
    stay("US>KN>MS", 1, 1),
    stay("KN>MS>AG", 1, 5),
    stay("MS>AG>KN", 5, 6),
    stay("AG>KN>US", 6, 9),
  ]
  expect totals(gateways_of(cards)) == ["KN 10 0", "AG 0 0", "BB 0 0", "MS 0 0"]
  expect gateways_of(cards)[0].destinations == [
    Destination { island: "AG", nights: 2, unresolved_nights: 0 },
    Destination { island: "MS", nights: 8, unresolved_nights: 0 },
  ]

  // The trip began before this period, and KN is still its gateway.
  expect totals(gateways_of(cards, 5, 5))[0] == "KN 2 0"
}

test "nights after an open link have no certain gateway" {
  cards = [
    stay("US>AG>MS", 1, 5),
    stay("AG>MS>US", 5, 6),
    stay("AG>MS>US", 5, 7),
    stay("BB>KN>US", 1, 5),
  ]
  expect totals(gateways_of(cards)) == ["AG 0 6", "BB 0 8", "KN 0 0", "MS 0 0"]
}

test "each gateway's nights are those of the plain version's trips" (seed: u64) {
  for size in 1..=12 {
    cards = crowd(seed +% u64(size), size)
    for gateway in gateways_of(cards, 2, 4) {
      var certain = 0, unresolved = 0
      for trip in model.trips(cards) {
        elsewhere =
          trip.filter(card => card.island != gateway.island and 2 <= card.arrived.day <= 4)
        nights = elsewhere.sum(card => card.party_size * (card.departed.day - card.arrived.day))
        if trip[0].previous_port == "US" and trip[0].island == gateway.island { certain += nights }
        if trip[0].previous_port == gateway.island { unresolved += nights }
      }

      expect (gateway.nights_elsewhere, gateway.unresolved_nights_elsewhere)
        == (certain, unresolved)
    }
  }
}
