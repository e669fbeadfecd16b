// The report on a period, with and without its day visits.
import keys
import tasks
import server/scenarios { Reply, anonymous }
import ../card { Card }
import ../samples { in_cohort, stay, tour }
import ./calls { january, office, stayovers_in_january, submit, trips_in }
import ./setup { three_islands, with_cards, with_islands }

with scenarios, Keys, keys.KeyChecks = setup.fake_keys()

test "the report tells visitors from arrivals, for any unit" {
  with_cards([], (antigua, montserrat) => {
    _ = submit(antigua, [stay("US>AG>MS", 1, 5, "a"), stay("MS>AG>US", 9, 9, "c")])
    _ = submit(montserrat, [stay("AG>MS>AG", 5, 9, "b")])
    reply = montserrat.get("/report?{january}")
    expect reply.int_at("arrivals") == 6 and reply.int_at("visitor_nights") == 16
    expect reply.json_at("visitors") == `{"low":2,"high":2}`
    expect reply.json_at("islands.0") == `{"island":"AG","cards":2,"arrivals":4,"visitor_nights":8}`
    expect reply.json_at("circuits.0.islands") == `["AG","MS","AG"]`
    expect reply.text_at("gateways.0.island") == "AG"
    expect reply.int_at("gateways.0.nights_elsewhere") == 8
    expect montserrat.get("/report?{january}&circuits=0").int_at("circuits.size") == 0

    _ = submit(montserrat, [stay("AG>MS>US", 6, 7, "d")])
    expect office().get("/report?{january}").json_at("visitors") == `{"low":4,"high":6}`
    expect anonymous().get("/report?{january}").status() == 401
  })
}

test "a circuit that crosses three months is whole in each, while their nights add up" {
  with_cards([], (antigua, montserrat) => {
    _ = submit(antigua, [stay("US>AG>MS", -60, 10, "a"), stay("MS>AG>US", 70, 75, "c")])
    _ = submit(montserrat, [stay("AG>MS>AG", 10, 70, "b")])
    months = [
      ("from=2026-11-01&to=2026-11-30", 140),
      ("from=2027-01-01&to=2027-01-31", 120),
      ("from=2027-03-01&to=2027-03-31", 10),
    ]
    for (dates, nights) in months {
      reply = antigua.get("/report?{dates}")
      expect reply.int_at("visitor_nights") == nights
      expect reply.json_at("circuits")
        == `[{"islands":["AG","MS","AG"],"trips":1,"visitors":2,"visitor_nights":270}]`
    }

    // The party was here all through February, but didn't arrive anywhere in it.
    expect antigua.get("/report?from=2027-02-01&to=2027-02-28").json_at("circuits") == "[]"
  })
}

test "a report shows the 20 circuits with the most visitors, unless it's asked for more" {
  codes: List<Text> = ["AG", "BB", "KN", "LC", "MS"]
  pairs = codes.flat_map(from => codes.filter(to => to != from).map(to => "{from}>{to}"))
  var cards = tour("AG>BB>KN", 1, party_size: 21, nights: 1)
  for at, stops in pairs { cards.append(tour(stops, 1, party_size: at + 1, nights: 1)) }

  with_islands(codes, cards, _ => {
    for (option, count) in [("", 20), ("&circuits=21", 21)] {
      reply = office().get("/report?{january}{option}")
      expect reply.int_at("circuits.size") == count
      for at in 0..count { expect reply.int_at("circuits.{at}.visitors") == 21 - at }
    }
  })
}

test "a report that's read during writes adds up" {
  with_islands(["AG", "MS"], [], units => {
    cards = [stay("US>AG>MS", 1, 5), stay("AG>MS>US", 5, 9)]
    replies = simulate(only: [], () => tasks.map_index(3, at => {
      if at < 2 {
        submit(units[cards[at].island], [cards[at]])
      } else {
        office().get("/report?{january}")
      }
    }))

    seen = replies[2].int_at("cards")
    expect replies[2].int_at("visitor_nights") == 8 * seen
    expect replies[2].int_at("visitors.high") == 2 * min(seen, 1)
    expect trips_in(january) == ["1-1"]
  })
}

// ## Stayover visitors

fn counts_in(reply: Reply) -> Text {
  "{reply.int_at("cards")} cards, {reply.int_at("arrivals")} arrivals, "
    + "{reply.int_at("visitors.low")} to {reply.int_at("visitors.high")} visitors"
}

fn a_stay_and_a_cruise() -> List<Card> {
  [stay("US>AG>US", 1, 8, "stay"), stay("US>AG>KN", 5, 5), stay("AG>KN>US", 6, 6)]
}

test "a cruise is left out of a report that excludes day visits" {
  with_islands(three_islands, a_stay_and_a_cruise(), _ => {
    reply = office().get(stayovers_in_january)
    expect counts_in(reply) == "1 cards, 2 arrivals, 2 to 2 visitors"
    expect reply.int_at("visitor_nights") == 14 and reply.int_at("trips.complete") == 1
    expect reply.json_at("circuits") == "[]"
    expect reply.json_at("islands.1") == `{"island":"KN","cards":0,"arrivals":0,"visitor_nights":0}`

    usual = office().get("/report?{january}")
    expect counts_in(usual) == "3 cards, 6 arrivals, 4 to 4 visitors"
    expect usual.int_at("visitor_nights") == 14 and usual.int_at("trips.complete") == 2
    expect usual.json_at("circuits")
      == `[{"islands":["AG","KN"],"trips":1,"visitors":2,"visitor_nights":0}]`
  })
}

test "a day visit between two stays is no arrival, but is still on their circuit" {
  cards = [stay("US>AG>MS", 1, 5), stay("AG>MS>AG", 5, 5), stay("MS>AG>US", 5, 9, "2")]
  with_islands(three_islands, cards, _ => {
    reply = office().get(stayovers_in_january)
    expect counts_in(reply) == "2 cards, 4 arrivals, 2 to 2 visitors"
    expect reply.int_at("trips.complete") == 1
    expect reply.json_at("islands.2") == `{"island":"MS","cards":0,"arrivals":0,"visitor_nights":0}`
    expect reply.json_at("circuits")
      == `[{"islands":["AG","MS","AG"],"trips":1,"visitors":2,"visitor_nights":16}]`
  })
}

test "two couples who make that trip together may still be four people" {
  cards = ["a", "b"].flat_map(couple => [
    stay("US>AG>MS", 1, 5, couple),
    stay("AG>MS>AG", 5, 5, couple),
    stay("MS>AG>US", 5, 9, "{couple}2"),
  ])
  with_islands(three_islands, cards, _ => {
    reply = office().get(stayovers_in_january)
    expect counts_in(reply) == "4 cards, 8 arrivals, 4 to 8 visitors"
    expect reply.int_at("trips.with_doubtful_link") == 4
  })
}

test "an island where a party only changed planes is still its gateway" {
  with_islands(three_islands, [stay("US>AG>MS", 3, 3), stay("AG>MS>US", 3, 8)], _ => {
    reply = office().get(stayovers_in_january)
    expect counts_in(reply) == "1 cards, 2 arrivals, 2 to 2 visitors"
    expect reply.json_at("islands.0") == `{"island":"AG","cards":0,"arrivals":0,"visitor_nights":0}`
    expect reply.text_at("gateways.0.island") == "AG"
    expect reply.int_at("gateways.0.nights_elsewhere") == 10
    expect reply.json_at("circuits")
      == `[{"islands":["AG","MS"],"trips":1,"visitors":2,"visitor_nights":10}]`
  })
}

test "a day visit that's left out is still a rival for a link" {
  cards = [stay("US>AG>MS", 3, 3), stay("AG>MS>US", 3, 8), stay("US>AG>MS", 1, 3, "2")]
  with_islands(three_islands, cards, _ => {
    reply = office().get(stayovers_in_january)
    expect counts_in(reply) == "2 cards, 4 arrivals, 2 to 4 visitors"
    expect reply.json_at("circuits") == "[]"
    expect reply.int_at("trips.with_doubtful_link") == 2 and reply.int_at("trips.complete") == 0
    expect reply.text_at("gateways.0.island") == "AG"
    expect reply.int_at("gateways.0.nights_elsewhere") == 0
    expect reply.int_at("gateways.0.unresolved_nights_elsewhere") == 10

    usual = office().get("/report?{january}")
    expect usual.json_at("visitors") == `{"low":4,"high":6}`
    expect usual.int_at("trips.with_doubtful_link") == 3
  })
}

test "a trip is counted in the month of its stayover, and not in that of its day visit" {
  with_islands(three_islands, [stay("US>AG>MS", -3, 2), stay("AG>MS>US", 2, 2)], _ => {
    reply = office().get(stayovers_in_january)
    expect counts_in(reply) == "0 cards, 0 arrivals, 0 to 0 visitors"
    expect reply.json_at("circuits") == "[]"
      and reply.json_at("trips")
        == `{"complete":0,"with_doubtful_link":0,"with_mismatch":0,"with_missing_card":0}`

    december = office().get("/report?from=2026-12-01&to=2026-12-31&day_visits=exclude")
    expect counts_in(december) == "1 cards, 2 arrivals, 2 to 2 visitors"
    expect december.json_at("circuits")
      == `[{"islands":["AG","MS"],"trips":1,"visitors":2,"visitor_nights":10}]`
  })
}

test "a report says so if it excludes day visits, and any other word is refused" {
  with_islands(three_islands, a_stay_and_a_cruise(), units => {
    reply = units["MS"].get(stayovers_in_january)
    expect reply.body == office().get(stayovers_in_january).body
    expect reply.text_at("day_visits") == "exclude"

    included = office().get("/report?{january}&day_visits=include")
    expect included.body == office().get("/report?{january}").body
    expect included.status() == 200 and not included.body.contains("day_visits")

    for wrong in ["no", "", "Exclude", "1"] {
      refused = office().get("/report?{january}&day_visits={wrong}")
      expect refused.status() == 400 and refused.text_at("field") == "day_visits"
    }
  })
}

test "a circuit of day visits takes no place among those that are asked for" {
  cruise = in_cohort([stay("US>AG>KN", 5, 5), stay("AG>KN>US", 6, 6)], "US", 9)
  with_islands(three_islands, cruise + [stay("US>AG>MS", 1, 3), stay("AG>MS>US", 3, 8)], _ => {
    expect office().get("/report?{january}&circuits=1").json_at("circuits.0.islands")
      == `["AG","KN"]`
    expect office().get("{stayovers_in_january}&circuits=1").json_at("circuits")
      == `[{"islands":["AG","MS"],"trips":1,"visitors":2,"visitor_nights":14}]`
    expect office().get("{stayovers_in_january}&circuits=0").json_at("circuits") == "[]"
  })
}
