// These tests run the real server beside an empty database, on a simulated network and clock.
import json
import keys { FakeKeys }
import sql
import tasks
import server/scenarios { Reply, TestClient, anonymous, as_user }
import ./card { Card }
import ./model
import ./period { Period }
import ./samples { born, crowd, day, in_cohort, on_antigua, on_montserrat, stay, with_details }
import ./scenes/calls {
  ListedTrip, add_island, answers_on, batch_of, correct, figures, items_on, january, office,
  open_cards_of, pages_of, replace_token, saved_cards, stayovers_in_january, submit, trips_in,
}
import ./scenes/setup {
  add_unit, Units, three_islands, with_cards, with_database_of, with_islands, with_server,
}
import ./trips { End, Trip }
import ./report

with scenarios, Keys, KeyChecks = setup.fake_keys()

test "the office registers each island once, under a well-formed code" {
  with_server(() => {
    expect add_island(anonymous(), "BB").status() == 401
    expect add_island(office(), "BB").body == `{"code":"BB","name":"Isle BB"}`
    expect add_island(office(), "BB").status() == 409
    expect add_island(office(), "BGI").status() == 400
  })
}

test "an island's name can't be only white space, and any other is kept as it's written" {
  with_server(() => {
    for name in ["", " ", "\t", "\u{A0}", " \r\n\u{3000}", "\u{200B}"] {
      refused =
        office().post("/islands", json.object().text("code", "BB").text("name", name).finish())
      expect refused.status() == 400 and refused.text_at("field") == "name"
    }

    expect office().get("/islands").int_at("items.size") == 0
    for (code, name) in [
      ("BB", "Barbados"),
      ("CW", "Curaçao"),
      ("LC", "Saint Lucia"),
      ("MS", " M "),
    ] {
      added =
        office().post("/islands", json.object().text("code", code).text("name", name).finish())
      expect added.status() == 201 and added.text_at("name") == name
    }
  })
}

test "an island that was registered under a blank name stays as it is" {
  inserts: [Sql] = ["insert into island (code, name) values ('BB', ' ')"]
  with_database_of(:with_uk_as_written, inserts, units => {
    expect units["BB"].get("/islands").json_at("items") == `[{"code":"BB","name":" "}]`
  })
}

// ## The report

test "the report tells visitors from arrivals, for any unit" {
  with_cards([], (antigua, montserrat) => {
    _ = submit(antigua, [stay("US>AG>MS", 1, 5, "a"), stay("MS>AG>US", 9, 9, "c")])
    _ = submit(montserrat, [stay("AG>MS>AG", 5, 9, "b")])
    reply = montserrat.get("/report?{january}")
    expect reply.int_at("arrivals") == 6 and reply.int_at("visitor_nights") == 16
    expect reply.json_at("visitors") == `{"low":2,"high":2}`
    expect reply.json_at("islands.0") == `{"island":"AG","cards":2,"arrivals":4,"visitor_nights":8}`
    expect reply.json_at("circuits.0.islands") == `["AG","MS","AG"]`
    expect reply.text_at("gateways.0.island") == "AG"
    expect reply.int_at("gateways.0.nights_elsewhere") == 8
    expect montserrat.get("/report?{january}&circuits=0").int_at("circuits.size") == 0

    _ = submit(montserrat, [stay("AG>MS>US", 6, 7, "d")])
    expect office().get("/report?{january}").json_at("visitors") == `{"low":4,"high":6}`
    expect anonymous().get("/report?{january}").status() == 401
  })
}

test "a circuit that crosses three months is whole in each, while their nights add up" {
  with_cards([], (antigua, montserrat) => {
    _ = submit(antigua, [stay("US>AG>MS", -60, 10, "a"), stay("MS>AG>US", 70, 75, "c")])
    _ = submit(montserrat, [stay("AG>MS>AG", 10, 70, "b")])
    months = [
      ("from=2026-11-01&to=2026-11-30", 140),
      ("from=2027-01-01&to=2027-01-31", 120),
      ("from=2027-03-01&to=2027-03-31", 10),
    ]
    for (dates, nights) in months {
      reply = antigua.get("/report?{dates}")
      expect reply.int_at("visitor_nights") == nights
      expect reply.json_at("circuits")
        == `[{"islands":["AG","MS","AG"],"trips":1,"visitors":2,"visitor_nights":270}]`
    }

    // The party was here all through February, but didn't arrive anywhere in it.
    expect antigua.get("/report?from=2027-02-01&to=2027-02-28").json_at("circuits") == "[]"
  })
}

test "a report that's read during writes adds up" {
  with_islands(["AG", "MS"], [], units => {
    cards = [stay("US>AG>MS", 1, 5), stay("AG>MS>US", 5, 9)]
    replies = simulate(only: [], () => tasks.map_index(3, at => {
      if at < 2 {
        submit(units[cards[at].island], [cards[at]])
      } else {
        office().get("/report?{january}")
      }
    }))

    seen = replies[2].int_at("cards")
    expect replies[2].int_at("visitor_nights") == 8 * seen
    expect replies[2].int_at("visitors.high") == 2 * min(seen, 1)
    expect trips_in(january) == ["1-1"]
  })
}

// ## Stayover visitors

fn counts_in(reply: Reply) -> Text {
  "{reply.int_at("cards")} cards, {reply.int_at("arrivals")} arrivals, "
    + "{reply.int_at("visitors.low")} to {reply.int_at("visitors.high")} visitors"
}

fn a_stay_and_a_cruise() -> List<Card> {
  [stay("US>AG>US", 1, 8, "stay"), stay("US>AG>KN", 5, 5), stay("AG>KN>US", 6, 6)]
}

test "a cruise is left out of a report that excludes day visits" {
  with_islands(three_islands, a_stay_and_a_cruise(), _ => {
    reply = office().get(stayovers_in_january)
    expect counts_in(reply) == "1 cards, 2 arrivals, 2 to 2 visitors"
    expect reply.int_at("visitor_nights") == 14 and reply.int_at("trips.complete") == 1
    expect reply.json_at("circuits") == "[]"
    expect reply.json_at("islands.1") == `{"island":"KN","cards":0,"arrivals":0,"visitor_nights":0}`

    usual = office().get("/report?{january}")
    expect counts_in(usual) == "3 cards, 6 arrivals, 4 to 4 visitors"
    expect usual.int_at("visitor_nights") == 14 and usual.int_at("trips.complete") == 2
    expect usual.json_at("circuits")
      == `[{"islands":["AG","KN"],"trips":1,"visitors":2,"visitor_nights":0}]`
  })
}

test "a day visit between two stays is no arrival, but is still on their circuit" {
  cards = [stay("US>AG>MS", 1, 5), stay("AG>MS>AG", 5, 5), stay("MS>AG>US", 5, 9, "2")]
  with_islands(three_islands, cards, _ => {
    reply = office().get(stayovers_in_january)
    expect counts_in(reply) == "2 cards, 4 arrivals, 2 to 2 visitors"
    expect reply.int_at("trips.complete") == 1
    expect reply.json_at("islands.2") == `{"island":"MS","cards":0,"arrivals":0,"visitor_nights":0}`
    expect reply.json_at("circuits")
      == `[{"islands":["AG","MS","AG"],"trips":1,"visitors":2,"visitor_nights":16}]`
  })
}

test "two couples who make that trip together may still be four people" {
  cards = ["a", "b"].flat_map(couple => [
    stay("US>AG>MS", 1, 5, couple),
    stay("AG>MS>AG", 5, 5, couple),
    stay("MS>AG>US", 5, 9, "{couple}2"),
  ])
  with_islands(three_islands, cards, _ => {
    reply = office().get(stayovers_in_january)
    expect counts_in(reply) == "4 cards, 8 arrivals, 4 to 8 visitors"
    expect reply.int_at("trips.with_doubtful_link") == 4
  })
}

test "an island where a party only changed planes is still its gateway" {
  with_islands(three_islands, [stay("US>AG>MS", 3, 3), stay("AG>MS>US", 3, 8)], _ => {
    reply = office().get(stayovers_in_january)
    expect counts_in(reply) == "1 cards, 2 arrivals, 2 to 2 visitors"
    expect reply.json_at("islands.0") == `{"island":"AG","cards":0,"arrivals":0,"visitor_nights":0}`
    expect reply.text_at("gateways.0.island") == "AG"
    expect reply.int_at("gateways.0.nights_elsewhere") == 10
    expect reply.json_at("circuits")
      == `[{"islands":["AG","MS"],"trips":1,"visitors":2,"visitor_nights":10}]`
  })
}

test "a day visit that's left out is still a rival for a link" {
  cards = [stay("US>AG>MS", 3, 3), stay("AG>MS>US", 3, 8), stay("US>AG>MS", 1, 3, "2")]
  with_islands(three_islands, cards, _ => {
    reply = office().get(stayovers_in_january)
    expect counts_in(reply) == "2 cards, 4 arrivals, 2 to 4 visitors"
    expect reply.json_at("circuits") == "[]"
    expect reply.int_at("trips.with_doubtful_link") == 2 and reply.int_at("trips.complete") == 0
    expect reply.text_at("gateways.0.island") == "AG"
    expect reply.int_at("gateways.0.nights_elsewhere") == 0
    expect reply.int_at("gateways.0.unresolved_nights_elsewhere") == 10

    usual = office().get("/report?{january}")
    expect usual.json_at("visitors") == `{"low":4,"high":6}`
    expect usual.int_at("trips.with_doubtful_link") == 3
  })
}

test "a trip remains in the month of its stay, and not in that of its day visit" {
  with_islands(three_islands, [stay("US>AG>MS", -3, 2), stay("AG>MS>US", 2, 2)], _ => {
    reply = office().get(stayovers_in_january)
    expect counts_in(reply) == "0 cards, 0 arrivals, 0 to 0 visitors"
    expect reply.json_at("circuits") == "[]"
      and reply.json_at("trips")
        == `{"complete":0,"with_doubtful_link":0,"with_mismatch":0,"with_missing_card":0}`

    december = office().get("/report?from=2026-12-01&to=2026-12-31&day_visits=exclude")
    expect counts_in(december) == "1 cards, 2 arrivals, 2 to 2 visitors"
    expect december.json_at("circuits")
      == `[{"islands":["AG","MS"],"trips":1,"visitors":2,"visitor_nights":10}]`
  })
}

test "a report says so if it excludes day visits, and any other word is refused" {
  with_islands(three_islands, a_stay_and_a_cruise(), units => {
    reply = units["MS"].get(stayovers_in_january)
    expect reply.body == office().get(stayovers_in_january).body
    expect reply.text_at("day_visits") == "exclude"

    included = office().get("/report?{january}&day_visits=include")
    expect included.body == office().get("/report?{january}").body
    expect included.status() == 200 and not included.body.contains("day_visits")

    for wrong in ["no", "", "Exclude", "1"] {
      refused = office().get("/report?{january}&day_visits={wrong}")
      expect refused.status() == 400 and refused.text_at("field") == "day_visits"
    }
  })
}

test "a circuit of day visits takes no place among those that are asked for" {
  cruise = in_cohort([stay("US>AG>KN", 5, 5), stay("AG>KN>US", 6, 6)], "US", 9)
  with_islands(three_islands, cruise + [stay("US>AG>MS", 1, 3), stay("AG>MS>US", 3, 8)], _ => {
    expect office().get("/report?{january}&circuits=1").json_at("circuits.0.islands")
      == `["AG","KN"]`
    expect office().get("{stayovers_in_january}&circuits=1").json_at("circuits")
      == `[{"islands":["AG","MS"],"trips":1,"visitors":2,"visitor_nights":14}]`
    expect office().get("{stayovers_in_january}&circuits=0").json_at("circuits") == "[]"
  })
}

// ## Options

fn expect_refused(client: TestClient, path: Str, field: Str) {
  reply = client.get(path)
  expect (path, reply.status()) == (path, 400) and reply.text_at("field") == field
}

test "an option that a route doesn't take is refused, and named" {
  with_server(() => {
    antigua = add_unit("AG")
    expect_refused(antigua, "/report?{january}&day-visits=exclude", "day-visits")
    expect_refused(antigua, "/report?{january}&island=AG", "island")
    expect_refused(office(), "/trips?{january}&day_visits=exclude", "day_visits")
    expect_refused(antigua, "/open-cards?{january}&day_visits=exclude", "day_visits")
    expect_refused(antigua, "/cards?from=2027-01-01", "from")
    expect antigua.get("/report?{january}&circuits=5&day_visits=exclude").status() == 200
  })
}

// This finds the routes by itself, so a new one has to be listed here, with its options as in
// README.md. Each is tried with every route's options, and with slips in each.
test "each read takes its own options, and refuses any other name" {
  period = ["from=2027-01-01", "to=2027-01-31"][..]
  paging = ["limit=1", "after="][..]
  options = Map.of_pairs([
    ("/cards", copy paging),
    ("/open-cards", period + paging),
    ("/trips", period + paging),
    ("/report", period + ["circuits=5", "day_visits=exclude"]),
  ])
  names = Set.of(options.values().flat_map(own => own).map(option => option.cut('=').0)).keys()
  slips = names.flat_map(name => [name.upper_ascii(), "{name}s", "{name}[]", "{name} ", name[1..]])
  with_server(() => {
    antigua = add_unit("AG")
    for (method, path) in scenarios.served_routes() {
      if method != "GET" or path is "/healthz" | "/islands" | "/cards/:serial" { continue }
      (client, own) = (if path == "/trips" { office() } else { copy antigua }, options[path])
      query = own.join("&")
      expect client.get("{path}?{query}").status() == 200
      expect client.get("{path}?&{query.replace("t=", "%74=").replace("to=", "%74o=")}&").status()
        == 200

      for name in names + slips + ["é", "a=b&c"] {
        if own.any(option => option.starts_with("{name}=")) { continue }
        written = name.percent_encode()
        expect_refused(client, "{path}?{query}&{written}=1", name)

        // It's named even with no value, or in the place of an option that's needed.
        expect_refused(client, "{path}?{written}&{own[1..].join("&")}", name)
      }
    }
  })
}

test "the wrong token is refused before an unknown option" {
  with_server(() => {
    antigua = add_unit("AG")
    for path in ["/report", "/trips", "/open-cards", "/cards"] {
      expect anonymous().get("{path}?island=AG").status() == 401
    }

    expect antigua.get("/trips?island=AG").status() == 403
    expect office().get("/open-cards?island=AG").status() == 403
    expect office().get("/cards?island=AG").status() == 403
  })
}

// ## The server against the plain version

// The server reads each cohort's cards by itself, in a window of dates. `all_trips` come from the
// plain version, which saw every card at once.
fn expect_trips_of(all_trips: [Trip], units: Units, from: Int, to: Int) {
  expected = all_trips.filter(trip => trip.cards.any(card => day(from) <= card.arrived <= day(to)))
  dates = "from={day(from)}&to={day(to)}"
  listed = items_on<ListedTrip>([office().get("/trips?{dates}&limit=1000")])
    .map(trip => Trip { cards: trip.cards, start: trip.start, end: trip.end })
  expect expected.filter(trip => not listed.has(trip)) == []
  expect listed.size == expected.size

  period = Period { from: day(from), to: day(to) }
  made = report.build(expected, period, samples.islands(), 20)
  expect office().get("/report?{dates}").body == json.encode(made)

  stayovers = report.build(expected, period, samples.islands(), 20, :exclude)
  expect office().get("/report?{dates}&day_visits=exclude").body == json.encode(stayovers)

  for code in samples.islands() {
    own = expected
      .flat_map(trip => trip.cards)
      .filter(card => card.island == code and day(from) <= card.arrived <= day(to))
      .sorted_by(card => (card.arrived, card.serial[..]))
    expect open_cards_of(units[code], dates) == model.open_cards(own, all_trips)
      .map(((card, before, after)) => "{card.serial} {before} {after}")
  }
}

// Each party's size is its distance from the period, so it's read in a window of its own. One of
// them has its rival on the first or last day of the first window, and another on the second's.
test "a rival is seen on any day before or after the period, even after the longest stay" {
  var cards = List<Card>()
  for gap in 1..=95 {
    before = [
      stay("US>AG>MS", -gap - 367, -gap - 1, "rival"),
      stay("US>AG>MS", -gap, -gap),
      stay("AG>MS>KN", -gap, 0),
      stay("MS>KN>US", 0, 0),
    ]
    after = [
      stay("US>AG>MS", 0, gap),
      stay("AG>MS>US", gap, gap),
      stay("AG>MS>US", gap + 1, gap + 367, "rival"),
    ]
    cards.append(in_cohort(before, "CA", gap) + in_cohort(after, "GB", gap))
  }

  all_trips = model.trips_with_ends(cards, samples.islands())
  expect all_trips.count(trip => trip.cards.size == 2 and trip.start == :doubtful) == 95
  with_islands(samples.islands().keys(), cards, units => {
    expect_trips_of(all_trips, units, 0, 0)
  })
}

test "a card that disagrees is seen on any day before or after the period" {
  var cards = List<Card>()
  for gap in 1..=95 {
    stays = [
      born(1906, stay("US>AG>MS", -gap - 367, -gap - 1)),
      born(1960, stay("AG>MS>KN", -gap, 0)),
      born(1960, stay("MS>KN>BB", 0, gap)),
      born(1906, stay("KN>BB>US", gap + 1, gap + 367)),
    ]
    cards.append(in_cohort(stays, "CA", gap))
  }

  all_trips = model.trips_with_ends(cards, samples.islands())
  expect all_trips.count(trip => trip.start == :mismatch and trip.end == :mismatch) == 95
  with_islands(samples.islands().keys(), cards, units => {
    expect_trips_of(all_trips, units, 0, 0)
  })
}

test "a cohort is found by a card on either of the period's dates, and keeps to its own cards" {
  var cards = List<Card>()
  for arrived in 1..=5 {
    for home_country in ["CA", "US"] {
      stays = [stay("US>AG>MS", arrived, 9), stay("AG>MS>US", 9, 12)]
      cards.append(in_cohort(stays, home_country, arrived))
    }
  }

  all_trips = model.trips_with_ends(cards, samples.islands())
  expect all_trips.size == 10
  with_islands(samples.islands().keys(), cards, units => {
    expect_trips_of(all_trips, units, 2, 4)
  })
}

test "any period's trips, report and open cards are those of the plain version" (seed: u64) {
  set_time_limit(2m)

  // Stretching the calendar puts the ends of stays on and around the windows' edges.
  stretch = [1, 29, 30, 31, 90][Int(seed % 5)]
  blank = crowd(seed, 12).map(card => Card {
    ..card,
    arrived: day(card.arrived.day * stretch + Int(card.nights() == 1)),
    departed: day(card.departed.day * stretch),
  })

  cards = blank + in_cohort(with_details(seed, blank), "GB", 2)
  all_trips = model.trips_with_ends(cards, samples.islands())
  with_islands(samples.islands().keys(), cards, units => {
    for (from, to) in [(1, 1), (2, 3), (4, 4), (1, 9)] {
      expect_trips_of(all_trips, units, from * stretch, to * stretch)
    }
  })
}
