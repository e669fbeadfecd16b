// Birth years and flights, which tell apart parties that are otherwise alike.
import json
import keys
import sql
import server/scenarios { TestClient }
import ../card { Card }
import ../samples { born, on_antigua, on_montserrat, stay }
import ./calls {
  answers_on, batch_of, correct, figures, january, office, open_cards_of, submit, trips_in,
}
import ./setup { add_unit, three_islands, with_cards, with_database_of, with_islands, with_server }

with scenarios, Keys, keys.KeyChecks = setup.fake_keys()

// ## Saving them

// Adds `fields`, as they're written, to the last card of a batch or to a correction.
fn adding(fields: Str, body: Str) -> Text {
  (start, rest) = body.cut_last_text(`"next_port"`)
  "{start}{fields},\"next_port\"{rest else panic("every card has a next port")}"
}

test "a detail is saved in one spelling, and a blank one is left out" {
  with_server(() => {
    antigua = add_unit("AG")
    spellings = [
      (`"birth_year":1800`, `,"birth_year":1800`),
      (`"birth_year":2027`, `,"birth_year":2027`),
      (`"birth_year":null`, ""),
      (`"arrived_by":"li-521"`, `,"arrived_by":"LI521"`),
      (`"departed_by":"jx 1"`, `,"departed_by":"JX1"`),
      (`"arrived_by":" abcd-efgh - ijkl 0789 "`, `,"arrived_by":"ABCDEFGHIJKL0789"`),
      (`"departed_by":null`, ""),
      (`"departed_by":""`, ""),
      (`"departed_by":" - "`, ""),
    ]
    _ = submit(antigua, [stay("US>AG>MS", 1, 3, "corrected")])
    for at, (written, shown) in spellings {
      card = stay("US>AG>MS", 1, 3, "{at}")
      expect antigua.post("/cards", adding(written, batch_of([card]))).int_at("added") == 1
      expect antigua.put("/cards/corrected", adding(written, answers_on(card).finish())).status()
        == 204
      for serial in [card.serial[..], "corrected"] {
        expect antigua.get("/cards/{serial}").body.ends_with(`"next_port":"MS"` + shown + "}")
      }
    }
  })
}

test "a bad detail refuses the whole batch, or the correction, and is named" {
  with_server(() => {
    antigua = add_unit("AG")
    saved = stay("US>AG>MS", 1, 3, "saved")
    _ = submit(antigua, [saved])

    // The second card leaves in 2028, but its party can't have been born then.
    cards = [stay("US>AG>MS", 1, 3, "a"), stay("US>AG>MS", 365, 366, "b")]
    years = [
      "60",
      "1799",
      "2028",
      "-1960",
      "1960.5",
      `"1960"`,
      `""`,
      "true",
      "99999999999999999999",
    ]
    codes = [`"LI/521"`, `"ABCDEFGHIJKLMNOPQ"`, `"LÍ521"`, `"LI\t521"`, `"LI\u0000"`, "521", "[]"]
    for field in ["birth_year", "arrived_by", "departed_by"] {
      for wrong in if field == "birth_year" { years[..] } else { codes[..] } {
        written = "\"{field}\":{wrong}"
        sent = antigua.post("/cards", adding(written, batch_of(cards)))
        expect sent.status() == 400 and sent.text_at("field") == "cards[1].{field}"

        corrected = antigua.put("/cards/saved", adding(written, answers_on(cards[1]).finish()))
        expect corrected.status() == 400 and corrected.text_at("field") == field
      }
    }

    expect antigua.get("/cards").json_at("items") == json.encode([saved])
  })
}

test "a repeat has to have the same details, and a correction replaces all three" {
  with_server(() => {
    antigua = add_unit("AG")
    blank = stay("US>AG>MS", 1, 3)
    card = Card { ..copy blank, birth_year: 1960, departed_by: "JX1" }
    _ = submit(antigua, [card])
    respelled = batch_of([card]).replace("JX1", "J-x1")
    expect antigua.post("/cards", respelled).body == `{"added":0,"already_had":1}`

    others = [
      Card { ..copy card, birth_year: 1961 },
      Card { ..copy card, departed_by: "JX2" },
      Card { ..copy card, arrived_by: "JX1" },
      Card { ..copy card, birth_year: none },
      Card { ..copy card, departed_by: none },
      blank,
    ]
    for other in others { expect submit(antigua, [other]).status() == 409 }
    for other in others {
      expect correct(antigua, other).status() == 204
      expect antigua.get("/cards").json_at("items") == json.encode([other])
    }
  })
}

test "a card that was saved before there were details has them blank" {
  inserts: [Sql] = [
    "insert into island (code, name) values ('AG', 'Antigua')",
    "insert into card values ('AG', '1', '2027-01-01', '2027-01-03', 2, 'US', 'US', 'MS')",
  ]
  with_database_of(:without_details, inserts, units => {
    antigua = units["AG"]
    expect antigua.get("/cards/1").body
      == `{"island":"AG","serial":"1","arrived":"2027-01-01","departed":"2027-01-03",`
        + `"party_size":2,"home_country":"US","previous_port":"US","next_port":"MS"}`
    expect submit(antigua, [stay("US>AG>MS", 1, 3)]).int_at("already_had") == 1
  })
}

// ## Parties on one crossing

fn expect_two_complete_trips(antigua: TestClient, montserrat: TestClient) {
  expect trips_in(january) == ["a1-m1", "a2-m2"]
  expect open_cards_of(antigua).is_empty() and open_cards_of(montserrat).is_empty()

  // This is all of the report, so it shows no details.
  expect antigua.get("/report?{january}").body
    == `{"from":"2027-01-01","to":"2027-01-31","cards":4,"arrivals":8,`
      + `"visitors":{"low":4,"high":4},"visitor_nights":28,`
      + `"trips":{"complete":2,"with_doubtful_link":0,"with_mismatch":0,"with_missing_card":0},`
      + `"islands":[{"island":"AG","cards":2,"arrivals":4,"visitor_nights":8},`
      + `{"island":"MS","cards":2,"arrivals":4,"visitor_nights":20}],`
      + `"circuits":[{"islands":["AG","MS"],"trips":2,"visitors":4,"visitor_nights":28}],`
      + `"gateways":[{"island":"AG","nights_elsewhere":20,"unresolved_nights_elsewhere":0,`
      + `"destinations":[{"island":"MS","nights":20,"unresolved_nights":0}]},`
      + `{"island":"MS","nights_elsewhere":0,"unresolved_nights_elsewhere":0,"destinations":[]}]}`
}

test "birth years tell two couples apart" {
  cards = [
    born(1960, on_antigua("a1")),
    born(1985, on_antigua("a2")),
    born(1960, on_montserrat("m1")),
    born(1985, on_montserrat("m2")),
  ]
  with_cards(cards, expect_two_complete_trips)
}

test "one blank year leaves both couples in doubt, until it's corrected" {
  cards = [
    born(1960, on_antigua("a1")),
    born(1985, on_antigua("a2")),
    born(1960, on_montserrat("m1")),
    on_montserrat("m2"),
  ]
  with_cards(cards, (antigua, montserrat) => {
    expect office().get("/report?{january}").int_at("trips.with_doubtful_link") == 4
    expect figures() == "4 to 8, 0 nights, 20 unresolved"
    expect open_cards_of(montserrat) == ["m1 doubtful outside", "m2 doubtful outside"]

    expect submit(montserrat, [born(1985, cards[3])]).status() == 409
    expect correct(montserrat, born(1985, cards[3])).status() == 204
    expect_two_complete_trips(antigua, montserrat)
  })
}

test "flights tell two couples apart, however they're spelled" {
  with_cards([], (antigua, montserrat) => {
    _ = antigua.post("/cards", adding(`"departed_by":"jx 1"`, batch_of([on_antigua("a1")])))
    _ = antigua.post("/cards", adding(`"departed_by":"JX-2"`, batch_of([on_antigua("a2")])))
    _ = montserrat.post("/cards", adding(`"arrived_by":"JX1"`, batch_of([on_montserrat("m1")])))
    _ = montserrat.post("/cards", adding(`"arrived_by":"jx2"`, batch_of([on_montserrat("m2")])))
    expect_two_complete_trips(antigua, montserrat)
    expect antigua.get("/cards/a1").body.ends_with(`"next_port":"MS","departed_by":"JX1"}`)

    again = adding(`"departed_by":"J-X1"`, batch_of([on_antigua("a1")]))
    expect antigua.post("/cards", again).body == `{"added":0,"already_had":1}`
  })
}

test "a flight with a leading zero, or NA, is another flight, even on a card dated far ahead" {
  with_islands(three_islands, [], units => {
    flight = each("LI 0521", "NA")
    left = adding(`"departed_by":"LI521"`, batch_of([on_antigua("a")]))
    came = adding("\"arrived_by\":\"{flight}\"", batch_of([on_montserrat("m")]))
    expect units["AG"].post("/cards", left.replace("2027", "2072")).status() == 200
    expect units["MS"].post("/cards", came.replace("2027", "2072")).status() == 200

    path = "/report?from=2072-01-01&to=2072-01-31"
    apart = office().get(path)
    expect apart.json_at("visitors") == `{"low":2,"high":4}`
    expect apart.int_at("trips.with_mismatch") == 2

    corrected = adding(`"arrived_by":"li-521"`, answers_on(on_montserrat("m")).finish())
    expect units["MS"].put("/cards/m", corrected.replace("2027", "2072")).status() == 204
    joined = office().get(path)
    expect joined.json_at("visitors") == `{"low":2,"high":2}`
    expect joined.int_at("trips.complete") == 1
  })
}

test "a slip of the pen makes two mismatched trips, which may be one couple's" {
  with_cards([born(1960, on_antigua("a1")), born(1906, on_montserrat("m1"))], (antigua, _) => {
    (listed, made) = (office().get("/trips?{january}"), office().get("/report?{january}"))
    expect trips_in(january) == ["a1", "m1"]
    expect listed.text_at("items.0.end") == "mismatch"
    expect listed.text_at("items.1.start") == "mismatch"
    expect made.int_at("trips.with_mismatch") == 2 and made.json_at("circuits") == "[]"
    expect figures() == "2 to 4, 0 nights, 10 unresolved"
    expect open_cards_of(antigua) == ["a1 outside mismatch"]
  })
}

test "a card that's linked to another still makes a mismatch" {
  cards = [
    born(1960, on_antigua("a1")),
    born(1960, on_montserrat("m1")),
    born(1985, on_montserrat("m2")),
  ]
  with_cards(cards, (antigua, montserrat) => {
    expect trips_in(january) == ["a1-m1", "m2"]
    expect office().get("/report?{january}").int_at("trips.complete") == 1
    expect office().get("/trips?{january}").text_at("items.1.start") == "mismatch"
    expect figures() == "4 to 4, 10 nights, 10 unresolved"
    expect open_cards_of(antigua).is_empty()
    expect open_cards_of(montserrat) == ["m2 mismatch outside"]
  })
}

test "a card is compared with its neighbor, and not with the rest of the trip" {
  cards = [born(1960, on_antigua("a1")), stay("AG>MS>AG", 3, 5, "m3")]
  with_cards(cards, (antigua, montserrat) => {
    expect trips_in(january) == ["a1-m3"]
    expect office().get("/trips?{january}").text_at("items.0.end") == "missing"
    expect open_cards_of(montserrat) == ["m3 linked missing"]

    _ = submit(antigua, [born(1985, stay("MS>AG>US", 5, 6, "a3"))])
    expect trips_in(january) == ["a1-m3-a3"]
    expect office().get("/trips?{january}").int_at("items.0.nights") == 5
    expect office().get("/report?{january}").int_at("trips.complete") == 1
    expect open_cards_of(antigua).is_empty() and open_cards_of(montserrat).is_empty()
  })
}

test "a mismatch with a card from before the period doesn't widen its range" {
  cards = [born(1960, stay("US>AG>MS", -91, 0, "a4")), born(1906, stay("AG>MS>US", 1, 6, "m4"))]
  with_cards(cards, (antigua, montserrat) => {
    expect trips_in(january) == ["m4"]
    expect office().get("/trips?{january}").text_at("items.0.start") == "mismatch"
    expect figures() == "2 to 2, 0 nights, 10 unresolved"
    expect open_cards_of(antigua).is_empty()
    expect open_cards_of(montserrat) == ["m4 mismatch outside"]
  })
}
