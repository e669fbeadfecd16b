// A unit sends, reads and corrects its cards.
import json
import keys
import tasks
import server/scenarios
import ../card { Card }
import ../samples { stay }
import ./calls { answers_on, batch_of, correct, office, saved_cards, submit }
import ./setup { add_unit, with_cards, with_server }

with scenarios, Keys, keys.KeyChecks = setup.fake_keys()

test "a card that's sent twice is counted once" {
  with_cards([], (antigua, montserrat) => {
    (a, b) = (stay("US>AG>MS", 1, 5, "a"), stay("US>AG>MS", 1, 5, "b"))
    expect submit(antigua, [a]).body == `{"added":1,"already_had":0}`
    expect submit(antigua, [b, a, b]).body == `{"added":1,"already_had":2}`
    expect submit(antigua, []).body == `{"added":0,"already_had":0}`

    // Each island has its own serials.
    expect submit(montserrat, [stay("AG>MS>US", 5, 9, "a")]).int_at("added") == 1
    expect submit(office(), [a]).status() == 403
    expect saved_cards() == 3
  })
}

test "a serial that's on a different card refuses the whole batch" {
  with_server(() => {
    antigua = add_unit("AG")
    (a, b) = (stay("US>AG>MS", 1, 5, "a"), stay("US>AG>MS", 1, 5, "b"))
    _ = submit(antigua, [a])
    for other in [Card { ..copy a, party_size: 3 }, Card { ..copy b, party_size: 3 }] {
      reply = submit(antigua, [b, other])
      expect reply.status() == 409 and reply.text_at("field") == "cards[1].serial"
    }

    expect saved_cards() == 1
  })
}

test "a bad card refuses the whole batch, and is named" {
  with_server(() => {
    antigua = add_unit("AG")
    good = batch_of([stay("CA>AG>KN", 2, 368, "a"), stay("US>AG>MS", 1, 5, "b")])
    mistakes = [
      ("departed", "2027-01-05", "2026-12-31"),
      ("departed", "2027-01-05", "2028-01-03"),
      ("arrived", "2027-01-01", "0027-01-01"),
      ("arrived", "2027-01-01", "2027-02-30"),
      ("previous_port", `port":"US`, `port":"AG`),
      ("next_port", "MS", "AG"),
      ("next_port", "MS", "MNI"),
      ("serial", `"b"`, `"b/1"`),
    ]
    for (field, right, wrong) in mistakes {
      reply = antigua.post("/cards", good.replace(right, wrong))
      expect reply.status() == 400 and reply.text_at("field") == "cards[1].{field}"
    }

    expect antigua.post("/cards", good.replace(`size":2`, `size":0`)).status() == 400
    expect saved_cards() == 0
    expect antigua.post("/cards", good).int_at("added") == 2
  })
}

test "when batches that overlap come at once, each card is added once" {
  with_server(() => {
    antigua = add_unit("AG")
    cards = ["a", "b", "c"].map(serial => stay("US>AG>MS", 1, 5, serial))
    added =
      tasks.map_index(3, at => submit(antigua, [cards[at], cards[(at + 1) % 3]]).int_at("added"))
    expect added.sum() == 3 and saved_cards() == 3

    // Only one of two different cards gets a serial.
    statuses =
      tasks.map_index(2, at => submit(antigua, [stay("US>AG>MS", 1, 5 + at, "d")]).status())
    expect statuses.has(200) and statuses.has(409)
  })
}

test "a batch that's sent again after a crash or a lost reply is saved whole, and once" {
  set_time_limit(5m)
  with_server(() => {
    antigua = add_unit("AG")
    cards = ["a", "b"].map(serial => stay("US>AG>MS", 1, 5, serial))
    first = simulate(() => submit(antigua, cards))
    expect saved_cards() == 2 or (saved_cards() == 0 and first.end is not :status(200))
    expect submit(antigua, cards).status() == 200 and saved_cards() == 2
  })
}

test "a unit reads, corrects and withdraws its own cards, and nobody else's" {
  with_cards([], (antigua, montserrat) => {
    (a, b) = (stay("US>AG>MS", 1, 5, "a"), stay("US>AG>MS", 2, 6, "b"))
    _ = submit(antigua, [b, a])
    page = antigua.get("/cards?limit=1")
    expect page.json_at("items") == json.encode([a])
    expect antigua.get("/cards?after={page.text_at("next")}").json_at("items") == json.encode([b])

    corrected = Card { ..stay("CA>AG>KN", 3, 8, "a"), party_size: 4, home_country: "CA" }
    expect montserrat.get("/cards").int_at("items.size") == 0
    expect montserrat.get("/cards/a").status() == 404
    expect correct(montserrat, corrected).status() == 404
    expect montserrat.delete("/cards/a").status() == 404

    backward = answers_on(a).finish().replace("2027-01-01", "2027-01-06")
    expect antigua.put("/cards/a", backward).status() == 400
    expect correct(antigua, corrected).status() == 204
    expect antigua.get("/cards/a").body == json.encode(corrected)
    expect antigua.delete("/cards/a").status() == 204
    expect antigua.get("/cards").json_at("items") == json.encode([b])
  })
}

test "a change to a card leaves another island's with that serial, even once it's withdrawn" {
  with_cards([], (antigua, montserrat) => {
    (theirs, again) = (stay("AG>MS>US", 5, 9), stay("US>AG>KN", 2, 3))
    _ = submit(antigua, [stay("US>AG>MS", 1, 5)])
    _ = submit(montserrat, [theirs])
    expect correct(antigua, stay("US>AG>BB", 1, 2)).status() == 204
    expect antigua.delete("/cards/1").status() == 204
    expect correct(antigua, again).status() == 204
    expect antigua.get("/cards/1").body == json.encode(again)
    expect montserrat.get("/cards/1").body == json.encode(theirs)
  })
}

test "a card at each limit is taken, and one just past it is refused" {
  with_server(() => {
    antigua = add_unit("AG")
    serial = "x".repeat(64)
    card = Card { ..stay("US>AG>US", 1, 1, serial), party_size: 10_000 }
    good = batch_of([card]).replace("2027-01-01", "1900-01-01")
    for (right, wrong) in [
      (serial, "{serial}x"),
      (serial, ""),
      ("10000", "10001"),
      ("1900-01-01", "1899-12-31"),
    ] {
      expect antigua.post("/cards", good.replace(right, wrong)).status() == 400
    }

    expect antigua.post("/cards", good).int_at("added") == 1
    expect antigua.get("/report?from=1900-01-01&to=1900-01-01").int_at("arrivals") == 10_000
  })
}
