// The office registers the islands.
import json
import keys
import sql
import server/scenarios { Reply, anonymous }
import ../access { Island }
import ../samples { stay }
import ./calls { ListedTrip, add_island, figures, items_on, january, office, pages_of }
import ./setup { three_islands, with_database_of, with_islands, with_server }

with scenarios, Keys, keys.KeyChecks = setup.fake_keys()

test "the office registers each island once, under a well-formed code" {
  with_server(() => {
    expect add_island(anonymous(), "BB").status() == 401
    expect add_island(office(), "BB").body == `{"code":"BB","name":"Isle BB"}`
    expect add_island(office(), "BB").status() == 409
    expect add_island(office(), "BGI").status() == 400
  })
}

fn add_named_island(code: Str, name: Str) -> Reply {
  office().post("/islands", json.object().text("code", code).text("name", name).finish())
}

test "an island's name can't be only white space, and any other is kept as it's written" {
  with_server(() => {
    for name in ["", " ", "\t", "\u{A0}", " \r\n\u{3000}", "\u{200B}"] {
      refused = add_named_island("BB", name)
      expect refused.status() == 400 and refused.text_at("field") == "name"
    }

    expect office().get("/islands").int_at("items.size") == 0
    for (code, name) in [
      ("BB", "Barbados"),
      ("CW", "Curaçao"),
      ("LC", "Saint Lucia"),
      ("MS", " M "),
    ] {
      added = add_named_island(code, name)
      expect added.status() == 201 and added.text_at("name") == name
    }
  })
}

test "an island's name can have 100 characters, and the islands are listed in pages" {
  with_islands(three_islands, [], _ => {
    refused = add_named_island("BB", "ç".repeat(101))
    expect refused.status() == 400 and refused.text_at("field") == "name"
    expect add_named_island("BB", "ç".repeat(100)).status() == 201

    // This list ignores an option that it doesn't take.
    pages = pages_of(office(), "/islands?limit=3&island=AG")
    expect pages.map(page => items_on<Island>([page]).map(island => island.code).join(" "))
      == ["AG BB KN", "MS"]

    too_many = office().get("/islands?limit=101")
    expect too_many.status() == 400 and too_many.text_at("field") == "limit"
  })
}

test "an island that was registered under a blank name stays as it is" {
  inserts: [Sql] = ["insert into island (code, name) values ('BB', ' ')"]
  with_database_of(:with_uk_as_written, inserts, units => {
    expect units["BB"].get("/islands").json_at("items") == `[{"code":"BB","name":" "}]`
  })
}

test "registering an island changes past trips and reports, but doesn't stop a listing" {
  cards = [stay("US>KN>US", 1, 2), stay("BB>AG>MS", 2, 3), stay("AG>MS>US", 3, 8)]
  with_islands(three_islands, cards, _ => {
    before = office().get("/report?{january}")
    expect before.int_at("trips.complete") == 2
    expect before.json_at("circuits.0.islands") == `["AG","MS"]`
    expect figures() == "4 to 4, 10 nights, 0 unresolved"

    pages = pages_of(office(), "/trips?{january}&limit=1", () => { _ = add_island(office(), "BB") })
    expect items_on<ListedTrip>([pages[1]]).map(trip => (trip.cards.size, trip.start))
      == [(2, :missing)]

    after = office().get("/report?{january}")
    expect after.int_at("trips.complete") == 1 and after.int_at("trips.with_missing_card") == 1
    expect after.json_at("circuits") == "[]" and figures() == "4 to 4, 0 nights, 0 unresolved"
    expect after.text_at("gateways.1.island") == "BB"
    expect after.int_at("gateways.1.unresolved_nights_elsewhere") == 12
  })
}
