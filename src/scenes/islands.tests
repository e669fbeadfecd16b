// The office registers the islands.
import json
import keys
import sql
import server/scenarios { anonymous }
import ./calls { add_island, office }
import ./setup { with_database_of, with_server }

with scenarios, Keys, keys.KeyChecks = setup.fake_keys()

test "the office registers each island once, under a well-formed code" {
  with_server(() => {
    expect add_island(anonymous(), "BB").status() == 401
    expect add_island(office(), "BB").body == `{"code":"BB","name":"Isle BB"}`
    expect add_island(office(), "BB").status() == 409
    expect add_island(office(), "BGI").status() == 400
  })
}

test "an island's name can't be only white space, and any other is kept as it's written" {
  with_server(() => {
    for name in ["", " ", "\t", "\u{A0}", " \r\n\u{3000}", "\u{200B}"] {
      refused =
        office().post("/islands", json.object().text("code", "BB").text("name", name).finish())
      expect refused.status() == 400 and refused.text_at("field") == "name"
    }

    expect office().get("/islands").int_at("items.size") == 0
    for (code, name) in [
      ("BB", "Barbados"),
      ("CW", "Curaçao"),
      ("LC", "Saint Lucia"),
      ("MS", " M "),
    ] {
      added =
        office().post("/islands", json.object().text("code", code).text("name", name).finish())
      expect added.status() == 201 and added.text_at("name") == name
    }
  })
}

test "an island that was registered under a blank name stays as it is" {
  inserts: [Sql] = ["insert into island (code, name) values ('BB', ' ')"]
  with_database_of(:with_uk_as_written, inserts, units => {
    expect units["BB"].get("/islands").json_at("items") == `[{"code":"BB","name":" "}]`
  })
}
