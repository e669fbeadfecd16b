// No unit can see or change another island's cards.
import keys
import server/access_test { Customer }
import server/scenarios { anonymous }
import server/two_worlds
import ../card { Card }
import ../samples { stay }
import ./calls { add_island, correct, january, office, replace_token, stayovers_in_january, submit }
import ./setup { add_unit, with_server }

with scenarios, Keys, keys.KeyChecks = setup.fake_keys()

fn code_for(name: Str) -> Text {
  "XX-{access_test.names.find(name) else panic("it's one of the test's names")}"
}

// These are registered before the set-up, so that the last thing it does is register another.
fn with_customers_registered(scene: fn()) {
  with_server(() => {
    expect add_island(office(), "MS").status() == 201  // So the cards that name it are open.
    for name in access_test.names { expect add_island(office(), code_for(name)).status() == 201 }
    scene()
  })
}

fn set_up_island(name: Str) -> Customer {
  code = code_for(name)
  unit = replace_token(code)
  cards = [1, 2].map(number => Card {
    ..stay("US>{code}>MS", number, 5, "{name}-{number}"),
    birth_year: 1960,
    arrived_by: "LI521",
    departed_by: "JX1",
  })

  _ = submit(unit, cards)
  _ = correct(unit, cards[0])
  _ = unit.get("/cards?after={unit.get("/cards?limit=1").text_at("next")}")
  _ = office().get("/trips?{january}")
  _ = unit.get("/report?{january}")
  _ = unit.get(
    "/open-cards?{january}&after={unit.get("/open-cards?{january}&limit=1").text_at("next")}"
  )
  _ = add_island(office(), "{code}0")  // The unit tries this first, since it only works once.
  Customer { people: [unit], staff: [office()], staff_only: ["POST /islands/*", "GET /trips"] }
}

// This finds each route by itself, and fails if one island can see or change another's cards.
test "each route keeps islands apart" {
  set_time_limit(5m)
  access_test.run(with_customers_registered, set_up_island, [
    :shared("GET /islands"),
    :shared_reply("GET /report"),
  ])
}

// The report's figures are shared, so the two cards differ only in what those don't count.
test "no reply tells a unit the serial, home, ports or details of another island's one-stop visitor" {
  set_time_limit(5m)
  two_worlds.run(with_server, worlds => {
    (antigua, montserrat) = (add_unit("AG"), add_unit("MS"))
    _ = submit(montserrat, [stay("AG>MS>US", 5, 9, "own")])
    one = stay("US>AG>US", 1, 5, "secret")
    other = Card {
      ..stay("GB>AG>FR", 1, 5, "hidden"),
      home_country: "GB",
      birth_year: 1960,
      arrived_by: "BA2157",
      departed_by: "LI521",
    }

    _ = worlds.secretly_either(
      owner: antigua,
      outsiders: [montserrat, anonymous()],
      () => submit(antigua, [one]),
      () => submit(antigua, [other]),
    )

    // The outsider sends the serial in each kind of write.
    guess = stay("US>MS>US", 2, 3, "secret")
    expect correct(montserrat, guess).status() == 404
    expect montserrat.delete("/cards/secret").status() == 404
    expect submit(montserrat, [guess]).body == `{"added":1,"already_had":0}`
    expect montserrat.delete("/cards/secret").status() == 204
    worlds.also_get([
      "/report?{january}",
      stayovers_in_january,
      "/trips?{january}",
      "/open-cards?{january}",
      "/cards/secret",
      "/cards?limit=1",
    ])
  })
}
