// A report or a list refuses a name in its query that it doesn't take.
import keys
import server/scenarios { TestClient, anonymous }
import ./calls { january, office, stayovers_in_january }
import ./setup { add_unit, three_islands, with_islands, with_server }

with scenarios, Keys, keys.KeyChecks = setup.fake_keys()

fn expect_refused(client: TestClient, path: Str, field: Str) {
  reply = client.get(path)
  expect (path, reply.status()) == (path, 400) and reply.text_at("field") == field
}

test "an option that a route doesn't take is refused, and named" {
  with_server(() => {
    antigua = add_unit("AG")
    expect_refused(antigua, "/report?{january}&day-visits=exclude", "day-visits")
    expect_refused(antigua, "/report?{january}&island=AG", "island")
    expect_refused(office(), "/trips?{january}&day_visits=exclude", "day_visits")
    expect_refused(antigua, "/open-cards?{january}&day_visits=exclude", "day_visits")
    expect_refused(antigua, "/cards?from=2027-01-01", "from")
    expect antigua.get("/report?{january}&circuits=5&day_visits=exclude").status() == 200
  })
}

test "a bad or repeated option is named, unless there's an unknown one too" {
  with_islands(three_islands, [], _ => {
    expect_refused(office(), "/report?{january}&circuits=-1", "circuits")
    expect_refused(office(), "/report?{january}&circuits=-1&island=AG", "island")
    expect_refused(office(), "{stayovers_in_january}&day_visits=include", "day_visits")
  })
}

// This finds the routes by itself, so a new one has to be listed here, with its options as in
// README.md. Each is tried with every route's options, and with slips in each.
test "each read takes its own options, and refuses any other name" {
  period = ["from=2027-01-01", "to=2027-01-31"][..]
  paging = ["limit=1", "after="][..]
  options = Map.of_pairs([
    ("/cards", copy paging),
    ("/open-cards", period + paging),
    ("/trips", period + paging),
    ("/report", period + ["circuits=5", "day_visits=exclude"]),
  ])
  names = Set.of(options.values().flat_map(own => own).map(option => option.cut('=').0)).keys()
  slips = names.flat_map(name => [name.upper_ascii(), "{name}s", "{name}[]", "{name} ", name[1..]])
  with_server(() => {
    antigua = add_unit("AG")
    for (method, path) in scenarios.served_routes() {
      if method != "GET" or path is "/healthz" | "/islands" | "/cards/:serial" { continue }
      (client, own) = (if path == "/trips" { office() } else { copy antigua }, options[path])
      query = own.join("&")
      expect client.get("{path}?{query}").status() == 200
      expect client.get("{path}?&{query.replace("t=", "%74=").replace("to=", "%74o=")}&").status()
        == 200

      for name in names + slips + ["é", "a=b&c"] {
        if own.any(option => option.starts_with("{name}=")) { continue }
        written = name.percent_encode()
        expect_refused(client, "{path}?{query}&{written}=1", name)

        // It's named even with no value, or in the place of an option that's needed.
        expect_refused(client, "{path}?{written}&{own[1..].join("&")}", name)
      }
    }
  })
}

test "the wrong token is refused before an unknown option" {
  with_server(() => {
    antigua = add_unit("AG")
    for path in ["/report", "/trips", "/open-cards", "/cards"] {
      expect anonymous().get("{path}?island=AG").status() == 401
    }

    expect antigua.get("/trips?island=AG").status() == 403
    expect office().get("/open-cards?island=AG").status() == 403
    expect office().get("/cards?island=AG").status() == 403
  })
}
