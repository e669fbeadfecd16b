// One caller's reads don't crowd out the others.
import keys
import tasks
import server/scenarios { TestClient }
import ../card { Card }
import ../samples { day, stay }
import ./calls { january, office, submit }
import ./setup { with_cards }

with scenarios, Keys, keys.KeyChecks = setup.fake_keys()

// Each cohort is a query, so with these cards January's trips take 40 seconds to read.
fn make_january_slow(unit: TestClient) {
  cards = List.filled_by(40, at => Card { ..stay("US>AG>US", 1, 5, "{at}"), party_size: at + 1 })
  expect submit(unit, cards).int_at("added") == 40
  scenarios.set_peer("sql", :slow(1s))
}

test "a unit that asks for many reports at once doesn't keep another from sending cards" {
  set_time_limit(2m)
  with_cards([], (antigua, montserrat) => {
    make_january_slow(antigua)
    _ = tasks.all(
      () => {
        _ = tasks.sleep(10s)
        expect submit(montserrat, [stay("AG>MS>US", 5, 9)]).status() == 200
      },
      () => tasks.map_index(20, _ => antigua.get("/report?{january}")),
    )
  })
}

test "a unit that floods its open cards doesn't keep another from writing, or from its report" {
  set_time_limit(2m)
  with_cards([], (antigua, montserrat) => {
    make_january_slow(antigua)
    _ = tasks.all(
      () => {
        _ = tasks.sleep(10s)
        sent = submit(montserrat, [stay("US>MS>US", 40, 41)])
        report = montserrat.with_timeout(20s).get("/report?from={day(40)}&to={day(40)}")
        expect sent.end is :status(200) and report.end is :status(200)
      },
      () => tasks.map_index(20, _ => antigua.get("/open-cards?{january}")),
    )
  })
}

// This finds the routes by itself. Each is flooded by the office, which may read across islands.
test "whichever route one caller floods with reads, a unit can still write and get its report" {
  set_time_limit(5m)
  with_cards([], (antigua, montserrat) => {
    make_january_slow(antigua)
    for at, (method, pattern) in scenarios.served_routes() {
      if method != "GET" { continue }
      path = "{scenarios.fill_in_path(pattern, ["1"])[0]}?{january}"
      _ = tasks.all(
        () => {
          _ = tasks.sleep(10s)
          sent = submit(montserrat, [stay("US>MS>US", 40, 41, "{at}")])
          report = montserrat.with_timeout(20s).get("/report?from={day(40)}&to={day(40)}")
          expect sent.end is :status(200) and report.end is :status(200)
        },
        () => tasks.map_index(20, _ => office().get(path)),
      )
    }
  })
}
