// The office hands out a unit's token, and the one that it replaces changes no more cards.
import keys
import tasks
import server/scenarios { anonymous }
import server/test_db
import ../samples { stay }
import ./calls {
  add_island, answers_on, batch_of, correct, office, replace_token, saved_cards, submit,
}
import ./setup { add_unit, with_server }

with scenarios, Keys, keys.KeyChecks = setup.fake_keys()

test "only the office hands out tokens, and a new token ends the last one" {
  with_server(() => {
    barbados = add_unit("BB")
    expect barbados.get("/islands").text_at("items.0.code") == "BB"
    expect anonymous().get("/islands").status() == 401
    expect add_island(barbados, "LC").status() == 403
    expect barbados.post("/islands/BB/token", "").status() == 403
    expect office().post("/islands/LC/token", "").status() == 404
    expect office().post("/islands/BB/token", "").status() == 201
    expect barbados.get("/islands").status() == 401
  })
}

test "a batch that's still on its way when its token is replaced isn't saved" {
  with_server(() => {
    antigua = add_unit("AG").with_slow_body(2s)
    (reply, _) = tasks.all(
      () => submit(antigua, [stay("US>AG>MS", 1, 5)]),
      () => {
        _ = tasks.sleep(1s)
        _ = replace_token("AG")
      },
    )

    expect reply.status() == 401 and saved_cards() == 0
  })
}

// This finds the routes by itself. Only the office may write to those under /islands.
test "every write of a unit's is refused if its token is replaced before its body has come" {
  with_server(() => {
    (_, card) = (add_unit("AG"), stay("US>AG>MS", 1, 5))
    for (method, pattern) in scenarios.served_routes() {
      if method == "GET" or pattern.starts_with("/islands") { continue }
      (antigua, path) = (replace_token("AG"), scenarios.fill_in_path(pattern, ["1"])[0])
      body = if method == "POST" { batch_of([card]) } else { answers_on(card).finish() }
      (reply, _) = tasks.all(
        () => antigua.with_slow_body(2s).call(method, path, body),
        () => {
          _ = tasks.sleep(1s)
          _ = replace_token("AG")
        },
      )

      expect (method, pattern, reply.status()) == (method, pattern, 401)
    }
  })
}

test "once a new token is handed out, no write under the old one changes a card" {
  set_time_limit(5m)
  with_server(() => {
    antigua = add_unit("AG")
    _ = submit(antigua, [stay("US>AG>MS", 1, 5)])
    write = each(0..3)
    (reply, when_replaced) = simulate(
      only: [],
      () => tasks.all(
        () => match write {
          0 => submit(antigua, [stay("US>AG>MS", 1, 5, "2")])
          1 => correct(antigua, stay("US>AG>MS", 1, 6))
          else => antigua.delete("/cards/1")
        },
        () => {
          _ = replace_token("AG")
          test_db.rows("select * from card order by serial")
        },
      ),
    )

    expect reply.status() is 200 | 204 | 401
    expect test_db.rows("select * from card order by serial") == when_replaced
  })
}

// Each of the write's queries takes 2 seconds. The office's take none, so it can overtake any of
// them.
test "a write that's overtaken at any step by its token's replacement isn't saved after it" {
  with_server(() => {
    _ = submit(add_unit("AG"), [stay("US>AG>MS", 1, 5)])
    for step in 0..6 {
      antigua = replace_token("AG")
      scenarios.set_peer("sql", :slow(2s))
      (reply, when_replaced) = tasks.all(
        () => correct(antigua, stay("US>AG>MS", 1, 6 + step)),
        () => {
          _ = tasks.sleep(1s + 2s * step)
          scenarios.set_peer("sql", :ok)
          _ = replace_token("AG")
          test_db.rows("select * from card")
        },
      )

      expect reply.status() is 204 | 401
      expect test_db.rows("select * from card") == when_replaced
    }
  })
}

// The slow database makes the batches overlap, so that one is always being saved.
test "a stream of batches can't keep the office from replacing their token" {
  set_time_limit(2m)
  with_server(() => {
    antigua = add_unit("AG")
    scenarios.set_peer("sql", :slow(500ms))
    _ = tasks.all(
      () => {
        _ = tasks.sleep(10s)
        expect office().post("/islands/AG/token", "").status() == 201
      },
      () => tasks.map_index(10, sender => {
        _ = tasks.sleep(250ms * sender)
        for number in 0..25 {
          card = stay("US>AG>MS", 1, 5, "{sender}-{number}")
          if submit(antigua, [card]).status() == 401 { break }
        }
      }),
    )
  })
}
