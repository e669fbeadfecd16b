// A withdrawn card's serial stays used, until a correction brings the card back.
import json
import keys
import random
import tasks
import server/scenarios { Reply, TestClient }
import ../card { Card }
import ../samples { on_antigua, stay }
import ./calls { correct, items_on, january, office, saved_cards, submit }
import ./setup { add_unit, three_islands, with_cards, with_islands, with_server }

with scenarios, Keys, keys.KeyChecks = setup.fake_keys()

fn expect_withdrawn(reply: Reply, at: Int) {
  expect reply.status() == 409 and reply.text_at("code") == "serial_withdrawn"
  expect reply.text_at("field") == "cards[{at}].serial"
}

fn cards_and_nights() -> (Int, Int) {
  reply = office().get("/report?{january}")
  (reply.int_at("cards"), reply.int_at("visitor_nights"))
}

test "a batch with a withdrawn serial is refused whole, on that island only" {
  (a1, a2) = (stay("US>AG>US", 1, 3, "a1"), stay("US>AG>US", 2, 5, "a2"))
  with_cards([a1, a2], (antigua, montserrat) => {
    expect antigua.delete("/cards/a2").status() == 204
    expect_withdrawn(submit(antigua, [stay("US>AG>US", 4, 6, "a3"), a1, a2]), 2)
    expect antigua.get("/cards/a3").status() == 404

    scenarios.kill()
    scenarios.start([])
    expect_withdrawn(submit(antigua, [stay("US>AG>MS", 7, 9, "a2")]), 0)
    expect cards_and_nights() == (1, 4)
    expect antigua.get("/cards/a2").status() == 404 and antigua.delete("/cards/a2").status() == 404

    theirs = stay("US>MS>US", 2, 5, "a2")
    expect correct(montserrat, theirs).status() == 404
    expect submit(montserrat, [theirs]).int_at("added") == 1
  })
}

test "a batch is refused for a bad card, then for a withdrawn serial, then for one that's taken" {
  (a1, a2) = (stay("US>AG>US", 1, 3, "a1"), stay("US>AG>US", 2, 5, "a2"))
  with_islands(three_islands, [a1, a2], units => {
    antigua = units["AG"]
    expect antigua.delete("/cards/a2").status() == 204
    batch = [stay("US>AG>US", 1, 4, "a1"), a2, stay("US>AG>AG", 1, 3, "a3")]

    bad = submit(antigua, batch)
    expect bad.status() == 400 and bad.text_at("field") == "cards[2].next_port"
    expect_withdrawn(submit(antigua, batch[..2]), 1)
    taken = submit(antigua, batch[..1])
    expect taken.status() == 409 and taken.text_at("code") == "serial_taken"
    expect taken.text_at("field") == "cards[0].serial"

    // A correction that's refused brings nothing back.
    corrected = correct(antigua, stay("US>AG>AG", 2, 5, "a2"))
    expect corrected.status() == 400 and corrected.text_at("field") == "next_port"
    expect_withdrawn(submit(antigua, [a2]), 0)
  })
}

test "a correction brings back a withdrawn card, and not one that was never sent" {
  with_cards([stay("US>AG>US", 1, 3, "a1"), stay("US>AG>US", 2, 5, "a2")], (antigua, _) => {
    corrected = stay("US>AG>US", 2, 6, "a2")
    expect antigua.delete("/cards/a2").status() == 204
    expect correct(antigua, corrected).status() == 204
    expect cards_and_nights() == (2, 12)
    expect submit(antigua, [corrected]).body == `{"added":0,"already_had":1}`
    expect correct(antigua, stay("US>AG>US", 2, 6, "a9")).status() == 404
  })
}

// Each serial that a unit has used has its card, or none if that was withdrawn.
fn expect_batch(unit: TestClient, batch: [Card], edit used: Map<Text, Card?>) {
  reply = submit(unit, batch)
  if batch.find_where(card => used.get(card.serial) is some(none)) is some(at) {
    return expect_withdrawn(reply, at)
  }

  var after = copy used
  for card in batch {
    if after.get_or_insert(card.serial, card) != card {
      expect reply.status() == 409 and reply.text_at("code") == "serial_taken"
      return
    }
  }

  expect reply.int_at("added") == after.size - used.size
  used = after
}

test "after any writes, a unit has the cards that it sent or corrected, and none that it withdrew" (
  seed: u64,
) {
  set_time_limit(2m)
  with_cards([], (antigua, montserrat) => {
    var rng = random.new(seed), used = [Map<Text, Card?>(), Map<Text, Card?>()]
    for _ in 0..30 {
      at = rng.below(2)
      (unit, route) = if at == 0 { (antigua, "US>AG>US") } else { (montserrat, "US>MS>US") }
      edit own = used[at]
      batch = List.filled_by(1 + rng.below(3), _ => {
        stay(route, 1, 2 + rng.below(4) / 3, "{rng.below(3)}")
      })

      serial = batch[0].serial
      match rng.below(4) {
        0 => {
          is_there = own.get(serial) is some(some(_))
          expect unit.delete("/cards/{serial}").status() == (if is_there { 204 } else { 404 })
          if is_there { own[serial] = none }
        }
        1 => {
          expect correct(unit, batch[0]).status() == (if own.has(serial) { 204 } else { 404 })
          if own.has(serial) { own[serial] = batch[0] }
        }
        else => expect_batch(unit, batch, edit own)
      }

      left = own.filter_map((_, card) => card).sorted_by(card => card.serial[..])
      expect unit.get("/cards").json_at("items") == json.encode(left)
    }
  })
}

// Each of the withdrawal's queries takes 2 seconds, so the batch can begin between any two of them.
test "a batch that begins at any step of a withdrawal doesn't bring the card back" {
  with_cards([], (antigua, _) => {
    for step in 0..6 {
      card = on_antigua("{step}")
      _ = submit(antigua, [card])
      scenarios.set_peer("sql", :slow(2s))
      (withdrawal, repeat) = tasks.all(
        () => antigua.delete("/cards/{step}"),
        () => {
          _ = tasks.sleep(1s + 2s * step)
          scenarios.set_peer("sql", :ok)
          submit(antigua, [card])
        },
      )

      expect withdrawal.status() == 204 and saved_cards() == 0
      if repeat.status() != 200 { expect_withdrawn(repeat, 0) }
    }
  })
}

test "a repeat, a correction and a withdrawal at once act as if they took turns" {
  set_time_limit(5m)
  with_server(() => {
    antigua = add_unit("AG")
    (card, corrected) = (stay("US>AG>MS", 1, 5), stay("US>AG>MS", 1, 6))
    _ = submit(antigua, [card])
    replies = simulate(only: [], () => tasks.map_index(3, at => match at {
      0 => submit(antigua, [card])
      1 => correct(antigua, corrected)
      else => antigua.delete("/cards/1")
    }))

    expect replies[1].status() == 204 and replies[2].status() == 204
    if replies[0].status() == 200 {
      expect replies[0].int_at("added") == 0
    } else {
      expect replies[0].status() == 409
      expect replies[0].text_at("code") is "serial_taken" | "serial_withdrawn"
    }

    // The repeat may come anywhere, so what's left depends only on the order of the other two.
    left = items_on<Card>([antigua.get("/cards")])
    expect left.is_empty() or left == [corrected]
    expect submit(antigua, [corrected]).status() == (if left.is_empty() { 409 } else { 200 })
  })
}
