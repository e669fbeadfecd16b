// The office lists a period's trips, a page at a time.
import json
import keys
import random
import tasks
import server/scenarios { Reply }
import ../card { Card }
import ../samples { crowd, day, on_antigua, on_montserrat, stay }
import ./calls { ListedTrip, correct, items_on, january, office, pages_of, submit, trips_in }
import ./setup { Units, add_unit, three_islands, with_cards, with_islands, with_server }

with scenarios, Keys, keys.KeyChecks = setup.fake_keys()

test "a late rival opens a link, and a correction or a withdrawal settles it" {
  with_cards([], (antigua, montserrat) => {
    _ = submit(montserrat, [stay("AG>MS>US", 5, 9, "b")])
    expect office().get("/trips?{january}").text_at("items.0.start") == "missing"

    _ = submit(antigua, [stay("US>AG>MS", 1, 5, "a")])
    expect trips_in(january) == ["a-b"]
    expect office().get("/trips?{january}").int_at("items.0.nights") == 8

    _ = submit(montserrat, [stay("AG>MS>US", 6, 9, "c")])
    expect trips_in(january) == ["a", "b", "c"]
    expect office().get("/trips?{january}").text_at("items.0.end") == "doubtful"

    _ = correct(montserrat, stay("AG>MS>US", 7, 9, "b"))
    expect trips_in(january) == ["a-c", "b"]

    _ = antigua.delete("/cards/a")
    expect trips_in(january) == ["c", "b"]
  })
}

test "a trip is listed whole and once, however the period and the pages cut it" {
  with_cards([], (antigua, montserrat) => {
    _ = submit(antigua, [
      stay("US>AG>MS", -356, 10, "a"),
      stay("MS>AG>MS", 12, 200, "c"),
      stay("US>AG>US", 31, 32, "e"),
      stay("US>AG>US", 32, 33, "f"),
    ])
    _ = submit(montserrat, [stay("AG>MS>AG", 10, 12, "b"), stay("AG>MS>US", 201, 202, "d")])
    for limit in [1, 2, 1000] { expect trips_in(january, limit) == ["a-b-c-d", "e"] }

    expect trips_in("from=2027-07-20&to=2027-07-20") == ["a-b-c-d"]
    expect trips_in("from=1900-01-01&to=9999-12-31") == ["a-b-c-d", "e", "f"]
    expect trips_in("from=2030-01-01&to=2030-01-01").is_empty()
  })
}

test "only the office sees trips, for a period that makes sense" {
  with_server(() => {
    expect add_unit("AG").get("/trips?{january}").status() == 403
    expect office().get("/trips").status() == 400
    expect office().get("/trips?from=2027-02-01&to=2027-01-31").status() == 400
  })
}

// ## Writes during a listing

const first_page: Str = "/trips?from=2027-01-01&to=2027-01-31&limit=1"

fn page_after(page: Reply) -> Reply { office().get("{first_page}&after={page.text_at("next")}") }

fn expect_list_changed(page: Reply) {
  expect page.status() == 409 and page.text_at("code") == "list_changed"
  expect page.body.contains("start again")
}

test "a listing is stopped if a late card takes a trip back to a page that was already read" {
  with_islands(three_islands, [stay("US>KN>US", 2, 4, "k"), on_montserrat("m")], units => {
    first = office().get(first_page)
    expect first.text_at("items.0.cards.0.serial") == "k"
    expect submit(units["AG"], [on_antigua("a")]).status() == 200
    expect_list_changed(page_after(first))

    expect trips_in(january, 1) == ["a-m", "k"]
    fresh = office().get("/trips?{january}")
    expect fresh.int_at("items.0.nights") == 7 and fresh.int_at("items.1.nights") == 2
  })
}

test "a listing is stopped if a rival, a withdrawal or a correction splits a trip that it showed" {
  with_cards([on_antigua("a"), on_montserrat("m")], (antigua, montserrat) => {
    first = office().get(first_page)
    expect first.int_at("items.0.cards.size") == 2
    written = match each(0..3) {
      0 => submit(montserrat, [stay("AG>MS>US", 4, 8, "rival")])
      1 => antigua.delete("/cards/a")
      else => correct(antigua, stay("US>AG>US", 1, 3, "a"))
    }

    expect written.status() is 200 | 204
    expect_list_changed(page_after(first))
  })
}

test "a listing goes on through a repeat, a refused write and a stay in another month" {
  kitts = stay("US>KN>US", 2, 4, "k")
  with_islands(three_islands, [kitts, on_montserrat("m")], units => {
    first = office().get(first_page)
    expect submit(units["KN"], [kitts]).int_at("already_had") == 1
    expect submit(units["MS"], [stay("AG>MS>US", 3, 9, "m")]).status() == 409
    expect submit(units["AG"], [stay("US>AG>US", 60, 67)]).int_at("added") == 1

    second = page_after(first)
    expect second.status() == 200
      and second.json_at("items")
        == `[{"start":"missing","end":"outside","nights":5,"cards":`
          + json.encode([on_montserrat("m")])
          + "}]"
  })
}

test "a listing is stopped by a stay within a day of its period, and not by one that's further" {
  with_islands(three_islands, [stay("US>KN>US", 2, 4), on_montserrat("m")], units => {
    for (arrived, departed, is_near) in [
      (-3, -1, false),
      (33, 35, false),
      (-3, 0, true),
      (32, 35, true),
    ] {
      first = office().get(first_page)
      card = stay("US>AG>US", arrived, departed, "{arrived}_{departed}")
      expect submit(units["AG"], [card]).int_at("added") == 1

      second = page_after(first)
      if is_near { expect_list_changed(second) } else { expect second.status() == 200 }
    }
  })
}

test "a listing is stopped by a withdrawal, even if the card is brought back as it was" {
  kitts = stay("US>KN>US", 2, 4, "k")
  with_islands(three_islands, [kitts, on_montserrat("m")], units => {
    first = office().get(first_page)
    expect units["KN"].delete("/cards/k").status() == 204
    expect correct(units["KN"], kitts).status() == 204
    expect_list_changed(page_after(first))
  })
}

// Lists the trips a card at a time, and calls `meanwhile` between pages. Returns the cards that
// were shown and arrived in the period, or none if the listing was stopped.
fn cards_listed(from: Int, to: Int, meanwhile: fn()) -> List<Card>? {
  pages = pages_of(office(), "/trips?from={day(from)}&to={day(to)}&limit=1", meanwhile)
  if pages.first_where(page => page.status() != 200) is some(refusal) {
    expect_list_changed(refusal)
    return none
  }

  arrivals_among(items_on<ListedTrip>(pages).flat_map(trip => trip.cards), from, to)
}

fn arrivals_among(cards: [Card], from: Int, to: Int) -> List<Card> {
  cards.filter(card => day(from) <= card.arrived <= day(to)).sorted_by(card => card.serial[..])
}

// Makes a write of any kind, to one of `saved` or with the answers on `drawn`, and keeps `saved` up
// to date. Returns the stays that it added or took away.
fn write_something(
  edit rng: random.Rng,
  units: Units,
  edit saved: List<Card>,
  drawn: Card,
) -> List<Card> {
  unit = units[drawn.island]
  own = saved.filter(card => card.island == drawn.island)
  if own.is_empty() or rng.below(3) == 0 {
    expect submit(unit, own + [drawn]).int_at("added") == 1
    saved.push(drawn)
    return [drawn]
  }

  card = own[rng.below(own.size)]
  match rng.below(5) {
    0 => expect submit(unit, own).int_at("added") == 0
    1 => expect correct(unit, card).status() == 204
    2 => expect submit(unit, [drawn, Card { ..copy card, party_size: 9 }]).status() == 409
    3 => {
      expect unit.delete("/cards/{card.serial}").status() == 204
      saved.retain(other => other != card)
      return [card]
    }
    else => {
      corrected = Card { ..drawn, serial: card.serial }
      expect correct(unit, corrected).status() == 204
      saved = saved.filter(other => other != card) + [corrected]
      if corrected != card { return [card, corrected] }
    }
  }

  []
}

test "a listing shows its first page's cards once, or is stopped by a change near them" (
  seed: u64,
) {
  set_time_limit(2m)
  sent = crowd(seed, 8)
  with_islands(samples.islands().keys(), sent, units => {
    var rng = random.new(seed), saved = copy sent, serial = saved.size
    for _ in 0..4 {
      from = 1 + rng.below(3)
      to = from + rng.below(4)
      expected = arrivals_among(saved, from, to)
      var may_stop = false
      shown = cards_listed(from, to, () => {
        serial += 1
        near = Card { ..crowd(seed, serial + 1)[serial], serial: "{serial}" }
        drawn = match rng.below(4) {
          0 => Card { ..near, arrived: day(from - 20), departed: day(from - 8) }
          1 => Card { ..near, arrived: day(to + 8), departed: day(to + 20) }
          else => near
        }

        changed = write_something(edit rng, units, edit saved, drawn)
        if changed.any(card => card.departed >= day(from - 7) and card.arrived <= day(to + 7)) {
          may_stop = true
        }
      })

      if shown is some(cards) { expect cards == expected } else { expect may_stop }
    }
  })
}

// Neither rival has a day in the period, but each splits the trip.
test "a rival on the day before or after the period can't make a listing show a card twice" {
  cards = [stay("US>AG>MS", 10, 10, "a"), stay("AG>MS>US", 10, 12, "m")]
  with_cards(cards, (antigua, montserrat) => {
    (unit, rival) = each(
      (antigua, stay("US>AG>MS", -300, 9, "rival")),
      (montserrat, stay("AG>MS>US", 11, 300, "rival")),
    )
    shown = cards_listed(10, 10, () => expect submit(unit, [rival]).status() == 200)
    expect shown is none or shown == cards
  })
}

test "a listing that's read while two units write shows the cards of one moment once" {
  set_time_limit(5m)
  (kitts, arrival) = (stay("US>KN>US", 2, 4, "k"), on_montserrat("m"))
  with_islands(three_islands, [kitts, arrival], units => {
    (antigua, montserrat, late) = (units["AG"], units["MS"], on_antigua("a"))
    (shown, _) = simulate(
      only: [],
      () => tasks.all(
        () => cards_listed(1, 31, () => {}),
        () => tasks.map_index(2, at => {
          reply = if at == 0 { submit(antigua, [late]) } else { submit(montserrat, [arrival]) }
          expect reply.status() == 200
        }),
      ),
    )

    expect shown is none or shown == [kitts, arrival] or shown == [late, kitts, arrival]
  })
}

test "a listing's damaged cursor is refused, and one without its count can't go on" {
  with_cards([on_antigua("a"), on_montserrat("m")], (_, _) => {
    next = office().get(first_page).text_at("next")
    for wrong in ["nonsense", "{next}x", next[..next.size - 3], "2.", "."] {
      expect office().get("{first_page}&after={wrong}").status() == 400
    }

    expect_list_changed(office().get("{first_page}&after={next.cut('.').1 else ""}"))
  })
}

test "a cursor's count has to be written as it was given, and its damage is named first" {
  with_cards([on_antigua("a"), on_montserrat("m")], (_, _) => {
    next = office().get(first_page).text_at("next")
    place = next.strip_prefix("2.") else panic("each unit sent one batch")
    for count in ["", "02", "3", "x"] {
      expect_list_changed(office().get("{first_page}&after={count}.{place}"))
      expect office().get("{first_page}&after={count}.{place}x").status() == 400
    }
  })
}
