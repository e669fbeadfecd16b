// A unit lists the cards that it should check.
import json
import keys
import server/scenarios { anonymous }
import ../samples { born, on_antigua, stay }
import ./calls { january, office, open_cards_of, submit }
import ./setup { add_unit, three_islands, with_cards, with_islands, with_server }

with scenarios, Keys, keys.KeyChecks = setup.fake_keys()

test "a unit's open cards are listed once, by arrival and then serial, however they're paged" {
  with_cards([], (antigua, montserrat) => {
    first = born(1960, stay("US>AG>MS", 1, 3, "z"))
    _ = submit(antigua, [
      stay("MS>AG>US", 31, 40, "a"),
      stay("US>AG>MS", 9, 9, "d"),
      stay("US>AG>US", 9, 9, "c"),
      stay("MS>AG>MS", 9, 20, "b"),
      first,
      stay("US>AG>MS", 0, 15, "early"),
      stay("US>AG>MS", 32, 33, "late"),
    ])
    _ = submit(montserrat, [born(1906, stay("AG>MS>US", 3, 8, "theirs"))])
    for limit in [1, 2, 1000] {
      expect open_cards_of(antigua, january, limit)
        == ["z outside mismatch", "b missing missing", "d outside missing", "a missing outside"]
    }

    expect antigua.get("/open-cards?{january}").json_at("items.0")
      == `{"card":` + json.encode(first) + `,"before":"outside","after":"mismatch"}`
    expect open_cards_of(antigua, "from=2030-01-01&to=2030-01-01").is_empty()
  })
}

test "a part of a registered island is outside the region, so only the next card is open" {
  with_islands(three_islands, [stay("US>AG>KN-N", 1, 3), stay("AG>KN>US", 3, 8)], units => {
    reply = office().get("/report?{january}")
    expect reply.json_at("visitors") == `{"low":4,"high":4}`
    expect reply.int_at("trips.complete") == 1 and reply.int_at("trips.with_missing_card") == 1
    expect open_cards_of(units["AG"]).is_empty()
    expect open_cards_of(units["KN"]) == ["1 missing outside"]
  })
}

test "only a unit has open cards, for a period that makes sense" {
  with_server(() => {
    antigua = add_unit("AG")
    expect office().get("/open-cards?{january}").status() == 403
    expect anonymous().get("/open-cards?{january}").status() == 401
    expect antigua.get("/open-cards").status() == 400
    expect antigua.get("/open-cards?from=2027-02-01&to=2027-01-31").status() == 400
  })
}

test "a unit's cards and open cards are paged on through changes" {
  with_cards([on_antigua("a"), on_antigua("b")], (antigua, _) => {
    list = each("/cards?limit=1", "/open-cards?{january}&limit=1")
    first = antigua.get(list)
    expect submit(antigua, [on_antigua("c")]).status() == 200
    expect antigua.get("{list}&after={first.text_at("next")}").body.contains(`"serial":"b"`)
  })
}
