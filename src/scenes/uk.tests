// UK on a card means GB.
import json
import keys
import random
import sql
import server/scenarios { Reply, TestClient }
import ../card { Card }
import ../samples { crowd, stay }
import ./calls {
  add_island, answers_on, batch_of, figures, items_on, january, office, open_cards_of,
  stayovers_in_january, submit, trips_in,
}
import ./setup { Units, with_cards, with_database_of, with_islands, with_server }

with scenarios, Keys, keys.KeyChecks = setup.fake_keys()

// A British couple's two cards, with MS's in the given spelling.
fn british_couple(spelling: Str) -> List<Card> {
  [
    Card { ..stay("GB>AG>MS", 1, 3), home_country: "GB" },
    Card { ..stay("AG>MS>{spelling}", 3, 8), home_country: spelling },
  ]
}

fn expect_one_british_couple(antigua: TestClient, montserrat: TestClient) {
  reply = office().get("/report?{january}")
  expect figures() == "2 to 2, 10 nights, 0 unresolved" and reply.int_at("trips.complete") == 1
  expect reply.json_at("circuits.0.islands") == `["AG","MS"]`
  expect open_cards_of(antigua).is_empty() and open_cards_of(montserrat).is_empty()
  expect montserrat.get("/cards/1").body == json.encode(british_couple("GB")[1])
  for spelling in ["GB", "UK"] {
    expect submit(montserrat, british_couple(spelling)[1..]).body == `{"added":0,"already_had":1}`
  }
}

test "a couple is counted once if one unit writes GB and the next writes UK" {
  with_cards(british_couple("UK"), expect_one_british_couple)
}

test "a couple whose cards were saved with GB and UK is counted once" {
  inserts: [Sql] = [
    "insert into island (code, name) values ('AG', 'Antigua'), ('MS', 'Montserrat')",
    "insert into card values ('AG', '1', '2027-01-01', '2027-01-03', 2, 'GB', 'GB', 'MS')",
    "insert into card values ('MS', '1', '2027-01-03', '2027-01-08', 2, 'UK', 'AG', 'UK')",
  ]
  with_database_of(:with_uk_as_written, inserts, units => {
    expect_one_british_couple(units["AG"], units["MS"])
  })
}

test "UK can't be registered as an island, though GB and codes like it can" {
  with_server(() => {
    refused = add_island(office(), "UK")
    expect refused.status() == 400 and refused.text_at("field") == "code"
    for code in ["GB", "UK-A", "UA"] { expect add_island(office(), code).text_at("code") == code }
  })
}

// Sends `cards`, and then each again and as a correction. `spell` is given each body to rewrite.
// Returns every reply, and then all that can be read of the cards.
fn answers_about(cards: [Card], units: Units, spell: fn(Str) -> Text) -> List<Text> {
  var replies = List<Reply>()
  for card in cards + cards {
    replies.push(units[card.island].post("/cards", spell(batch_of([card]))))
  }

  for card in cards[..cards.size / 2] {
    replies.push(units[card.island].put("/cards/{card.serial}", spell(answers_on(card).finish())))
  }

  for _, unit in units {
    for path in ["/cards", "/open-cards?{january}", "/report?{january}", stayovers_in_january] {
      replies.push(unit.get(path))
    }
  }

  replies.push(office().get("/trips?{january}"))
  replies.map(reply => "{reply.status()} {reply.body}")
}

test "writing UK for any of the GBs in any write changes no answer" (seed: u64) {
  set_time_limit(2m)

  // GB is an island here too, so that some cards link there, and some name it as their own port.
  in_gb = crowd(seed, 8).map(card => {
    json.decode<Card>(json.encode(card).replace("US", "GB").replace("KN", "GB"))
  })

  var rng = random.new(seed), answers = List<List<Text>>()
  for spellings in [["GB", "GB"], ["GB", "UK"]] {
    with_islands(["AG", "GB", "MS"], [], units => {
      answers.push(answers_about(in_gb, units, body => {
        parts = body.split_text("GB").list()
        parts[0] + parts[1..].map(part => "{spellings[rng.below(2)]}{part}").join("")
      }))
    })
  }

  expect answers[1] == answers[0]
}

test "each UK on a saved card reads as GB, on any island, and no other code changes" {
  inserts: [Sql] = [
    "insert into island (code, name) values ('AG', 'Antigua'), ('GB', 'Britain'), ('UK', 'Kingdom')",
    """
      insert into card
      select code, concat_ws('_', home, previous, next), '2027-01-01', '2027-01-01', 2,
        home, previous, next
      from island, unnest('\{GB,UK,US}'::text[]) home,
        unnest('\{GB,UK,UK-A}'::text[]) previous, unnest('\{GB,UK,UK-A}'::text[]) next
      where code not in (previous, next)
      """,
  ]
  with_database_of(:with_uk_as_written, inserts, units => {
    for (code, count) in [("AG", 27), ("GB", 12), ("UK", 12)] {
      cards = items_on<Card>([units[code].get("/cards")])
      expect cards.size == count
      for card in cards {
        expect card.island == code
          and "{card.home_country}_{card.previous_port}_{card.next_port}_"
            == "{card.serial}_".replace("UK_", "GB_")
      }
    }

    expect trips_in(january).sum(trip => trip.count("_")) == 2 * 51
  })
}
