// Sets up a scene, which runs the real server beside a database, on a simulated network and clock.
import keys { FakeKeys }
import server/db { Schema }
import server/scenarios { Reply, TestClient, as_user }
import server/test_db
import ../card { Card }
import ../database
import ../main
import ../samples
import ./calls { add_island, admin_token, office, replace_token, submit }

// The test database accepts any client, so its password is empty.
pub fn fake_keys() -> FakeKeys {
  FakeKeys.with_keys([("DATABASE_URL", "".bytes), ("ADMIN_TOKEN", admin_token.bytes)])
}

pub fn with_server(scene: fn()) { test_db.run(main.main, database.Migrations.steps, scene) }

// Registers an island, and returns its statistics unit.
pub fn add_unit(code: Str) -> TestClient {
  expect add_island(office(), code).status() == 201
  replace_token(code)
}

// Registers AG and MS, and runs `scene` with their units once each has sent its own of `cards`.
pub fn with_cards(cards: [Card], scene: fn(TestClient, TestClient)) {
  with_server(() => {
    (antigua, montserrat) = (add_unit("AG"), add_unit("MS"))
    expect submit(antigua, cards.filter(card => card.island == "AG")).status() == 200
    expect submit(montserrat, cards.filter(card => card.island == "MS")).status() == 200
    scene(antigua, montserrat)
  })
}

// Registers AG, KN and MS, and runs `scene` with MS's unit once each has sent its own of `cards`.
pub fn with_three_islands(cards: [Card], scene: fn(TestClient)) {
  with_server(() => {
    for code in ["AG", "KN", "MS"] {
      expect submit(add_unit(code), cards.filter(card => card.island == code)).status() == 200
    }

    scene(replace_token("MS"))
  })
}

// Registers the samples' islands, and has each unit send its own of `cards`.
pub fn send_all(cards: [Card]) {
  for code in samples.islands() {
    own = cards.filter(card => card.island == code)
    expect submit(add_unit(code), own).int_at("added") == own.size
  }
}
