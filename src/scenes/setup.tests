// Sets up a scene, which runs the real server beside a database, on a simulated network and clock.
import keys { FakeKeys }
import sql
import server/db { Schema }
import server/scenarios { TestClient }
import server/test_db
import ../access { Island }
import ../card { Card }
import ../database
import ../main
import ./calls { add_island, admin_token, items_on, office, replace_token, submit }

// The test database accepts any client, so its password is empty.
pub fn fake_keys() -> FakeKeys {
  FakeKeys.with_keys([("DATABASE_URL", "".bytes), ("ADMIN_TOKEN", admin_token.bytes)])
}

pub fn with_server(scene: fn()) { test_db.run(main.main, database.Migrations.steps, scene) }

// Registers an island, and returns its statistics unit.
pub fn add_unit(code: Str) -> TestClient {
  expect add_island(office(), code).status() == 201
  replace_token(code)
}

// Each island's statistics unit, by the island's code.
pub type Units = Map<Text, TestClient>

// Registers the islands, and runs `scene` once each of their units has sent its own of `cards`.
pub fn with_islands(codes: [Text], cards: [Card], scene: fn(Units)) {
  with_server(() => {
    units = Map.of(codes, code => (code, add_unit(code)))
    for code, own in cards.group_by(card => card.island) {
      expect submit(units[code], own).int_at("added") == own.size
    }

    scene(units)
  })
}

// The same for AG and MS, which are all that most scenes need.
pub fn with_cards(cards: [Card], scene: fn(TestClient, TestClient)) {
  with_islands(["AG", "MS"], cards, units => scene(units["AG"], units["MS"]))
}

pub const three_islands: List<Text> = ["AG", "KN", "MS"]

// An earlier build of the server, and how many of today's migrations it had.
pub table OldBuild   | migrations: Size {
  without_details    | 4
  with_uk_as_written | 5  // It also took blank names.
}

// Starts today's server on the rows that `build` left, and gives each of their islands a token.
pub fn with_database_of(build: OldBuild, inserts: [Sql], scene: fn(Units)) {
  test_db.run(main.main, database.Migrations.steps[..build.migrations], inserts: inserts, () => {
    islands = items_on<Island>([office().get("/islands")])
    scene(Map.of(islands, island => (island.code, replace_token(island.code))))
  })
}
