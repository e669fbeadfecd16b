// These tests run the real server beside an empty database, on a simulated network and clock.
import json
import keys { FakeKeys }
import server/db { Schema }
import server/scenarios { Reply, TestClient, anonymous, as_user }
import server/test_db

with scenarios

const admin_token: Str = "the office's token for tests"

// The test database accepts any client, so its password is empty.
with Keys, KeyChecks =
  FakeKeys.with_keys([("DATABASE_URL", "".bytes), ("ADMIN_TOKEN", admin_token.bytes)])

fn with_server(scene: fn()) { test_db.run(main, database.Migrations.steps, scene) }

fn with_token(name: Str, token: Str) -> TestClient {
  as_user(name).with_header("authorization", "Bearer {token}")
}

fn office() -> TestClient { with_token("office", admin_token) }

fn add_island(client: TestClient, code: Str) -> Reply {
  client.post("/islands", json.object().text("code", code).text("name", "Isle {code}").finish())
}

test "the office registers each island once, under a well-formed code" {
  with_server(() => {
    expect add_island(anonymous(), "BB").status() == 401
    expect add_island(office(), "BB").body == `{"code":"BB","name":"Isle BB"}`
    expect add_island(office(), "BB").status() == 409
    expect add_island(office(), "BGI").status() == 400
  })
}
