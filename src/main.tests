// These tests run the real server beside an empty database, on a simulated network and clock.
import json
import keys { FakeKeys }
import server/db { Schema }
import server/scenarios { Reply, TestClient, anonymous, as_user }
import server/test_db

with scenarios

const admin_token: Str = "the office's token for tests"

// The test database accepts any client, so its password is empty.
with Keys, KeyChecks =
  FakeKeys.with_keys([("DATABASE_URL", "".bytes), ("ADMIN_TOKEN", admin_token.bytes)])

fn with_server(scene: fn()) { test_db.run(main, database.Migrations.steps, scene) }

fn with_token(name: Str, token: Str) -> TestClient {
  as_user(name).with_header("authorization", "Bearer {token}")
}

fn office() -> TestClient { with_token("office", admin_token) }

fn add_island(client: TestClient, code: Str) -> Reply {
  client.post("/islands", json.object().text("code", code).text("name", "Isle {code}").finish())
}

test "the office registers each island once, under a well-formed code" {
  with_server(() => {
    expect add_island(anonymous(), "BB").status() == 401
    expect add_island(office(), "BB").body == `{"code":"BB","name":"Isle BB"}`
    expect add_island(office(), "BB").status() == 409
    expect add_island(office(), "BGI").status() == 400
  })
}

// Registers an island, and returns its statistics unit.
fn add_unit(code: Str) -> TestClient {
  expect add_island(office(), code).status() == 201
  with_token(code, office().post("/islands/{code}/token", "").text_at("token"))
}

test "only the office hands out tokens, and a new token ends the last one" {
  with_server(() => {
    barbados = add_unit("BB")
    expect barbados.get("/islands").text_at("items.0.code") == "BB"
    expect anonymous().get("/islands").status() == 401
    expect add_island(barbados, "LC").status() == 403
    expect barbados.post("/islands/BB/token", "").status() == 403
    expect office().post("/islands/LC/token", "").status() == 404
    expect office().post("/islands/BB/token", "").status() == 201
    expect barbados.get("/islands").status() == 401
  })
}
