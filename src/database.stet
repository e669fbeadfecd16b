// The tables.
import server/db

pub type Migrations {}

// At startup the server runs any of these that it hasn't run before. To change a table, add a step
// at the end, and never edit one that has run.
pub Migrations is db.Schema {
  steps = [
    // Another app has another id, so neither starts on the other's database. Only change it if you
    // copy this project to begin a new app.
    db.app_id("de244163caae6ea8"),
    db.step(
      "create_island",
      "create table island (code text primary key, name text not null, token_hash bytea unique)",
    ),
  ]
}
