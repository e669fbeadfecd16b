// The calls that the scenes make, as the office or as a unit.
import json { Json }
import server/scenarios { Reply, TestClient, as_user }
import server/test_db
import ../card { Card }
import ../trips { End }

// ## The office

pub const admin_token: Str = "the office's token for tests"

fn with_token(name: Str, token: Str) -> TestClient {
  as_user(name).with_header("authorization", "Bearer {token}")
}

pub fn office() -> TestClient { with_token("office", admin_token) }

pub fn add_island(client: TestClient, code: Str) -> Reply {
  client.post("/islands", json.object().text("code", code).text("name", "Isle {code}").finish())
}

// Returns the island's statistics unit, with its new token.
pub fn replace_token(code: Str) -> TestClient {
  with_token(code, office().post("/islands/{code}/token", "").text_at("token"))
}

// ## Writing cards

pub fn answers_on(card: Card) -> json.Writer {
  var answers = json.object()
    .text("arrived", "{card.arrived}")
    .text("departed", "{card.departed}")
    .int("party_size", card.party_size)
    .text("home_country", card.home_country)
    .text("previous_port", card.previous_port)
    .text("next_port", card.next_port)
  if card.birth_year is some(year) { answers = answers.int("birth_year", year) }
  if card.arrived_by is some(code) { answers = answers.text("arrived_by", code) }
  if card.departed_by is some(code) { answers = answers.text("departed_by", code) }
  answers
}

pub fn batch_of(cards: [Card]) -> Text {
  items = cards.map(card => answers_on(card).text("serial", card.serial).finish())
  `{"cards":[` + items.join(",") + "]}"
}

pub fn submit(unit: TestClient, cards: [Card]) -> Reply { unit.post("/cards", batch_of(cards)) }

pub fn correct(unit: TestClient, card: Card) -> Reply {
  unit.put("/cards/{card.serial}", answers_on(card).finish())
}

// ## Reading

pub const january: Str = "from=2027-01-01&to=2027-01-31"

pub const stayovers_in_january: Str = "/report?from=2027-01-01&to=2027-01-31&day_visits=exclude"

pub fn saved_cards() -> Int { test_db.rows("select * from card").size }

pub fn do_nothing() {}

// Reads a list until a page has no `next`, as the last one and a refusal don't. It calls
// `meanwhile` between pages. `path` has a query.
pub fn pages_of(client: TestClient, path: Str, meanwhile: fn() = do_nothing) -> List<Reply> {
  var pages = List<Reply>(), after = ""
  loop {
    page = client.get("{path}&after={after}")
    pages.push(page)
    after = json.parse(page.body).at("next").opt_text() else return pages
    meanwhile()
  }
}

pub fn items_on<T: Json + Owned + Copy>(pages: [Reply]) -> List<T> {
  pages.flat_map(page => json.parse(page.body).at("items").decode<List<T>>())
}

pub data ListedTrip is Json { cards: List<Card>, start: End, end: End }

// Each trip's serials, as in "a-b", from every page.
pub fn trips_in(dates: Str, limit: Int = 1000) -> List<Text> {
  items_on<ListedTrip>(pages_of(office(), "/trips?{dates}&limit={limit}"))
    .map(trip => trip.cards.map(card => card.serial).join("-"))
}

data ListedOpenCard is Json { card: Card, before: Text, after: Text }

// Each open card's serial and sides, as in "a linked missing", from every page.
pub fn open_cards_of(unit: TestClient, dates: Str = january, limit: Int = 1000) -> List<Text> {
  items_on<ListedOpenCard>(pages_of(unit, "/open-cards?{dates}&limit={limit}"))
    .map(item => "{item.card.serial} {item.before} {item.after}")
}

// January's visitors, and AG's certain and unresolved nights elsewhere.
pub fn figures() -> Text {
  reply = office().get("/report?{january}")
  expect reply.text_at("gateways.0.island") == "AG"
  "{reply.int_at("visitors.low")} to {reply.int_at("visitors.high")}, "
    + "{reply.int_at("gateways.0.nights_elsewhere")} nights, "
    + "{reply.int_at("gateways.0.unresolved_nights_elsewhere")} unresolved"
}
