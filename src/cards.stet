// A statistics unit sends, reads, corrects and withdraws its island's cards.
import error
import format
import json { Json }
import sql { Row }
import time
import server/db { Page, Tx }
import server/http { Later }
import server/owned
import server/verbs { Verbs }
import ./access { Caller, Unit }
import ./card { BirthYear, Card, Day, PartySize, Passage, Serial, max_nights }
import ./options
import ./places { Country, Place }

pub fn add_routes(edit router: http.Router<Caller>) {
  router.with(http.Options { max_body: 8 << 20, cpu: 2s }, group => {
    group.change("POST /cards", submit)
  })

  router.read("GET /cards", list_cards)
  router.read("GET /cards/:serial", show_card)
  router.change("PUT /cards/:serial", correct)
  router.change("DELETE /cards/:serial", withdraw)
}

// What a party wrote on its card. The island is the caller's, so no unit can write for another.
data Answers is Json, Row {
  arrived: Day,
  departed: Day,
  party_size: PartySize,
  home_country: Country,
  previous_port: Place,
  next_port: Place,
  birth_year: BirthYear? = none,
  arrived_by: Text? = none,
  departed_by: Text? = none,
}

// Returns the answers as they're saved, or fails with 400. `prefix` is their path in the request.
fn Answers.checked(self, island: Str, prefix: Str = "") -> Answers {
  nights = time.days_between(@arrived, @departed)
  if nights < 0 { refuse("{prefix}departed", "can't be before the arrival") }
  if nights > max_nights {
    refuse("{prefix}departed", "must be within 366 nights of the arrival")
  }

  (previous_port, next_port) = (places.as_saved(@previous_port), places.as_saved(@next_port))
  if previous_port == island { refuse("{prefix}previous_port", "can't be this island") }
  if next_port == island { refuse("{prefix}next_port", "can't be this island") }
  if @birth_year is some(year) and year > @arrived.year {
    refuse("{prefix}birth_year", "can't be after the year of arrival")
  }

  Answers {
    ..self,
    home_country: places.as_saved(@home_country),
    previous_port,
    next_port,
    arrived_by: passage_in(@arrived_by else "", "{prefix}arrived_by"),
    departed_by: passage_in(@departed_by else "", "{prefix}departed_by"),
  }
}

fn passage_in(written: Str, field: Str) -> Passage? {
  code = written.replace(" ", "").replace("-", "").upper_ascii()
  passage = Passage.of(code)
  if passage is none and not code.is_empty() {
    refuse(field, "must be at most 16 letters or digits, apart from spaces and hyphens")
  }

  passage
}

fn refuse(field: Str, take reason: error.Sentence) {
  fail error.with_field(error.bad_request(reason), field)
}

data NewCard is Json, Row { serial: Serial, answers: format.Flat<Answers> }
type NewCards = List<NewCard> where it.size <= 10_000, "can have at most 10,000 cards"
data Batch is Json { cards: NewCards }
data Receipt is Json { added: Int, already_had: Int }

// Saves all of the batch or none of it. A card that's sent again is counted once.
fn submit(unit: Unit, edit tx: Tx, batch: Batch) -> Receipt {
  var cards = batch.cards
  for at, edit new in cards {
    new.answers.value = new.answers.value.checked(unit.island(), "cards[{at}].")
  }

  own = access.rows_to_change(edit tx, unit)
  serials = cards.map(new => new.serial)
  withdrawn =
    Set.of(tx.all<Text>("select serial from {own.withdrawals} where serial = any({serials})"))
  if serials.find_where(serial => withdrawn.has(serial)) is some(at) {
    conflict =
      error.conflict("was withdrawn, and only PUT brings it back", code: "serial_withdrawn")
    fail error.with_field(conflict, "cards[{at}].serial")
  }

  added = tx.insert_all_new_and_count(own.cards, "island, serial", cards)

  // Reading the cards back would conflict with the batches that are waiting for their turn.
  if added == cards.size { return Receipt { added, already_had: 0 } }

  rows = tx.all<NewCard>("select * from {own.cards} where serial = any({serials})")
  saved = Map.of(rows, row => (row.serial, row.answers.value))
  for at, new in cards {
    if saved[new.serial] != new.answers.value {
      conflict = error.conflict("is already on a different card", code: "serial_taken")
      fail error.with_field(conflict, "cards[{at}].serial")
    }
  }

  Receipt { added, already_had: cards.size - added }
}

fn list_cards(unit: Unit, request: http.Request, paging: Later<owned.Wanted<1000>>) -> Page<Card> {
  db.page<Card>(access.own_cards(unit), "serial", options.read(request, paging).page())
}

fn show_card(unit: Unit, serial: Serial) -> Card {
  error.found(db.one<Card>("select * from {access.own_cards(unit)} where serial = {serial}"))
}

// This is also the only way to bring back a withdrawn card.
fn correct(unit: Unit, edit tx: Tx, serial: Serial, written: Answers) {
  answers = written.checked(unit.island())
  own = access.rows_to_change(edit tx, unit)
  if tx.execute_and_count("delete from {own.withdrawals} where serial = {serial}") > 0 {
    return tx.insert(own.cards, NewCard { serial, answers: format.Flat { value: answers } })
  }

  tx.must_change("""
    update {own.cards}
    set arrived = {answers.arrived}, departed = {answers.departed},
      party_size = {answers.party_size}, home_country = {answers.home_country},
      previous_port = {answers.previous_port}, next_port = {answers.next_port},
      birth_year = {answers.birth_year},
      arrived_by = {answers.arrived_by}, departed_by = {answers.departed_by}
    where serial = {serial}
    """)
}

fn withdraw(unit: Unit, edit tx: Tx, serial: Serial) {
  own = access.rows_to_change(edit tx, unit)
  tx.must_change("delete from {own.cards} where serial = {serial}")

  // It's there already if an older copy of the server took the card back in a batch.
  tx.execute(
    "insert into {own.withdrawals} (serial) values ({serial}) on conflict (island, serial) do nothing"
  )
}
