// A statistics unit sends, reads, corrects and withdraws its island's cards.
import error
import format
import json { Json }
import sql { Row }
import time
import server/db { Page, Tx }
import server/http { Later }
import server/owned
import server/verbs { Verbs }
import ./access { Caller, OwnRows, Unit }
import ./card { BirthYear, Card, Day, PartySize, Passage, Serial, max_nights }
import ./options
import ./places { Country, Place }

pub fn add_routes(edit router: http.Router<Caller>) {
  router.with(http.Options { max_body: 8 << 20, cpu: 2s }, group => {
    group.change("POST /cards", submit)
  })

  router.read("GET /cards", list_cards)
  router.read("GET /cards/:serial", show_card)
  router.change("PUT /cards/:serial", correct)
  router.change("DELETE /cards/:serial", withdraw)
}

// What a party wrote on its card. The island is the caller's, so no unit can write for another.
data Answers is Json, Row {
  arrived: Day,
  departed: Day,
  party_size: PartySize,
  home_country: Country,
  previous_port: Place,
  next_port: Place,
  birth_year: BirthYear? = none,
  arrived_by: Text? = none,
  departed_by: Text? = none,
}

// The same answers in the one spelling that's saved and compared.
fn Answers.respelled(self) -> Answers {
  Answers {
    ..self,
    home_country: places.as_saved(@home_country),
    previous_port: places.as_saved(@previous_port),
    next_port: places.as_saved(@next_port),
    arrived_by: respell_passage(@arrived_by else ""),
    departed_by: respell_passage(@departed_by else ""),
  }
}

fn respell_passage(written: Str) -> Text? {
  code = written.replace(" ", "").replace("-", "").upper_ascii()
  if code.is_empty() { none } else { code }
}

// Fails with 400 at the first bad field. The answers have been respelled, and `prefix` is their
// path in the request.
fn Answers.refuse_if_bad(self, island: Str, prefix: Str = "") {
  nights = time.days_between(@arrived, @departed)
  if nights < 0 { refuse("{prefix}departed", "can't be before the arrival") }
  if nights > max_nights {
    refuse("{prefix}departed", "must be within {max_nights} nights of the arrival")
  }

  if @previous_port == island { refuse("{prefix}previous_port", "can't be this island") }
  if @next_port == island { refuse("{prefix}next_port", "can't be this island") }
  if @birth_year is some(year) and year > @arrived.year {
    refuse("{prefix}birth_year", "can't be after the year of arrival")
  }

  if @arrived_by is some(code) { refuse_if_not_passage(code, "{prefix}arrived_by") }
  if @departed_by is some(code) { refuse_if_not_passage(code, "{prefix}departed_by") }
}

fn refuse_if_not_passage(code: Str, field: Str) {
  if Passage.of(code) is none {
    refuse(field, "must be at most 16 letters or digits, apart from spaces and hyphens")
  }
}

fn refuse(field: Str, take reason: error.Sentence) {
  fail error.with_field(error.bad_request(reason), field)
}

data NewCard is Json, Row { serial: Serial, answers: format.Flat<Answers> }

fn NewCard.new(serial: Serial, take answers: Answers) -> NewCard {
  NewCard { serial, answers: format.Flat { value: answers } }
}

type NewCards = List<NewCard> where it.size <= 10_000, "can have at most 10,000 cards"
data Batch is Json { cards: NewCards }
data Receipt is Json { added: Int, already_had: Int }

// Saves all of the batch or none of it. A card that's sent again is counted once.
//
// The order of the refusals is a rule: a bad card anywhere in the batch comes first, then a
// withdrawn serial, and then one that's taken. So each step looks at every card before the next
// begins.
fn submit(unit: Unit, edit tx: Tx, batch: Batch) -> Receipt {
  cards = batch.cards.map(new => NewCard(new.serial, new.answers.value.respelled()))
  for at, new in cards {
    new.answers.value.refuse_if_bad(unit.island(), "cards[{at}].")
  }

  own = access.rows_to_change(edit tx, unit)
  refuse_withdrawn_serials(edit tx, own, cards)
  added = tx.insert_all_new_and_count(own.cards, "island, serial", cards)

  // If all were new, none was taken. Reading them back anyway would conflict with the batches that
  // are waiting for their turn.
  if added < cards.size { refuse_taken_serials(edit tx, own, cards) }
  Receipt { added, already_had: cards.size - added }
}

fn refuse_withdrawn_serials(edit tx: Tx, own: OwnRows, cards: [NewCard]) {
  serials = cards.map(new => new.serial)
  withdrawn =
    Set.of(tx.all<Text>("select serial from {own.withdrawals} where serial = any({serials})"))
  if serials.find_where(serial => withdrawn.has(serial)) is some(at) {
    refuse_serial(at, "was withdrawn, and only PUT brings it back", "serial_withdrawn")
  }
}

// This follows the insert, so it also finds two different cards of the batch under one serial.
fn refuse_taken_serials(edit tx: Tx, own: OwnRows, cards: [NewCard]) {
  serials = cards.map(new => new.serial)
  rows = tx.all<NewCard>("select * from {own.cards} where serial = any({serials})")
  saved = Map.of(rows, row => (row.serial, row.answers.value))
  if cards.find_where(new => saved[new.serial] != new.answers.value) is some(at) {
    refuse_serial(at, "is already on a different card", "serial_taken")
  }
}

fn refuse_serial(at: Int, take reason: error.Sentence, take code: error.Sentence) {
  fail error.with_field(error.conflict(reason, code: code), "cards[{at}].serial")
}

fn list_cards(unit: Unit, request: http.Request, paging: Later<owned.Wanted<1000>>) -> Page<Card> {
  db.page<Card>(access.own_cards(unit), "serial", options.read(request, paging).page())
}

fn show_card(unit: Unit, serial: Serial) -> Card {
  error.found(db.one<Card>("select * from {access.own_cards(unit)} where serial = {serial}"))
}

// This is also the only way to bring back a withdrawn card.
fn correct(unit: Unit, edit tx: Tx, serial: Serial, written: Answers) {
  answers = written.respelled()
  answers.refuse_if_bad(unit.island())

  own = access.rows_to_change(edit tx, unit)
  if tx.execute_and_count("delete from {own.withdrawals} where serial = {serial}") > 0 {
    return tx.insert(own.cards, NewCard(serial, answers))
  }

  tx.must_change("""
    update {own.cards}
    set arrived = {answers.arrived}, departed = {answers.departed},
      party_size = {answers.party_size}, home_country = {answers.home_country},
      previous_port = {answers.previous_port}, next_port = {answers.next_port},
      birth_year = {answers.birth_year},
      arrived_by = {answers.arrived_by}, departed_by = {answers.departed_by}
    where serial = {serial}
    """)
}

fn withdraw(unit: Unit, edit tx: Tx, serial: Serial) {
  own = access.rows_to_change(edit tx, unit)
  tx.must_change("delete from {own.cards} where serial = {serial}")

  // It's there already if an older copy of the server took the card back in a batch.
  tx.execute(
    "insert into {own.withdrawals} (serial) values ({serial}) on conflict (island, serial) do nothing"
  )
}
