// The routes that look across all of the islands' cards. Trips aren't stored. They're worked out
// for each request, so a late or corrected card can't leave a stale link behind.
import error
import json { Json }
import server/db { Page, Tx }
import server/http { Later, SignedIn, Staff }
import server/owned
import server/verbs { Verbs }
import ./access { Caller, Unit }
import ./card { Card }
import ./compute
import ./cursor
import ./open_cards { OpenCard }
import ./options
import ./period { Period }
import ./queries
import ./report { Report }
import ./scope { DayVisits, Scope }
import ./trips { End }
import ./turns { read_in_turn }

pub fn add_routes(edit router: http.Router<Caller>) {
  router.with(http.Options { time_limit: 2m, cpu: 60s, memory: 2560 << 20 }, group => {
    group.read("GET /trips", list_trips)
    group.read("GET /open-cards", list_open_cards)
    group.read("GET /report", show_report)
  })
}

data TripView is Json { start: End, end: End, nights: Int, cards: List<Card> }

fn list_trips(
  office: Staff<Caller>,
  request: http.Request,
  dates: Later<Period>,
  paging: Later<owned.Wanted<1000>>,
) -> Page<TripView> {
  (period, wanted) = options.read_both(request, dates, paging)
  read_in_turn(tx => {
    changes = queries.count_changes(edit tx, office, period.days_of_rivals())
    page = page_of_unchanged_cards(edit tx, period, wanted.page(), changes)
    trips_opened_by(edit tx, page, period)
  })
}

// A page of the period's cards. `changes` counts the writes that could have moved one of them to
// another trip, and this fails with 409 if there have been more since the first page.
fn page_of_unchanged_cards(
  edit tx: Tx,
  period: Period,
  wanted: db.PageRequest,
  changes: Int,
) -> Page<Card> {
  sent = wanted.after.map(written => cursor.read(written))
  page = queries.page_of_arrivals(edit tx, period, db.PageRequest {
    after: sent?.place,
    limit: wanted.limit,
  })

  // Reading the page is what checks the place. It comes first so that a damaged cursor gets 400,
  // and isn't taken for a change to the cards.
  if sent is some(earlier) and not earlier.is_current(changes) {
    fail error.conflict(
      "cards have changed since the first page, so start again from there",
      code: "list_changed",
    )
  }

  Page { items: page.items, next: page.next.map(place => cursor.write(changes, place)) }
}

// Each trip is shown at its first card in the period. So a page may have fewer trips than its
// limit, or none, without being the last.
fn trips_opened_by(edit tx: Tx, page: Page<Card>, period: Period) -> Page<TripView> {
  found = queries.trips_during(edit tx, page.items)
  by_opening_card = Map.of(found, trip => {
    (
      trip.cards.first_where(card => period.has(card)) else panic("it has a card in the period"),
      trip,
    )
  })

  items = page.items.filter_map(card => {
    trip = try by_opening_card.get(card)
    TripView { start: trip.start, end: trip.end, nights: trip.nights(), cards: trip.cards }
  })

  Page { items, next: page.next }
}

// This pages through all of the unit's cards in the period, so a page may be short here too.
fn list_open_cards(
  unit: Unit,
  request: http.Request,
  dates: Later<Period>,
  paging: Later<owned.Wanted<1000>>,
) -> Page<OpenCard> {
  (period, wanted) = options.read_both(request, dates, paging)
  read_in_turn(tx => {
    rows = access.own_cards(unit).where("arrived between {period.from} and {period.to}")
    page = tx.page<Card>(rows, "arrived, serial", wanted.page())
    found = queries.trips_during(edit tx, page.items)
    Page { items: compute.aside(() => open_cards.among(page.items, found)), next: page.next }
  })
}

data ReportOptions is http.Query { circuits: Size = 20, day_visits: DayVisits = :include }

fn show_report(
  _: SignedIn<Caller>,
  request: http.Request,
  dates: Later<Period>,
  choices: Later<ReportOptions>,
) -> Report {
  (period, chosen) = options.read_both(request, dates, choices)
  scope = Scope { period, day_visits: chosen.day_visits }
  read_in_turn(tx => {
    islands = queries.islands(edit tx)
    found = queries.trips_in(edit tx, period, islands)
    compute.aside(() => report.build(found, scope, islands, chosen.circuits))
  })
}
