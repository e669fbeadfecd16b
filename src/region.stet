// The routes that look across all of the islands' cards. Trips aren't stored. They're worked out
// for each request, so a late or corrected card can't leave a stale link behind.
import json { Json }
import server/db { Page, Tx }
import server/http { SignedIn, Staff }
import server/owned
import server/verbs { Verbs }
import ./access { Caller }
import ./card { Card, Cohort, max_nights }
import ./compute
import ./period { Period }
import ./report { Report }
import ./trips { End, Trip }

pub fn add_routes(edit router: http.Router<Caller>) {
  router.with(http.Options { time_limit: 2m, cpu: 60s, memory: 2 << 30 }, group => {
    group.query("GET /trips", list_trips)
    group.query("GET /report", show_report)
  })
}

fn read_islands(edit tx: Tx) -> Set<Text> {
  Set.of(tx.all<Text>("select code from {access.islands()}"))
}

// The proofs of `whole_trips` suppose that these two queries return what it asks for, so
// main.tests compares them with the plain version.
fn read_trips(edit tx: Tx, period: Period, islands: Set<Text>) -> List<Trip> {
  cards = access.every_card()
  cohorts = tx.all<Cohort>("""
    select distinct home_country, party_size from {cards}
    where arrived between {period.from} and {period.to}
    """)

  period.whole_trips(cohorts, islands, (cohort, window) => tx.all<Card>("""
    select * from {cards}
    where home_country = {cohort.home_country} and party_size = {cohort.party_size}
      and departed >= date '1970-01-01' + {window.first}::int
      and arrived between date '1970-01-01' + {window.first - max_nights}::int
        and date '1970-01-01' + {window.last}::int
    """))
}

data TripView is Json { start: End, end: End, nights: Int, cards: List<Card> }

// This pages through the period's cards, and shows each trip at its first card in the period. So a
// page may have fewer trips than its limit, or none, without being the last.
fn list_trips(
  _: Staff<Caller>,
  edit tx: Tx,
  period: Period,
  paging: owned.Wanted<1000>,
) -> Page<TripView> {
  rows = access.every_card().where("arrived between {period.from} and {period.to}")
  page = tx.page<Card>(rows, "arrived, island, serial", paging.page())
  (some(first), some(last)) = (page.items.first(), page.items.last())
    else return Page { items: [], next: none }

  islands = read_islands(edit tx)
  found = read_trips(edit tx, Period { from: first.arrived, to: last.arrived }, islands)
  by_opening_card = Map.of(found, trip => {
    (
      trip.cards.first_where(card => period.has(card)) else panic("it has a card in the period"),
      trip,
    )
  })

  items = page.items.filter_map(card => {
    trip = try by_opening_card.get(card)
    TripView { start: trip.start, end: trip.end, nights: trip.nights(), cards: trip.cards }
  })

  Page { items, next: page.next }
}

data Detail is http.Query { circuits: Size = 20 }

fn show_report(_: SignedIn<Caller>, edit tx: Tx, period: Period, detail: Detail) -> Report {
  islands = read_islands(edit tx)
  found = read_trips(edit tx, period, islands)
  compute.aside(() => report.build(found, period, islands, detail.circuits))
}
