// The reads that look across all of the islands' cards. package.stet lets only region.stet use
// them.
import sql
import server/db { Page, Tx }
import server/http { Staff }
import server/row
import ./access { Caller }
import ./card { Card, Cohort, max_nights }
import ./period { Period, Window }
import ./trips { Trip }

// Day numbers count from 1 January 1970. The database works out the date, because a window may run
// past the year 9999, where a Date ends.
fn date_of(day_number: Int) -> sql.Fragment<Window> { "date '1970-01-01' + {day_number}::int" }

pub fn islands(edit tx: Tx) -> Set<Text> {
  Set.of(tx.all<Text>("select code from {access.islands()}"))
}

// The proofs of `whole_trips` suppose that these two queries return what it asks for, so
// scenes/plain_version.tests compares them with the plain version.
pub fn trips_in(edit tx: Tx, period: Period, codes: Set<Text>) -> List<Trip> {
  cards = access.every_card()
  cohorts = tx.all<Cohort>("""
    select distinct home_country, party_size from {cards}
    where arrived between {period.from} and {period.to}
    """)

  // The earliest `arrived` rules out no card. It only limits how far back the index is read.
  period.whole_trips(cohorts, codes, (cohort, window) => tx.all<Card>("""
    select * from {cards}
    where home_country = {cohort.home_country} and party_size = {cohort.party_size}
      and departed >= {date_of(window.first)}
      and arrived between {date_of(window.first - max_nights)} and {date_of(window.last)}
    """))
}

// The trips of every island that have an arrival on the dates of `page`, which is in their order.
pub fn trips_during(edit tx: Tx, page: [Card]) -> List<Trip> {
  (some(first), some(last)) = (page.first(), page.last()) else return []
  codes = islands(edit tx)
  trips_in(edit tx, Period { from: first.arrived, to: last.arrived }, codes)
}

pub fn page_of_arrivals(edit tx: Tx, period: Period, wanted: db.PageRequest) -> Page<Card> {
  rows = access.every_card().where("arrived between {period.from} and {period.to}")
  tx.page<Card>(rows, "arrived, island, serial", wanted)
}

// How many writes have ever added, corrected or withdrawn a stay that overlaps `days`.
pub fn count_changes(edit tx: Tx, office: Staff<Caller>, days: Window) -> Int {
  row.required(tx.one<Int>("""
    select count(*) from {access.card_changes(office)}
    where days && daterange({date_of(days.first)}, {date_of(days.last)}, '[]')
    """))
}
