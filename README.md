# Island Hopping Trips

An HTTP service on Postgres that chains anonymous survey cards into whole Caribbean trips, to tell
the number of visitors from the number of arrivals.

A card is one party's stay on one island. Two cards **fit** if each names the other's island as its
next or previous port, they have the same party size and home country, and the second arrives on the
day the first leaves or the day after. They're **linked** only if each is the other's sole fit. Any
other fit is left open, and makes the visitor count a range.

On a busy crossing many parties look alike, so a card may also give **details**: the `birth_year` of
its oldest member, and the flight or sailing that it `arrived_by` and `departed_by`. Two cards that
would fit **disagree** if they give different years, or name their journey differently, and then they
don't fit. A blank rules nothing out. A detail may be a slip of the pen, so the range still allows that
such cards are one party's. NOTES.md has the finer rules.

`UK` as a home country or a port means `GB`, and is saved and shown as `GB`. No island can be registered
as `UK`.

## Running it

Build it with `stet build`, and start it on Postgres 14 or later. It makes its own tables.

    export ADMIN_TOKEN=$(openssl rand -hex 16)
    DATABASE_URL=postgres://user:password@localhost/trips tmp/main &

To try it on a development database, use `kit/bin/with-database tmp/main &` as the second line.
`HOST` and `PORT` default to 127.0.0.1 and 8080, and `HOSTS` lists the names that it answers to.
Stop older copies when you upgrade, since they don't keep withdrawn serials used.

The regional office holds `ADMIN_TOKEN`. It registers the islands, and gives each unit a token:

    call() { curl -s "127.0.0.1:8080$2" -H "Authorization: Bearer $1" ${3:+--json "$3"}; }
    call $ADMIN_TOKEN /islands '{"code": "AG", "name": "Antigua"}'
    call $ADMIN_TOKEN /islands '{"code": "MS", "name": "Montserrat"}'
    AG=$(call $ADMIN_TOKEN /islands/AG/token '{}' | cut -d'"' -f4)
    MS=$(call $ADMIN_TOKEN /islands/MS/token '{}' | cut -d'"' -f4)

Each unit sends its cards, and any of them can read the report:

    call $AG /cards '{"cards": [{"serial": "1", "arrived": "2027-01-01", "departed": "2027-01-03",
      "party_size": 2, "home_country": "US", "previous_port": "US", "next_port": "MS"}]}'
    call $MS /cards '{"cards": [{"serial": "1", "arrived": "2027-01-03", "departed": "2027-01-08",
      "party_size": 2, "home_country": "US", "previous_port": "AG", "next_port": "US"}]}'
    call $MS '/report?from=2027-01-01&to=2027-01-31'

That's four arrivals but two visitors, whose ten nights on Montserrat depend on Antigua:

    {"from": "2027-01-01", "to": "2027-01-31", "cards": 2, "arrivals": 4,
     "visitors": {"low": 2, "high": 2}, "visitor_nights": 14,
     "trips": {"complete": 1, "with_doubtful_link": 0, "with_mismatch": 0, "with_missing_card": 0},
     "islands": [{"island": "AG", "cards": 1, "arrivals": 2, "visitor_nights": 4},
                 {"island": "MS", "cards": 1, "arrivals": 2, "visitor_nights": 10}],
     "circuits": [{"islands": ["AG", "MS"], "trips": 1, "visitors": 2, "visitor_nights": 14}],
     "gateways": [{"island": "AG", "nights_elsewhere": 10, "unresolved_nights_elsewhere": 0,
                   "destinations": [{"island": "MS", "nights": 10, "unresolved_nights": 0}]},
                  {"island": "MS", "nights_elsewhere": 0, "unresolved_nights_elsewhere": 0,
                   "destinations": []}]}

Add `&day_visits=exclude` to count stayover visitors only. A **day visit** is a card with no nights. It's
chained as usual, but isn't counted in `cards` or `arrivals`. `visitors`, `trips` and `circuits` are then
those of the trips that **remain**, which have a card of one night or more that arrived in the period.
These are kept whole, day visits and all. Nights and gateways don't change, and the reply says
`"day_visits": "exclude"`. A trip that's left out adds nobody, but the range's low end allows that it
may be the day visit between two stays of one party.

## Routes

| Route | Who | What it does |
|-|-|-|
| `POST /islands` | Office | Registers an island under a code such as `BB` or `BQ-SA`. Cards name ports by these codes |
| `POST /islands/:code/token` | Office | Makes the unit's token, and ends its last one |
| `GET /islands` | Both | Lists the islands |
| `POST /cards` | Unit | Saves up to 10,000 cards, all or none. `serial` is the unit's own number for a card. The details are optional, and a flight such as `li-521` is saved as `LI521`. A repeat is counted once, and a different card under a used serial gets 409 `serial_taken`. Any card under a withdrawn serial gets 409 `serial_withdrawn` |
| `GET /cards`, `GET /cards/:serial` | Unit | Reads its own cards |
| `PUT /cards/:serial` | Unit | Corrects a card, or brings back one that was withdrawn. The body is the card without its `serial`, and a detail that it leaves out becomes blank |
| `DELETE /cards/:serial` | Unit | Withdraws a card. Its serial stays used on that island, so sending a file again can't undo this |
| `GET /open-cards?from=&to=` | Unit | Lists its own cards to check, of those that arrived in the period. An item has the `card`, and what's `before` and `after` it: `linked`, or else what its trip shows at that end. It's listed if either is `doubtful`, `mismatch` or `missing` |
| `GET /trips?from=&to=` | Office | Lists the whole trips that have an arrival in the period. A trip's `start` and `end` are each `outside`, `doubtful` (some card fits), `mismatch` (none fits, but some card disagrees) or `missing` (the island named has no card that fits or disagrees) |
| `GET /report?from=&to=` | Both | Visitors, circuits and gateways. `circuits=` sets how many are shown, 20 by default. `day_visits=` is `include`, the default, or `exclude` |
| `GET /healthz` | Anyone | Says whether the server is up |

`GET /report`, `/trips`, `/open-cards` and `/cards` refuse a name in the query that they don't take, with
400 and that name as the `field`. The other routes ignore one.

A list takes `limit`, and `after` with the last page's `next`. It ends when there's no `next`, and a
page of trips or open cards may be short or empty before then.

A listing of trips shows the period's cards as they stood at its first page. If a stay that comes within
a day of the period is added, corrected or withdrawn after that, the next page gets 409 `list_changed`,
and the office has to start again. A repeat, a correction that changes nothing and a refused write don't
stop it. The other lists go on through any change.

Trips are worked out from the cards for each request. On four cores, a report on a million cards took
5 to 6 s and about 650 MB. With details it took 7 to 8 s and about 700 MB, and 7 s when they were all on
one crossing. Excluding day visits took about the same memory and some 10% longer, or some 40% longer
when most cards were look-alike day visits. A request may use 2.5 GiB, which is about three million
cards, and gets 507 past that.
Each copy of the server works on four reports, or pages of trips or open cards, at once, and on two for
any one caller. The rest wait their turn, and get 504 if they aren't done in two minutes.

Each page of trips or open cards chains two months of every island's cards or more, whatever its
`limit`. That took 1 to 2 s at a million cards a year, so use `limit=1000` to list a long period. A small
island's page may span a year, and then costs as much as that year's report. A page of trips
also counts the writes to its period, which took 0.1 s if a million cards had been sent one at a time.

## Limits

- **The units are trusted not to find out each other's details by trial.** A unit could send a made-up
  card, and correct it until `GET /open-cards` stops saying `mismatch`. On a quiet crossing, that gives
  away a party's birth year or flight.
- **A link that was made stays made, even if a slip of the pen made it.** The range keeps every link,
  so a false one can put the true number of visitors outside it.
- **Registering an island changes the trips, circuits and gateways of past periods.** A party that came
  from there no longer came from `outside`, and its card there is `missing` until the unit sends it.
- **A missing card on an island of the party's own country goes unmarked.** A couple from BQ who came
  from BQ-SE are taken to live there, so their trip may show as complete.
- **`LI0521` and `NA` are flights that disagree with `LI521`.** So units should spell flights alike, and
  leave unknown ones blank.
- **A date in the future is accepted.** A stay that's typed as 2072 is saved, and is in no report for 2027.

## What's proved

The claims are at the top of the functions in src/, and the longer proofs are in src/proofs/.

**Chaining,** for any list of cards (src/links.stet and src/trips.stet):

- Each card belongs to exactly one trip, and trip nights add up to the nights on the cards.
- Two cards are linked only when each is the other's sole fit. Such cards are always linked, unless
  they're day visits on one date that fit in a circle.
- Cards that disagree are never linked to each other. Only neighbors are compared, so one trip may
  still have two birth years, with a blank card between them.
- Leaving a detail blank never stops two cards from fitting. If one card has no details, the other's
  make no difference.
- An end of a trip is marked as doubtful exactly when some card fits it, and as a mismatch exactly when
  none fits and some card disagrees.
- No stay in a trip begins before the one before it ends.

**A period's trips** (src/period.stet):

- They're the trips that chaining every card would give, though only some of the cards are read. Each
  card that arrived in the period is in exactly one of them.
- A trip doesn't depend on the order of the cards, or on the dates asked about.
- If two of the period's cards fit, any rival for their link has a stay within a day of the period.

**The usual report,** which includes day visits (src/report.stet, src/visitors.stet, src/gateways.stet
and src/circuits.stet):

- Its cards, arrivals and nights are those of the period's cards, in all and for each island.
- The visitor range covers every way of joining the period's trips at their doubtful and mismatched
  ends. Its high end counts each trip as a different party. It's a single number if there are no such
  ends, and its low end is 0 only if the period has no cards.
- Each trip is counted once, under the first of these that applies: doubtful, mismatched, missing a
  card, complete. A complete trip starts and ends `outside`.
- A circuit's figures are those of the complete trips on its route, with all of their nights. Circuits
  are in order of visitors, and one is left out only to make room for those with as many or more.
- Each island is listed once as a gateway, in order of its nights elsewhere. Those are the period's
  nights on other islands, on the trips that came to it from `outside`. Its unresolved nights are those
  of the trips whose first card names it as the previous port, and whose start isn't `outside`. Both
  are split correctly by destination.

**The report with `day_visits=exclude`** (src/report.stet and src/stayovers.stet):

- Its gateways and visitor nights are those of the usual report, in all and for each island.
- Its cards and arrivals are lower by exactly the period's day visits and the people on them, in all and
  for each island.
- Its trips and circuits are as above, for just the trips that remain.
- The visitor range counts the people who stayed a night or more. It covers every way of joining the
  period's trips, even through those that are left out. Its high end counts each trip that remains as a
  different party. It's a single number if none of the period's trips has a doubtful or mismatched end.

**Open cards** (src/open_cards.stet): a card is listed exactly when it starts or ends a trip anywhere
but `outside`, and each of its sides is as its trip shows it.

**Where the proofs stop:**

- **The true number of visitors may be outside either range.** A range keeps every link that was made,
  and never joins trips across a missing card or two nights at sea. So a couple whose middle card was
  never sent shows as exactly 4 visitors. Read the range together with `with_missing_card`.
- That a range's low end is no lower than it has to be is only tested. With `day_visits=exclude`, so is
  that it's above 0 when somebody stayed.
- Telling whether a port is in the party's home country is only tested. It decides whether an end is
  `missing` or `outside`, and so affects complete trips, circuits, gateways and open cards.
- The proofs suppose that the database returns the cards that it's asked for. That's only tested, as is
  the code in src/region.stet that passes the trips on, picks a unit's own cards, cuts lists into pages
  and writes the replies.
- Nothing proves that a request ends within its time and memory.

## What's checked at run time

- The database's key refuses a second card under an island's serial.
- The database refuses a card with a bad length of stay, party size or detail, or with its own island
  as a port. The routes check these first, so as to name the field. It also refuses a card that still
  has `UK` for `GB`.
- Each write checks its token again in its own transaction, and locks it until the commit.
- Each card that's read from the database is checked against its type, and so can't leave before it
  arrives.

## What's only tested

- That the queries return the right cards, and the routes send what was worked out. The server's trips
  and open cards are compared with those of a slow, plain version that sees every card at once, and its
  report with the report on those. That includes rivals and mismatches on a window's first and last days.
- That the range's low end is no lower than it has to be. It's compared with a search of all the ways
  to settle the links, and the range with made-up travelers whose number is known. Both are done with
  and without day visits. There's one exception: in the usual report, day visits on one date that could
  be joined in a circle may add nobody to the low end, which is then too low.
- How `day_visits=` is read and shown, and that the replies without it are as they were before.
- That an unknown option is refused, after the token is checked.
- That the pages of `GET /trips` show each trip once, and those of `GET /open-cards` each of the unit's
  own open cards once, in order.
- That a listing of trips which ends has its first page's cards once, whatever is written between its
  pages, and that only a change near its period stops it. The database's triggers record each change.
- How details are checked, spelled and saved, and that older cards have them blank.
- That `UK` gives the same answers as `GB`, also on cards that were saved with it.
- That the replies for cards with no details are as they were before there were details.
- Which country a port is in, which decides whether an end is `missing` or `outside`.
- That a card counts once, despite repeats, races and crashes.
- That no batch brings back a withdrawn card, even one that races with the withdrawal.
- That a replaced token changes no card, and that a stream of writes can't hold off its replacement.
- That one caller's reads don't crowd out the others, and that a report outlasts a long pause.
- That no unit can read or change another's cards, or learn of one from a refusal. The report and
  its own open cards do tell it something of them (see Limits, and NOTES.md).

test/year_of_cards.py runs a year of made-up travel, one very busy crossing and a year of day trips
through the built server.
