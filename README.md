# Island Hopping Trips

A traveler who visits four Caribbean islands appears in four sets of tourism figures. This service
chains the islands' anonymous survey cards into whole trips, so that the region can tell the number of
visitors from the number of arrivals. It also reports the common circuits, and how many nights elsewhere
depend on each island as a gateway. It's an HTTP service that keeps its data in Postgres.

It has two kinds of user:

- **The office** is the regional office that runs the service. It registers the islands and hands out
  their tokens, and only it can see whole trips.
- **A unit** is one island's statistics unit. It sends and corrects that island's cards. A **card**
  records one party's stay on the island: the dates, the party's size and home country, and the ports
  that it came from and went on to.

The office and every unit can read the report.

## Running it

You need `stet`, Postgres 14 or later, `curl` and `openssl`. Run these commands in one shell, from the
top of this project. The first ones build the server, make up the office's token, and start the server
on a development database. The last waits until it answers `ok`.

    stet build
    export ADMIN_TOKEN=$(openssl rand -hex 16)
    kit/bin/with-database tmp/main > server.log 2>&1 &
    curl -s --retry 30 --retry-delay 1 --retry-connrefused -w '\n' 127.0.0.1:8080/healthz

The office registers Antigua and Montserrat, and gets a token for each of their units:

    call() { curl -s -w '\n' "127.0.0.1:8080$2" -H "Authorization: Bearer $1" ${3:+--json "$3"}; }
    call $ADMIN_TOKEN /islands '{"code": "AG", "name": "Antigua"}'
    call $ADMIN_TOKEN /islands '{"code": "MS", "name": "Montserrat"}'
    AG=$(call $ADMIN_TOKEN /islands/AG/token '{}' | cut -d'"' -f4)
    MS=$(call $ADMIN_TOKEN /islands/MS/token '{}' | cut -d'"' -f4)

A couple from the US spends two nights on Antigua, and then five on Montserrat. Each unit sends its card,
and Montserrat's asks for January's report:

    call $AG /cards '{"cards": [{"serial": "1", "arrived": "2027-01-01", "departed": "2027-01-03",
      "party_size": 2, "home_country": "US", "previous_port": "US", "next_port": "MS"}]}'
    call $MS /cards '{"cards": [{"serial": "1", "arrived": "2027-01-03", "departed": "2027-01-08",
      "party_size": 2, "home_country": "US", "previous_port": "AG", "next_port": "US"}]}'
    call $MS '/report?from=2027-01-01&to=2027-01-31'

That's four arrivals but two visitors, whose ten nights on Montserrat depend on Antigua:

    {"from": "2027-01-01", "to": "2027-01-31", "cards": 2, "arrivals": 4,
     "visitors": {"low": 2, "high": 2}, "visitor_nights": 14,
     "trips": {"complete": 1, "with_doubtful_link": 0, "with_mismatch": 0, "with_missing_card": 0},
     "islands": [{"island": "AG", "cards": 1, "arrivals": 2, "visitor_nights": 4},
                 {"island": "MS", "cards": 1, "arrivals": 2, "visitor_nights": 10}],
     "circuits": [{"islands": ["AG", "MS"], "trips": 1, "visitors": 2, "visitor_nights": 14}],
     "gateways": [{"island": "AG", "nights_elsewhere": 10, "unresolved_nights_elsewhere": 0,
                   "destinations": [{"island": "MS", "nights": 10, "unresolved_nights": 0}]},
                  {"island": "MS", "nights_elsewhere": 0, "unresolved_nights_elsewhere": 0,
                   "destinations": []}]}

Stop the server with `kill $!`. To run it on your own database, set `DATABASE_URL` and start `tmp/main`
by itself. It makes or upgrades its own tables. Several copies can share a database, but stop the older
ones when you upgrade.

| Setting | What it is |
|-|-|
| `ADMIN_TOKEN` | The office's token. The server won't start without one of at least 16 bytes. |
| `DATABASE_URL` | The database, as in `postgres://user:password@localhost/trips`. |
| `HOST`, `PORT` | Where the server listens. They default to 127.0.0.1 and 8080. |
| `HOSTS` | The names that the server answers to. |

## How cards become trips

Two cards **fit** if each names the other's island as its next or previous port, they have the same
party size and home country, and the second arrives on the day the first leaves or the day after. They're
**linked** only if each is the other's sole fit. Any other fit is left open. A **trip** is a run of
linked cards, or a single card that has no links.

On a busy crossing many parties look alike, so a card may also give **details**: the `birth_year` of
its oldest member, and the flight or sailing that it `arrived_by` and `departed_by`. Two cards that
would fit **disagree** if they give different years, or name the journey between them differently, and
then they don't fit. A blank rules nothing out.

Each end of a trip is marked in one of four ways:

| End | What it means |
|-|-|
| `doubtful` | Some card fits there, but the link was left open. |
| `mismatch` | No card fits there, but some card disagrees. |
| `missing` | The port is a registered island, but none of its cards fits or disagrees. |
| `outside` | The port isn't a registered island, or it's in the party's home country. |

Ports and home countries are codes such as `BB` or `US`, and a port may be a part of a country, such as
`BQ-SA`. On a card, `UK` means `GB`, and is saved and shown as `GB`. No island can be registered as `UK`.

## Reading the report

A report is about the cards that arrived in its period, which includes both of its dates. A card counts
there with all of its nights. So months add up for arrivals and nights, but not for visitors.

- `arrivals` counts each person once for each stay, as the islands' own figures do. `visitor_nights`
  counts each person's nights. `islands` gives both for each island.
- `visitors` counts each person once, and is a range. Its high end takes each trip for a different
  party. Its low end joins as many trips as it can at their doubtful and mismatched ends, since a detail
  may be a slip of the pen.
- `trips` counts the trips by their ends. A **complete** trip starts and ends `outside`.
- `circuits` are the routes of the complete trips that have two or more stays, with the most visitors
  first.
- `gateways` gives each island the nights spent on other islands by the trips that entered the region
  there. A trip that doesn't start `outside` has no certain gateway, so its nights are shown as
  unresolved, under the island that it came from.

Add `&day_visits=exclude` to count only the visitors who stayed overnight. A **day visit** is a card with
no nights. It's chained as usual, but it's then left out of `cards` and `arrivals`. `visitors`, `trips`
and `circuits` are those of the **stayover trips**, which have a card of one night or more that arrived in
the period. Such a trip stays whole, so its circuit shows its day visits. Any other trip adds nobody, but
the range's low end allows that it may be the day visit between two stays of one party. Nights and
gateways don't change, and the reply says `"day_visits": "exclude"`.

## Routes

A caller sends its token as `Authorization: Bearer TOKEN`.

| Route | Who | What it does |
|-|-|-|
| `POST /islands` | Office | Registers an island under its `code` and `name`. |
| `POST /islands/:code/token` | Office | Makes the unit's token, and ends its last one. |
| `GET /islands` | Both | Lists the islands. |
| `POST /cards` | Unit | Saves a batch of up to 10,000 cards, all or none. |
| `GET /cards`, `GET /cards/:serial` | Unit | Reads its own cards. |
| `PUT /cards/:serial` | Unit | Corrects a card, or brings back one that was withdrawn. |
| `DELETE /cards/:serial` | Unit | Withdraws a card. |
| `GET /open-cards?from=&to=` | Unit | Lists its own cards to check, of those that arrived in the period. |
| `GET /trips?from=&to=` | Office | Lists the whole trips that have an arrival in the period. |
| `GET /report?from=&to=` | Both | Gives the report. `circuits=` sets how many circuits it shows, which is 20 by default. `day_visits=` is `include`, the default, or `exclude`. |
| `GET /healthz` | Anyone | Says whether the server is up. |

`GET /report`, `/trips`, `/open-cards` and `/cards` refuse a name in the query that they don't take, with
400 and that name as the `field`. The other routes ignore one.

## Sending and checking cards

A card's `serial` is the unit's own number for it. It's safe to send a batch again, because a repeat is
counted once. A different card under a used serial gets 409 `serial_taken`. The details are optional, and
a flight such as `li-521` is saved as `LI521`.

To correct a card, `PUT` all of it but its `serial`. A detail that's left out becomes blank. A withdrawn
card's serial stays used on that island, so sending an old file again can't bring the card back. Such a
batch gets 409 `serial_withdrawn`.

A card is **open** if it starts or ends a trip as `doubtful`, `mismatch` or `missing`. `GET /open-cards`
lists these in order of arrival, and then of serial. Each item has the `card`, and what's `before` and
`after` it, which is `linked` or else the mark on that end of its trip.

## Paging through a list

A list takes `limit`, and `after` with the last page's `next`. It ends when there's no `next`, and a
page of trips or open cards may be short or empty before then.

A listing of trips shows the period's cards as they stood at its first page. If a stay that comes within
a day of the period is added, corrected or withdrawn after that, the next page gets 409 `list_changed`,
and the office has to start again. A repeat, a correction that changes nothing and a refused write don't
stop it. The other lists go on through any change.

## Speed and size

Trips aren't stored, and are worked out from the cards for each request. These times are from four cores.

A report on a million cards takes 5 to 6 s and about 650 MB. With details it takes 7 to 8 s and about
700 MB, even if the cards are all on one crossing. Excluding day visits takes about the same memory and
some 10% longer. But if the parties all have one home country and size, it can take two to four times as
long.

A request may use 2.5 GiB, and gets 507 past that. That's about three million cards with a mix of home
countries and party sizes. With one home country and party size it's fewer: a report on 2.25 million
cards succeeded, and one on 2.5 million got 507.

Each page of trips or open cards chains two months of every island's cards or more, whatever its
`limit`. That takes 1 to 2 s at a million cards a year, so use `limit=1000` to list a long period. A small
island's page may span a year, and then costs as much as that year's report. A page of trips also counts
the writes to its period, which takes 0.1 s if a million cards were sent one at a time.

Each copy of the server works on four reports, or pages of trips or open cards, at once, and on two for
any one caller. The rest wait their turn, and get 504 if they aren't done in two minutes.

## Limits

- **The units are trusted not to find out each other's details by trial.** A unit could send a made-up
  card, and correct it until `GET /open-cards` stops saying `mismatch`. On a quiet crossing, that gives
  away a party's birth year or flight.
- **A link that was made stays made, even if a slip of the pen made it.** The range keeps every link,
  so a false one can put the true number of visitors outside it.
- **Registering an island changes the trips, circuits and gateways of past periods.** A party that came
  from there no longer came from `outside`, and its card there is `missing` until the unit sends it.
- **A missing card on an island of the party's own country goes unmarked.** A couple from BQ who came
  from BQ-SE are taken to live there, so their trip may show as complete.
- **`LI0521` and `NA` are flights that disagree with `LI521`.** So units should spell flights alike, and
  leave unknown ones blank.
- **A date in the future is accepted.** A stay that's typed as 2072 is saved, and is in no report for 2027.

## What's proved

`stet prove` proves these for every input. The claims are at the top of the functions in src/, and the
longer proofs are in src/proofs/.

**Chaining,** for any list of cards (src/links.stet and src/trips.stet):

- Each card belongs to exactly one trip, and trip nights add up to the nights on the cards.
- Two cards are linked only when each is the other's sole fit. Such cards are always linked, unless
  they're day visits on one date that fit in a circle.
- Cards that disagree are never linked to each other. Only neighbors are compared, so one trip may
  still have two birth years, with a blank card between them.
- Leaving a detail blank never stops two cards from fitting. If one card has no details, the other's
  make no difference.
- An end of a trip is marked as doubtful exactly when some card fits it, and as a mismatch exactly when
  none fits and some card disagrees.
- No stay in a trip begins before the one before it ends.

**A period's trips** (src/period.stet):

- They're the trips that chaining every card would give, though only some of the cards are read. Each
  card that arrived in the period is in exactly one of them.
- A trip doesn't depend on the order of the cards, or on the dates asked about.
- If two of the period's cards fit, any rival for their link has a stay within a day of the period.

**The usual report,** which includes day visits (src/report.stet, src/visitors.stet, src/gateways.stet
and src/circuits.stet):

- Its cards, arrivals and nights are those of the period's cards, in all and for each island.
- The visitor range covers every way of joining the period's trips at their doubtful and mismatched
  ends. Its high end counts each trip as a different party. It's a single number if there are no such
  ends, and its low end is 0 only if the period has no cards.
- Each trip is counted once, under the first of these that applies: doubtful, mismatched, missing a
  card, complete. A complete trip starts and ends `outside`.
- A circuit's figures are those of the complete trips on its route, with all of their nights. Circuits
  are in order of visitors, and one is left out only to make room for those with as many or more.
- Each island is listed once as a gateway, in order of its nights elsewhere. Those are the period's
  nights on other islands, on the trips that came to it from `outside`. Its unresolved nights are those
  of the trips whose first card names it as the previous port, and whose start isn't `outside`. Both
  are split correctly by destination.

**The report with `day_visits=exclude`** (src/report.stet, src/scope.stet and src/stayovers.stet):

- Its gateways and visitor nights are those of the usual report, in all and for each island.
- Its cards and arrivals are lower by exactly the period's day visits and the people on them, in all and
  for each island.
- Its trips and circuits are as above, for just the stayover trips.
- The visitor range counts the people who stayed a night or more. It covers every way of joining the
  period's trips, even through those that are left out. Its high end counts each stayover trip as a
  different party. It's a single number if none of the period's trips has a doubtful or mismatched end.

**Open cards** (src/open_cards.stet): a card is listed exactly when it starts or ends a trip anywhere
but `outside`, and each of its sides is as its trip shows it.

**Where the proofs stop:**

- **The true number of visitors may be outside either range.** A range keeps every link that was made,
  and never joins trips across a missing card or two nights at sea. So a couple whose middle card was
  never sent shows as exactly 4 visitors. Read the range together with `with_missing_card`.
- That a range's low end is no lower than it has to be is only tested. With `day_visits=exclude`, so is
  that it's above 0 when somebody stayed.
- Telling whether a port is in the party's home country is only tested. It decides whether an end is
  `missing` or `outside`, and so affects complete trips, circuits, gateways and open cards.
- The proofs suppose that the database returns the cards that it's asked for. That's only tested, as is
  the code in src/region.stet, src/queries.stet and src/cursor.stet that passes the trips on, picks a
  unit's own cards, cuts lists into pages and writes the replies.
- Nothing proves that a request ends within its time and memory.

## What's checked at run time

- The database's key refuses a second card under an island's serial.
- The database refuses a card with a bad length of stay, party size or detail, or with its own island
  as a port. The routes check these first, so as to name the field. It also refuses a card that still
  has `UK` for `GB`.
- Each write checks its token again in its own transaction, and locks it until the commit.
- Each card that's read from the database is checked against its type, and so can't leave before it
  arrives.

## What's only tested

`stet test --scripts` checks these on chosen and random cases. The tests in src/scenes/ run the whole
server, and the others are beside the code that they test.

- The queries return the right cards, and the routes send what was worked out. The server's trips and
  open cards are compared with those of a slow, plain version that sees every card at once, and its
  report with the report on those. That includes rivals and mismatches at any distance from the period,
  up to three months.
- The range's low end is no lower than it has to be. It's compared with a search of all the ways to
  settle the links, and the range with made-up travelers whose number is known. Both are done with and
  without day visits. There's one exception: in the usual report, day visits on one date that could be
  joined in a circle may add nobody to the low end, which is then too low.
- A port is placed in the right country, which decides whether an end is `missing` or `outside`.
- The report's options are read and shown as described. An unknown option is refused, after the token is
  checked.
- The pages of `GET /trips` show each trip once, and those of `GET /open-cards` show each of the unit's
  own open cards once, in order.
- A listing of trips that ends has its first page's cards once, whatever is written between its pages,
  and only a change near its period stops it. The database's triggers record each change.
- Details are checked and saved in one spelling, and a blank one is left out of replies.
- `UK` gives the same answers as `GB`.
- A database from an earlier build is upgraded with its islands and cards.
- A card counts once, despite repeats, races and crashes.
- No batch brings back a withdrawn card, even one that races with the withdrawal.
- A replaced token changes no card, and a stream of writes can't hold off its replacement.
- The server won't start if the office's token is missing or too short.
- One caller's reads don't crowd out the others, and a report outlasts a long pause.
- No unit can read or change another's cards, or learn of one from a refusal. The report and its own
  open cards do tell it something of them (see Limits, and NOTES.md).

test/year_of_cards.py runs a year of made-up travel, one very busy crossing and a year of day trips
through the built server. NOTES.md lists the rules that must always hold, and the finer ones.
