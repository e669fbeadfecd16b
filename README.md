# Island Hopping Trips

An HTTP service on Postgres that chains anonymous survey cards into whole Caribbean trips, to tell
the number of visitors from the number of arrivals.

A card is one party's stay on one island. Two cards **fit** if each names the other's island as its
next or previous port, they have the same party size and home country, and the second arrives on the
day the first leaves or the day after. They're **linked** only if each is the other's sole fit. Any
other fit is left open, and makes the visitor count a range. NOTES.md has the finer rules.

## Running it

Build it with `stet build`, and start it on Postgres 14 or later. It makes its own tables.

    export ADMIN_TOKEN=$(openssl rand -hex 16)
    DATABASE_URL=postgres://user:password@localhost/trips tmp/main &

To try it on a development database, use `kit/bin/with-database tmp/main &` as the second line.
`HOST` and `PORT` default to 127.0.0.1 and 8080, and `HOSTS` lists the names that it answers to.

The regional office holds `ADMIN_TOKEN`. It registers the islands, and gives each unit a token:

    call() { curl -s "127.0.0.1:8080$2" -H "Authorization: Bearer $1" ${3:+--json "$3"}; }
    call $ADMIN_TOKEN /islands '{"code": "AG", "name": "Antigua"}'
    call $ADMIN_TOKEN /islands '{"code": "MS", "name": "Montserrat"}'
    AG=$(call $ADMIN_TOKEN /islands/AG/token '{}' | cut -d'"' -f4)
    MS=$(call $ADMIN_TOKEN /islands/MS/token '{}' | cut -d'"' -f4)

Each unit sends its cards, and any of them can read the report:

    call $AG /cards '{"cards": [{"serial": "1", "arrived": "2027-01-01", "departed": "2027-01-03",
      "party_size": 2, "home_country": "US", "previous_port": "US", "next_port": "MS"}]}'
    call $MS /cards '{"cards": [{"serial": "1", "arrived": "2027-01-03", "departed": "2027-01-08",
      "party_size": 2, "home_country": "US", "previous_port": "AG", "next_port": "US"}]}'
    call $MS '/report?from=2027-01-01&to=2027-01-31'

That's four arrivals but two visitors, whose ten nights on Montserrat depend on Antigua:

    {"from": "2027-01-01", "to": "2027-01-31", "cards": 2, "arrivals": 4,
     "visitors": {"low": 2, "high": 2}, "visitor_nights": 14,
     "trips": {"complete": 1, "with_doubtful_link": 0, "with_missing_card": 0},
     "islands": [{"island": "AG", "cards": 1, "arrivals": 2, "visitor_nights": 4},
                 {"island": "MS", "cards": 1, "arrivals": 2, "visitor_nights": 10}],
     "circuits": [{"islands": ["AG", "MS"], "trips": 1, "visitors": 2, "visitor_nights": 14}],
     "gateways": [{"island": "AG", "nights_elsewhere": 10, "unresolved_nights_elsewhere": 0,
                   "destinations": [{"island": "MS", "nights": 10, "unresolved_nights": 0}]},
                  {"island": "MS", "nights_elsewhere": 0, "unresolved_nights_elsewhere": 0,
                   "destinations": []}]}

## Routes

| Route | Who | What it does |
|-|-|-|
| `POST /islands` | Office | Registers an island under a code such as `BB` or `BQ-SA`. Cards name ports by these codes |
| `POST /islands/:code/token` | Office | Makes the unit's token, and ends its last one |
| `GET /islands` | Both | Lists the islands |
| `POST /cards` | Unit | Saves up to 10,000 cards, all or none. `serial` is the unit's own number for a card. A repeat is counted once, and a different card under a used serial gets 409 |
| `GET /cards`, `GET /cards/:serial` | Unit | Reads its own cards |
| `PUT /cards/:serial` | Unit | Corrects a card. The body is the card without its `serial` |
| `DELETE /cards/:serial` | Unit | Withdraws a card |
| `GET /trips?from=&to=` | Office | Lists the whole trips that have an arrival in the period. A trip's `start` and `end` are each `outside`, `doubtful` (some card fits) or `missing` (the island named has no card that fits) |
| `GET /report?from=&to=` | Both | Visitors, circuits and gateways. `circuits=` sets how many are shown, 20 by default |
| `GET /healthz` | Anyone | Says whether the server is up |

A list takes `limit`, and `after` with the last page's `next`. It ends when there's no `next`, and a
page of trips may be short or empty before then.

Trips are worked out from the cards for each request. On four cores, a report on a million cards took
5 s and about 500 MB. A request may use 2 GiB, so ask about a few million cards at most at a time.

## What's proved

For any list of cards that's chained (src/links.stet and src/trips.stet):

- Each card belongs to exactly one trip.
- Trip nights add up to the nights on the cards.
- Two cards are linked only when each is the other's sole fit.
- An end of a trip is marked as doubtful exactly when some card fits it.
- No stay in a trip begins before the one before it ends.

Also, the tally behind the gateway figures adds up to the period's visitor nights.

## What's only tested

- That sole fits do end up in one trip, whatever order the cards are in. This is compared with a
  slow, plain version.
- That the cards read for a period include its whole trips and all of their rivals.
- That the visitor range covers every way of settling the doubtful links. This is compared with a
  search of all the ways, and with made-up travelers whose number is known.
- The report's totals and circuits, and which gateway gets each night.
- That a card counts once, despite repeats, races and crashes. The database's key enforces that.
- That no unit can read or change another's cards.

test/year_of_cards.py runs a year of made-up travel through the built server.
