# Reviews

## 2027-01-08, at 95250bd

**No bug found.** All of this was tried on the built server, with Postgres.

- 2,500 small random sets of cards, with day visits, details, lost cards and stays of up to 366 nights.
  Trips, open cards and reports, with and without day visits, agreed with a separate model. The low end
  was never above a search of every way to join the trips, and with `day_visits=exclude` it was exact.
- The years 1900 and 9999, odd numbers and text, repeated fields and serials, odd query values, and
  cursors from other lists. Each route as a stranger, a unit and the office, and a replaced token.
- The same batches sent four times at once to two copies of the server, and 36 callers racing to send,
  correct and withdraw. The server, or its database connection, was killed during a batch. No card was
  lost or doubled, and no batch was saved in part.
- 200 reports at once from one unit, while others read and wrote. Reports on up to three million cards.

### For the owner to decide
These were all seen. None breaks a rule in NOTES.md, but each could hurt a user. Parties are couples from
US in January 2027, unless it says otherwise.

1. **A late repeat brings back a withdrawn card.** Send a batch, withdraw one of its cards, and send the
   batch again. The card is saved and counted again, and the only sign is `"added": 1`. A unit that
   resends a month's file would undo its withdrawals, whereas a corrected card gets 409.
2. **A misspelled option is ignored.** `GET /report` with `day-visits=exclude` gets 200 and counts day
   visitors. The only sign is that the reply has no `day_visits`. A misspelled field in a card gets 400.
3. **A missing card goes unmarked on another island of the party's own country.** Register BQ-SA, BQ-SE
   and SX. A couple from BQ stays on BQ-SA, coming from BQ-SE, and then on SX. With no card from BQ-SE,
   the trip is `complete`, BQ-SA is its certain gateway and no card is open. That's right if they live on
   BQ-SE, but not if they live on Bonaire and were visiting it.
4. **Stayover reports are slower than the ticket's "about as fast" when all parties look alike.** That
   means one home country and party size, on 12 islands. README.md gives 10% to 40% longer. With a mix of
   countries and sizes, it was 2% longer on a million cards and 24% on three million.

   | Look-alike cards | Day visits | Usual report | `day_visits=exclude` |
   |-|-|-|-|
   | 1 million in a year | 10% | 5 s | 12 s |
   | 1.9 million in five years | 30% | 14 s | 49 s |

5. **Fewer such cards fit in a report than README.md's "about three million".** Two million did, and 2.5
   million got 507. Three million mixed cards fit, in 1.7 GB and 48 s.
6. **The open question in NOTES.md still needs an answer.** Two couples who both make the ticket's case 2
   trip show as 4 to 8 stayover visitors, where the ticket's wording gives 8 to 8. The true number is 4,
   so I'd keep it as it is.

The owner has already settled these, and they behave as NOTES.md says:

- One couple shows as exactly 4 visitors if its middle card is missing, if it spends two nights at sea,
  or if one card names `KN-N` where `KN` is registered.
- One couple on a week's stay, and a circle of two day visits, give a low end of 2 where it takes 4 people.
- Cards that give 1960 and 1985 make one complete trip if the card between them gives no year.

## 2027-01-08, second review, at c5dc38f

**One bug found.** This looked where the first review didn't, on the built server, with Postgres.

- Cards that come in or are withdrawn between two pages of a list.
- An upgrade of 97,000 cards from the builds before details and before `day_visits`, with all three
  builds running at once. Reports, trips and cards were the same, as rules 11 and 14 say, and tokens
  still worked.
- The database's connection cut during 60 reports, and an outage. Each got the right answer or 503, and
  the server recovered by itself. Also another time zone, date style and collation, and a pool of four.
- 30 islands and 5,000 mixes of home country and party size, with stale database statistics. Half a
  million such cards took 4 s. 30 units writing at once made 36,000 calls, and all got the right answer.
- Callers who hang up on a report, odd methods and paths, and bodies that are cut short, compressed,
  doubled or 8 MB long. No token was in the log.

### Bugs
Parties are couples from US in January 2027, with AG, KN and MS registered.

1. **If a unit sends a card while the office pages through `GET /trips`, other cards are left out or
   shown twice, with no warning.**

   *Input.* KN has a stay from 2 to 4 January, from US to US. MS has one from 3 to 8 January, from AG to
   US. Get `/trips?from=2027-01-01&to=2027-01-31&limit=1`, which has KN's trip and a `next`. AG then
   sends a stay from 1 to 3 January, from US to MS. Get the next page.

   *The right answer.* MS's card is in one listed trip, by itself or after AG's, or else the office is
   told to start again. The card was there before the first page, and never changed. SPEC.md puts each
   card in exactly one trip, and README.md says that the pages show each trip once, with no exception.

   *What it did.* The page was 200 with no items and no `next`, so MS's card and its five nights were in
   no trip. README.md says that an empty page is normal.

   *Shown twice.* Start with just those AG and MS cards, and get the first page, which has both as one
   trip. MS then sends a stay from 4 to 8 January, from AG to US. The second page has MS's first card
   again, as a trip of its own.

   *At an ordinary size.* With six islands and the default `limit`, one island sent its 1,326 cards for a
   month while that month was being listed. Of the 6,902 cards that were already there, 154 were in no
   trip and one was in two. At a million cards a year, listing one week takes 24 s, so there's time for
   that to happen. The saved cards aren't harmed, and a fresh listing is right.

### For the owner to decide
These were all seen, and none breaks a rule in NOTES.md. The first review's six are still open.

1. **Registering an island changes past reports, and can't be undone.** A couple comes from BB, stays on
   AG, and spends five nights on MS. That's the circuit AG MS, and AG has 10 nights elsewhere. Once BB is
   registered, the same month has no circuit, AG has 0 nights elsewhere, and AG has an open card. It
   stays so unless BB sends cards from before it joined.
2. **`UK` is taken as a country, and doesn't fit `GB`.** A couple whose home is `GB` on AG's card and
   `UK` on MS's shows as exactly 4 visitors. Both cards are open as `missing`. Two units with different
   habits would split every British trip between their islands.
3. **`LI 0521` disagrees with `LI521`, and so do `NA` and `unknown`.** Those words are saved as flights,
   and not as blanks. One couple then shows as 2 to 4 visitors, and its circuit and gateway are lost.
4. **A card may be dated far in the future.** A stay typed as 2072 is saved, and is in no report for
   2027. One from 1 January to 8 December, typed for 8 January, adds 682 visitor nights to January.
   Neither is flagged if the party came from home and went home.
5. **A few cards can make a small request as slow as a large one.** These were on three million cards
   over three years.
   - One couple on a yacht, with 36 stays of 30 nights, took a month's report from 1.7 s to 12 s, and a
     week's pages of trips from 24 s to 62 s.
   - A unit with two cards, nearly three years apart, needed 20 s and 1.6 GB for its open cards.
6. **Many units asking at once get 504.** When 30 units each asked for a year of a million cards, 11 got
   504 after two minutes. The office's report on an empty day waited 101 s. Writes weren't held up.
