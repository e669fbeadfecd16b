# Reviews

## 2027-01-08, at 95250bd

**No bug found.** All of this was tried on the built server, with Postgres.

- 2,500 small random sets of cards, with day visits, details, lost cards and stays of up to 366 nights.
  Trips, open cards and reports, with and without day visits, agreed with a separate model. The low end
  was never above a search of every way to join the trips, and with `day_visits=exclude` it was exact.
- The years 1900 and 9999, odd numbers and text, repeated fields and serials, odd query values, and
  cursors from other lists. Each route as a stranger, a unit and the office, and a replaced token.
- The same batches sent four times at once to two copies of the server, and 36 callers racing to send,
  correct and withdraw. The server, or its database connection, was killed during a batch. No card was
  lost or doubled, and no batch was saved in part.
- 200 reports at once from one unit, while others read and wrote. Reports on up to three million cards.

### For the owner to decide
These were all seen. None breaks a rule in NOTES.md, but each could hurt a user. Parties are couples from
US in January 2027, unless it says otherwise.

1. **A late repeat brings back a withdrawn card.** Send a batch, withdraw one of its cards, and send the
   batch again. The card is saved and counted again, and the only sign is `"added": 1`. A unit that
   resends a month's file would undo its withdrawals, whereas a corrected card gets 409.
2. **A misspelled option is ignored.** `GET /report` with `day-visits=exclude` gets 200 and counts day
   visitors. The only sign is that the reply has no `day_visits`. A misspelled field in a card gets 400.
3. **A missing card goes unmarked on another island of the party's own country.** Register BQ-SA, BQ-SE
   and SX. A couple from BQ stays on BQ-SA, coming from BQ-SE, and then on SX. With no card from BQ-SE,
   the trip is `complete`, BQ-SA is its certain gateway and no card is open. That's right if they live on
   BQ-SE, but not if they live on Bonaire and were visiting it.
4. **Stayover reports are slower than the ticket's "about as fast" when all parties look alike.** That
   means one home country and party size, on 12 islands. README.md gives 10% to 40% longer. With a mix of
   countries and sizes, it was 2% longer on a million cards and 24% on three million.

   | Look-alike cards | Day visits | Usual report | `day_visits=exclude` |
   |-|-|-|-|
   | 1 million in a year | 10% | 5 s | 12 s |
   | 1.9 million in five years | 30% | 14 s | 49 s |

5. **Fewer such cards fit in a report than README.md's "about three million".** Two million did, and 2.5
   million got 507. Three million mixed cards fit, in 1.7 GB and 48 s.
6. **The open question in NOTES.md still needs an answer.** Two couples who both make the ticket's case 2
   trip show as 4 to 8 stayover visitors, where the ticket's wording gives 8 to 8. The true number is 4,
   so I'd keep it as it is.

The owner has already settled these, and they behave as NOTES.md says:

- One couple shows as exactly 4 visitors if its middle card is missing, if it spends two nights at sea,
  or if one card names `KN-N` where `KN` is registered.
- One couple on a week's stay, and a circle of two day visits, give a low end of 2 where it takes 4 people.
- Cards that give 1960 and 1985 make one complete trip if the card between them gives no year.
