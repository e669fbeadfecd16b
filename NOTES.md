# Notes

## Open questions
There are none.

## Rules that must always hold
1. Each card belongs to exactly one trip.
2. Trip nights add up to the nights on the cards.
3. Two cards are linked only when each is the other's sole fit.
4. Cards that disagree are never linked to each other, and a blank never rules a card out.
5. A doubtful link is never guessed. The visitor count is a range that covers every way of joining the
   trips at their open ends, whatever the details say. With `day_visits=exclude`, it covers the people
   who arrived somewhere in the period for a night or more, in each of those ways.
6. The trips depend only on the cards, and not on the order they came in or the dates asked about.
7. `day_visits=exclude` lowers each island's arrivals by exactly the people on its day visits in the
   period. It changes neither `gateways` nor the visitor nights, in all or for any island.
8. A finished listing of trips shows each of the period's cards exactly once, as they stood at its
   first page, whatever was written meanwhile.
9. A card that's sent twice is counted once, and no batch brings back a withdrawn card.
10. Writing `UK` for `GB` changes no answer about cards.
11. No unit can read or change another island's cards. This is about the cards themselves. A report on
    a quiet day may show a lone party's size, nights and route, and made-up cards may draw out its home
    country, next port and details.
12. Once a token is replaced, it changes no card. Its holder can't keep that from happening.
13. One caller's reads can't stop the others from writing, or from getting their reports.

## Other rules
These are the ones that neither SPEC.md nor README.md gives.

### Islands and ports
- A port is an island or a country, and not one airport or harbor. Only a code's form is checked, and
  not that ISO 3166 lists it.
- `KN-N` isn't in the region if only `KN` is registered, nor the other way round. A card that names it
  ends its trip as `outside`, so the party is counted again on its next island.
- An island can't be renamed or removed. Its name is 1 to 100 characters, and isn't trimmed. It can't be
  only white space, which includes zero-width spaces.
- Only the whole code `UK` means `GB`, so `UK-A` isn't `GB-A`, nor a part of `GB`.
- An island that's already registered as `UK` keeps its code, token and cards, and no other island's
  card links to it.
- A card that an island registered as `GB` once saved with the port `UK` is kept, and names its own
  island until it's corrected.

### Cards
- A card is refused if it leaves before it arrives, is longer than 366 nights, is dated before 1900,
  has a party outside 1 to 10,000, or names its own island as a port.
- A serial is 1 to 64 letters, digits, hyphens or underscores.
- A batch is refused for a bad card first, then for a withdrawn serial, and then for one that's taken.
- A withdrawn card is deleted. If that was before the service kept withdrawn serials, its serial is free.
- A unit's writes take turns. A read that began before its token was replaced may still finish.
- The units are trusted not to flood the service, so there's no quota on cards.

### Details
- A detail that's left out or null is blank, and is left out of replies. The report shows no details.
- A birth year is a whole number from 1800 to the year of arrival.
- A flight or sailing loses its spaces and hyphens, and its letters become capitals. What's left must
  be at most 16 of A to Z and 0 to 9, and is blank if it's nothing. A tab, a dash of another kind or a
  letter with an accent is refused.
- Details are part of the card, so a used serial with other details, more or fewer, gets 409.
- A card that agrees doesn't beat a blank one.

### Trips
- A listed trip's `nights` aren't multiplied by the party's size. A night at sea is on no card, so it
  isn't counted anywhere.
- An end is `doubtful` or a `mismatch` even if its port is in the party's home country. It's a `mismatch`
  even if the card that disagrees is linked to another.
- If day visits on one date fit in a circle, their links are all left open. In the usual report, those
  that could be joined in a circle add nobody to the low end, unless they're all that the period has
  for their home country and party size.
- A listing of trips is stopped even by a change that was undone, or that left its trips as they were.
  One that goes on shows the stays outside its period, and the trips' ends, as they are at each page.

### The report
- Every island is listed, even with no cards. Small counts are shown, and nothing scales a sample up.
- The range's low end is the likelier figure when few cards are missing. With `day_visits=exclude`, a
  trip that's left out may join two stayover trips for one party only. So two couples who stay on AG,
  visit MS on the same day and go back to AG show as 4 to 8 visitors, and not as 8.
- A circuit shows its trips' nights even if they're outside the period. Circuits with as many visitors
  are in order of their islands' codes.
- The island that a trip leaves the region from, and those that it passes through, get no credit as its
  gateway.
