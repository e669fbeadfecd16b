# Notes

## Open questions
- **What should become of an island that was already registered as `UK`?** It keeps its code, its token
  and its cards, since an island can't be renamed. But a port of `UK` now means `GB`, so no other island's
  card can link to its cards, and a party that stayed there is counted again. The alternative is to move
  its cards to `GB`, which may be registered too.

## Rules that must always hold
1. Each card belongs to exactly one trip.
2. Trip nights add up to the nights on the cards.
3. Two cards are linked only when each is the other's sole fit.
4. A doubtful link is never guessed. The visitor count is a range that covers every way of joining the
   trips at their open ends, whatever the details say. With `day_visits=exclude`, it covers the people
   who have a trip that remains, in each of those ways.
5. A card that's sent twice is counted once.
6. The trips depend only on the cards, and not on the order they came in or the dates asked about.
7. No unit can read or change another island's cards.
8. Once a token is replaced, it changes no card. Its holder can't keep that from happening.
9. One caller's reads can't stop the others from writing, or from getting their reports.
10. Cards that disagree are never linked to each other, and a blank never rules a card out.
11. Where no card has details, every answer is what it was before there were details, apart from
    `"with_mismatch": 0` and the exceptions below.
12. `day_visits=exclude` changes neither `gateways` nor the visitor nights, in all or for any island.
13. It lowers each island's arrivals by exactly the people on its day visits in the period.
14. Without it, every answer is what it was before there was such an option, with the same exceptions.
15. A finished listing of trips shows each of the period's cards exactly once, as they stood at its
    first page, whatever was written meanwhile.
16. Writing `UK` for `GB` changes no answer about cards.
17. No batch brings back a withdrawn card.

Rules 15 to 17 outrank rules 11 and 14, and so do the refusals of unknown options and blank names.

## Other rules
- A period includes both of its dates. A card counts in the period of its arrival, with all of its
  nights. So months add up for arrivals and nights, but not for visitors.
- A trip's `nights` are the party's. The report's nights are multiplied by the party's size.
- The range's high end counts each trip as a different party. Its low end keeps the links that were
  made, and joins as many trips as it can at their doubtful and mismatched ends, ignoring details. It's
  the likelier figure when few cards are missing.
- A day visit is a card with no nights, and is chained like any other. If day visits fit in a circle,
  their links are all left open.
- The region is the registered islands. Any other port is outside it, and so is a port in the party's
  home country, unless a card there fits or disagrees.
- A circuit is a complete trip of two or more stays, in their order. It shows all of the trip's nights,
  even those outside the period. Circuits with as many visitors are in order of their islands' codes.
- If a trip starts at an open link, it has no certain gateway. Its nights elsewhere are shown as
  unresolved under the island that it came from.
- A trip with two kinds of open end counts once: as doubtful first, then mismatch, then missing.
- A card is refused if it leaves before it arrives, is longer than 366 nights, is dated before 1900,
  has a party outside 1 to 10,000, or names its own island as a port.
- A serial is 1 to 64 letters, digits, hyphens or underscores. A withdrawn card's serial stays used,
  unless it was withdrawn before the service kept those. The card itself is deleted.
- A batch is refused for a bad card first, then for a withdrawn serial, and then for one that's taken.
- A unit's writes take turns. A read that began before its token was replaced may still finish.
- A listing of trips is stopped even by a change that was undone, or that left its trips as they were.
  One that goes on shows the stays outside its period, and the trips' ends, as they are at each page.
- An unknown option is refused even if it has no value, and ahead of a known one that's bad or missing.
- Only the whole code `UK` means `GB`, so `UK-A` isn't `GB-A`, nor a part of `GB`. A card that an island
  registered as `GB` once saved with the port `UK` is kept, and names its own island until it's corrected.
- An island's name is 1 to 100 characters, and isn't trimmed. It can't be only white space, which
  includes zero-width spaces.
- Only a code's form is checked, and not that ISO 3166 lists it. An island can't be renamed or removed.

### Details
- A card's details are `birth_year`, `arrived_by` and `departed_by`. One that's left out or null is
  blank, and is left out of replies. The report shows none.
- A birth year is a whole number from 1800 to the year of arrival.
- A flight or sailing loses its spaces and hyphens, and its letters become capitals. What's left must
  be at most 16 of A to Z and 0 to 9, and is blank if it's nothing. A tab, a dash of another kind or a
  letter with an accent is refused.
- Details are part of the card. A used serial with other details, more or fewer, gets 409, and a
  correction replaces all three.
- Two cards that would otherwise fit disagree if both give a birth year and these differ, or if the
  earlier's `departed_by` and the later's `arrived_by` are both given and differ. A card that agrees
  doesn't beat a blank one. Only the two cards are compared, and not the rest of their trips.
- An end is `mismatch` if no card fits there but some card disagrees, even one that's linked to
  another. That comes before `missing` and `outside`. Circuits and gateways treat it like `missing`.
- A side of a card is `linked`, or else what its trip shows at that end. It's open if it's `doubtful`,
  `mismatch` or `missing`. A unit's open cards are in order of arrival, and then of serial.

### A report with `day_visits=exclude`
- Day visits aren't in `cards` or `arrivals`, in all or for their island. Every island is still listed.
- A trip remains if it has a card of one night or more that arrived in the period. `trips`, `circuits`
  and the range's high end are those of the trips that remain.
- A trip that remains is kept whole. Its circuit shows its day visits, and one may be its gateway.
- The low end is the fewest people who could have made the trips that remain. A trip that's left out
  adds nobody, but may join two that remain, for one party only.
- The reply has `"day_visits": "exclude"`. `include` is the same as no option, and adds no field. Any
  other value gets 400, even an empty one.

### Settled by the owner
- A card is one stay, and not one border crossing.
- An arrival fits a departure on the same day or the day before, to allow for a night at sea. That
  night is on no card, so it isn't counted.
- A card that was never sent doesn't widen the range. A party whose middle card is missing counts as
  two, so the report says how many trips have a missing card. Nothing scales a sample up.
- Circles of day visits may leave the low end loose. Day visits on one date that could be joined in a
  circle add nobody to it, unless they're all that their cohort has.
- A gateway is the island where a trip enters the region. The island that it leaves from, and those
  that it passes through, get no credit.
- A port is an island or a country, and not one airport or harbor.
- `KN-N` isn't in the region if only `KN` is registered, nor the other way round. A card that names it
  ends its trip as `outside`, so the party is counted again on its next island.
- Only the regional office sees whole trips. Every unit sees the report, which may show small counts.
- Rule 7 is about the cards themselves. A report on a quiet day may show a lone party's size, nights
  and route, and made-up cards may draw out its home country and next port.
- The units are trusted not to flood the service, so there's no quota on cards.
- The units are trusted not to find out each other's details by trial. One could, by correcting a
  made-up card until `GET /open-cards` stops saying `mismatch`.
- A link that was made stays made, even if a slip of the pen made it. The range doesn't allow for that.
- The low end with `day_visits=exclude` may join trips through day visits that are left out. Two couples
  who stay on AG, visit MS on the same day and go back to AG show as 4 to 8 visitors, and not as 8.
- Registering an island changes the trips, circuits and gateways of past periods.
- A missing card on an island of the party's own country goes unmarked.
- `LI0521` and `NA` are flights that disagree with `LI521`.
- A date in the future is accepted.
