# Notes

## Open questions
SPEC.md is a short brief, so these were decided here. Each is the owner's to change.

- **Is a card one stay, or one border crossing?** One stay. It has an arrival and a departure date,
  since the brief speaks of the nights on a card.
- **How far apart may a departure and an arrival be?** The same day or the next, to allow for a night
  at sea. That night is on no card, so it isn't counted.
- **Should a missing card widen the range?** It doesn't. The range covers the doubtful links between
  the cards that were sent. A party whose middle card was never sent counts as two, so the report says
  how many trips have a missing card. Nothing scales a sample up. One couple can thus show as exactly
  4 visitors. If the brief's "unresolved links" include these, the low end would need a rule for how
  long an unseen stay may be.
- **How low may the low end be?** Day visits on one date that fit in a circle add nobody to it, unless
  they're all that their cohort has. So ten such circles and one other couple give a low end of 2,
  though it takes 22 people. The range still has the true number. Counting a party for each circle
  would narrow it, and would take a search for the circles among the doubtful links.
- **What is a gateway?** The island where a trip enters the region. The island that it leaves from,
  and those that it passes through, get no credit.
- **What is a port?** The island or country that it's in, and not one airport or harbor.
- **Is `KN-N` in the region if only `KN` is registered, or the other way round?** No. A card that
  names it ends its trip as `outside`, so the party is counted again on its next island. The
  alternative is to refuse such a port, but it may be a real island that doesn't take part.
- **Who may see whole trips?** Only the regional office, since a trip shows other islands' cards.
  Every unit sees the report, and small counts in it aren't hidden.
- **Does the report keep rule 7?** Only if that means the cards themselves. A report on one quiet day
  shows a lone card's party size and nights, and its circuit shows the party's whole route. A unit can
  also send a batch of made-up cards and see which one links, which gives away the home country and
  next port. Hiding that would take a shortest period or a smallest count, so it's left as it is.
- **Are the units trusted not to flood the service with cards?** Yes, so there's no quota. One that
  sent millions could push the reports on those dates past their time or memory, for everyone. Only
  its own token can withdraw them, one at a time.

## Rules that must always hold
1. Each card belongs to exactly one trip.
2. Trip nights add up to the nights on the cards.
3. Two cards are linked only when each is the other's sole fit.
4. A doubtful link is never guessed. The visitor count is a range that covers every way of settling
   the doubtful links.
5. A card that's sent twice is counted once.
6. The trips depend only on the cards, and not on the order they came in or the dates asked about.
7. No unit can read or change another island's cards.
8. Once a token is replaced, it changes no card. Its holder can't keep that from happening.
9. One caller's reads can't stop the others from writing, or from getting their reports.

## Other rules
- A period includes both of its dates. A card counts in the period of its arrival, with all of its
  nights. So months add up for arrivals and nights, but not for visitors.
- A trip's `nights` are the party's. The report's nights are multiplied by the party's size.
- The range's high end counts each trip as a different party. Its low end joins as many trips as the
  doubtful links allow at once, and is the likelier figure when few cards are missing.
- A stay of no nights is a card like any other. If such cards fit in a circle, their links are all
  left open.
- The region is the registered islands. Any other port is outside it, and so is a port in the party's
  home country, unless a card there fits.
- A circuit is a complete trip of two or more stays, in their order. It shows all of the trip's nights,
  even those outside the period. Circuits with as many visitors are in order of their islands' codes.
- If a trip starts at an open link, it has no certain gateway. Its nights elsewhere are shown as
  unresolved under the island that it came from.
- A trip with both a doubtful link and a missing card is counted with the doubtful ones.
- A card is refused if it leaves before it arrives, is longer than 366 nights, is dated before 1900,
  has a party outside 1 to 10,000, or names its own island as a port.
- A serial is 1 to 64 letters, digits, hyphens or underscores. A withdrawn card's serial is free again.
- A unit's writes take turns. A read that began before its token was replaced may still finish.
- Only a code's form is checked, and not that ISO 3166 lists it. An island can't be renamed or removed.
