# Notes

## Open questions
SPEC.md is a short brief, so these were decided here. Each is the owner's to change.

- **Is a card one stay, or one border crossing?** One stay. It has an arrival and a departure date,
  since the brief speaks of the nights on a card.
- **How far apart may a departure and an arrival be?** The same day or the next, to allow for a night
  at sea. That night is on no card, so it isn't counted.
- **Should a missing card widen the range?** It doesn't. The range covers the doubtful links between
  the cards that were sent. A party whose middle card was never sent counts as two, so the report says
  how many cards lead to an island that has no card for them. Nothing scales a sample up.
- **What is a gateway?** The island where a trip enters the region. The island that it leaves from,
  and those that it passes through, get no credit.
- **What is a port?** The island or country that it's in, and not one airport or harbor.
- **Who may see whole trips?** Only the regional office, since a trip shows other islands' cards.
  Every unit sees the report, and small counts in it aren't hidden.

## Rules that must always hold
1. Each card belongs to exactly one trip.
2. Trip nights add up to the nights on the cards.
3. Two cards are linked only when each is the other's sole fit.
4. A doubtful link is never guessed. The visitor count is a range that covers every way of settling
   the doubtful links.
5. A card that's sent twice is counted once.
6. The trips depend only on the cards, and not on the order they came in or the dates asked about.
7. No unit can read or change another island's cards.
