// The `next` of a page of trips, which the office sends back as `after`.

// It's written as "changes.place". `changes` is how many writes had touched the period when the
// listing began, and `place` is the library's own cursor for the period's cards.
pub type Cursor { changes: Text, pub readonly place: Text }

pub fn write(changes: Int, place: Str) -> Text { "{changes}.{place}" }

// Any text can be read. The library refuses a bad place, and a bad or missing count is never
// current.
pub fn read(written: Str) -> Cursor {
  (changes, some(place)) = written.cut('.') else return Cursor { changes: "", place: written }
  Cursor { changes, place }
}

pub fn Cursor.is_current(self, changes: Int) -> Bool { @changes == "{changes}" }

test "a cursor keeps its place, and is current only at its own count" (
  changes: Int,
  later: Int,
  place: Text,
) {
  cursor = read(write(changes, place))
  expect cursor.place == place and cursor.is_current(changes)
  expect cursor.is_current(later) == (later == changes)
}
