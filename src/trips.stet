// Follows the links between cards into whole trips.
part proofs/trips

import json { Json }
import ./card { Card }
import ./links { Link, Links, are_sole_fits, disagree, fits, is_in_circle, is_link }
import ./places

// What's known of the time before a trip's first card, or after its last.
pub type End =
  | outside   // The port is at home, or isn't on an island that takes part.
  | missing   // The port is on an island that takes part, but no card there fits or disagrees.
  | mismatch  // No card fits, but some card disagrees, wherever the port is.
  | doubtful  // Some card fits, but the link was left open.

pub End is Json

// True if some card would fit there without details, any of which may be a slip of the pen.
pub fn End.could_join(self) -> Bool { self is :doubtful | :mismatch }

pub data Trip { cards: List<Card>, start: End, end: End } where not cards.is_empty()

pub fn Trip.first(self) -> read Card { @cards[0] }
pub fn Trip.last(self) -> read Card { @cards[@cards.size - 1] }
pub fn Trip.is_complete(self) -> Bool { @start == :outside and @end == :outside }

pub spec fn nights_on(cards: [Card]) -> Int { cards.sum(card => card.nights()) }

pub spec fn cards_of(trips: [Trip]) -> [Card] { trips.flat_map(trip => trip.cards) }

pub fn Trip.nights(self) -> Int {
  claim result == nights_on(@cards)

  @cards.sum(card => card.nights())
}

spec fn end_for(
  port: Str,
  home_country: Str,
  has_fit: Bool,
  has_disagreement: Bool,
  islands: Set<Text>,
) -> End {
  if has_fit { return :doubtful }
  if has_disagreement { return :mismatch }
  if islands.has(port) and places.country_of(port) != home_country { :missing } else { :outside }
}

// True if the trip's ends say what `cards` show of them.
pub spec fn Trip.has_ends_from(self, cards: [Card], islands: Set<Text>) -> Bool {
  (first, last) = (@first(), @last())
  @start == end_for(
    first.previous_port,
    first.home_country,
    cards.any(other => fits(other, first)),
    cards.any(other => disagree(other, first)),
    islands,
  )
    and @end == end_for(
      last.next_port,
      first.home_country,
      cards.any(other => fits(last, other)),
      cards.any(other => disagree(last, other)),
      islands,
    )
}

// True if the trip's cards are among `cards`, and each is linked to the next.
pub spec fn Trip.is_linked_in(self, cards: [Card]) -> Bool {
  (every card in @cards { cards.has(card) })
    and every step in 1..@cards.size { is_link(cards, @cards[step - 1], @cards[step]) }
}

// True if no link leads on from either end, or the trip is a single day visit out of a circle.
pub spec fn Trip.is_whole_in(self, cards: [Card]) -> Bool {
  (every other in cards {
    not is_link(cards, other, @first()) and not is_link(cards, @last(), other)
  }) or (@cards.size == 1 and is_in_circle(cards, @first()))
}

// What it means to be one of the trips that `cards` make.
pub spec fn Trip.is_trip_of(self, cards: [Card], islands: Set<Text>) -> Bool {
  @is_linked_in(cards) and @is_whole_in(cards) and @has_ends_from(cards, islands)
}

spec fn are_mutual(linked: Links) -> Bool {
  linked.previous.size == linked.next.size and every at in 0..linked.next.size {
    (if linked.next[at] is :sole(later) {
      later < linked.next.size and linked.previous[later] == :sole(at)
    })
      and (if linked.previous[at] is :sole(earlier) {
        earlier < linked.next.size and linked.next[earlier] == :sole(at)
      })
  }
}

spec fn is_path(linked: Links, path: [Size]) -> Bool {
  path.size > 0
    and (every at in path { at < linked.next.size })
    and every step in 1..path.size { linked.next[path[step - 1]] == :sole(path[step]) }
}

// A path runs as far as the links go, unless it's one card and so is the path before it.
spec fn is_finished(linked: Links, found: [List<Size>], path: [Size]) -> Bool {
  if linked.previous[path[0]] is :sole(earlier) {
    path.size == 1
      and linked.previous[earlier] is :sole(_)
      and any other in found { other[0] == earlier }
  } else {
    linked.next[path[path.size - 1]] is not :sole(_)
  }
}

spec fn runs_through(linked: Links, path: [Size]) -> Bool {
  linked.previous[path[0]] is not :sole(_) and linked.next[path[path.size - 1]] is not :sole(_)
}

// Returns each trip's cards, by their positions.
fn paths(linked: Links) -> List<List<Size>> {
  proved require are_mutual(linked)

  claim every path in result { is_path(linked, path) }
  claim every at: Size {
    result.flat_map(path => path).count_of(at) == Int(at < linked.next.size)
  }

  claim every path in result { is_finished(linked, result, path) }

  count = linked.next.size
  var found = List<List<Size>>(), is_placed = List.filled(count, false)
  for start in 0..count {
    invariant is_placed.size == count
    invariant every path in found { is_path(linked, path) }
    invariant every at: Size {
      found.flat_map(path => path).count_of(at) == Int(at < count and is_placed[at])
    }

    invariant every at in 0..count {
      if is_placed[at] {
        if linked.previous[at] is :sole(earlier) { is_placed[earlier] } else { at < start }
      }
    }

    invariant every path in found { runs_through(linked, path) }
    invariant every at in 0..start { is_placed[at] or linked.previous[at] is :sole(_) }
    invariant every at in 0..count {
      if is_placed[at] and linked.next[at] is :sole(later) { is_placed[later] }
    }

    if linked.previous[start] is :sole(_) { continue }
    var path: List<Size> = [start], last: Size = start
    is_placed[start] = true
    while linked.next[last] is :sole(later) {
      invariant is_placed.size == count
        and is_path(linked, path)
        and last == path[path.size - 1]
        and is_placed[last]
      invariant every at: Size {
        found.flat_map(each => each).count_of(at) + path.count_of(at)
          == Int(at < count and is_placed[at])
      }

      invariant every at in 0..count {
        if is_placed[at] {
          if linked.previous[at] is :sole(earlier) {
            is_placed[earlier] and earlier != last
          } else {
            at <= start
          }
        }
      }

      invariant path[0] == start
      invariant every at in 0..=start { is_placed[at] or linked.previous[at] is :sole(_) }
      invariant every at in 0..count {
        if is_placed[at] and at != last and linked.next[at] is :sole(next) { is_placed[next] }
      }

      path.push(later)
      is_placed[later] = true
      last = later
    }

    found.push(path)
  }

  // The rest are day visits on one date that fit in a circle. One of those links has to be false,
  // and nothing says which, so all are left open.
  for alone in 0..count {
    invariant every path in found { is_path(linked, path) }
    invariant every at: Size {
      found.flat_map(path => path).count_of(at) == Int(at < count and (at < alone or is_placed[at]))
    }

    invariant every path in found {
      runs_through(linked, path) or (path.size == 1 and not is_placed[path[0]])
    }

    invariant every at in 0..alone {
      is_placed[at] or any path in found { path[0] == at }
    }

    if not is_placed[alone] { found.push([alone]) }
  }

  found
}

// A resident fills in no card at home, so none is missing there.
fn end_at(port: Str, home_country: Str, link: Link, islands: Set<Text>) -> End {
  if link == :mismatch { return :mismatch }
  if link != :no_fit { return :doubtful }
  if islands.has(port) and places.country_of(port) != home_country { :missing } else { :outside }
}

fn trip_along(path: [Size], cards: [Card], linked: Links, islands: Set<Text>) -> Trip {
  (first, last) = (path[0], path[path.size - 1])
  home = cards[first].home_country
  Trip {
    cards: path.map(at => cards[at]),
    start: end_at(cards[first].previous_port, home, linked.previous[first], islands),
    end: end_at(cards[last].next_port, home, linked.next[last], islands),
  }
}

// `islands` has the codes of the islands that take part. The first three claims are SPEC.md's
// rules, in its words.
pub fn chain(cards: [Card], islands: Set<Text>) -> List<Trip> {
  // Each card belongs to exactly one trip.
  claim is_permutation(result.flat_map(trip => trip.cards), cards)

  // Trip nights add up to the nights on the cards.
  claim result.sum(trip => nights_on(trip.cards)) == nights_on(cards)

  // Two cards are linked only when each is the other's sole fit.
  claim every trip in result {
    every step in 1..trip.cards.size { is_link(cards, trip.cards[step - 1], trip.cards[step]) }
  }

  // This says all that a trip is, so it repeats the last rule on purpose. It adds that sole fits do
  // end up in one trip, unless they're day visits that go in a circle, and how the ends are marked.
  claim every trip in result { trip.is_trip_of(cards, islands) }

  linked = links.link(cards)
  found = paths(linked)
  trips = found.map(path => trip_along(path, cards, linked, islands))

  proof cards_follow_paths(trips, found, cards)
  proof each_position_once(found.flat_map(path => path), cards)
  proof nights_by_trip(trips)
  proof permutation_sum(trips.flat_map(trip => trip.cards), cards, card => card.nights())
  prove every at in 0..trips.size {
    every step in 1..trips[at].cards.size {
      are_sole_fits(cards, found[at][step - 1], found[at][step])
        and trips[at].cards[step - 1] == cards[found[at][step - 1]]
        and trips[at].cards[step] == cards[found[at][step]]
    }
  }

  prove every at in 0..trips.size { trips[at].is_trip_of(cards, islands) } by {
    prove trips[at].has_ends_from(cards, islands)
    path_is_linked(cards, linked, found[at], trips[at])
    path_is_whole(cards, linked, found, found[at], trips[at])
  }

  trips
}

// ## What follows for every trip
//
// These spell out what `is_trip_of` means for a user, without `end_for` or `details_differ`. So a
// slip in one of those is caught here, even if the code has the same slip.

pub proof fn open_ends_are_marked(cards: [Card], islands: Set<Text>, trip: Trip) {
  require trip.is_trip_of(cards, islands)

  // An end is marked as doubtful exactly when some card fits it.
  claim (trip.start == :doubtful) == any other in cards { fits(other, trip.first()) }
  claim (trip.end == :doubtful) == any other in cards { fits(trip.last(), other) }

  // It's marked as a mismatch exactly when no card fits it, and some card disagrees.
  claim (trip.start == :mismatch)
    == (trip.start != :doubtful and any other in cards { disagree(other, trip.first()) })
  claim (trip.end == :mismatch)
    == (trip.end != :doubtful and any other in cards { disagree(trip.last(), other) })
}

pub proof fn neighbors_never_clash(cards: [Card], islands: Set<Text>, trip: Trip) {
  require trip.is_trip_of(cards, islands)

  // Cards that give different birth years, or name their journey differently, are never linked.
  claim every step in 1..trip.cards.size {
    (earlier, later) = (trip.cards[step - 1], trip.cards[step])
    (earlier.birth_year is none
        or later.birth_year is none
        or earlier.birth_year == later.birth_year)
      and (earlier.departed_by is none
        or later.arrived_by is none
        or earlier.departed_by == later.arrived_by)
  }

  // Nobody is in two places on one night.
  claim every step in 1..trip.cards.size {
    trip.cards[step - 1].departed <= trip.cards[step].arrived
  }
}
