// Which cards fit together, and which of those fits are certain enough to link.
part proofs/links

import ./card { Card, Cohort }

// The rule, as a unit would check it by hand. The party may have spent one night at sea.
pub spec fn fits_without_details(earlier: Card, later: Card) -> Bool {
  earlier.next_port == later.island
    and later.previous_port == earlier.island
    and earlier.party_size == later.party_size
    and earlier.home_country == later.home_country
    and 0 <= later.arrived.day_number() - earlier.departed.day_number() <= 1
}

spec fn details_differ(earlier: Card, later: Card) -> Bool {
  (earlier.birth_year is some(year) and later.birth_year is some(other_year) and year != other_year)
    or (earlier.departed_by is some(left) and later.arrived_by is some(came) and left != came)
}

pub spec fn disagree(earlier: Card, later: Card) -> Bool {
  fits_without_details(earlier, later) and details_differ(earlier, later)
}

pub spec fn fits(earlier: Card, later: Card) -> Bool {
  fits_without_details(earlier, later) and not details_differ(earlier, later)
}

// True if the cards at these two positions are each the other's sole fit.
pub spec fn are_sole_fits(cards: [Card], earlier: Int, later: Int) -> Bool {
  0 <= earlier < cards.size
    and 0 <= later < cards.size
    and fits(cards[earlier], cards[later])
    and every other in 0..cards.size {
      (other == later or not fits(cards[earlier], cards[other]))
        and (other == earlier or not fits(cards[other], cards[later]))
    }
}

// The same, of two cards wherever they are in the list. `link` works with positions, but a trip has
// only its cards. `link_by_position` proves that the two agree.
pub spec fn is_link(cards: [Card], earlier: Card, later: Card) -> Bool {
  cards.has(earlier)
    and cards.has(later)
    and fits(earlier, later)
    and cards.count(other => fits(earlier, other)) == 1
    and cards.count(other => fits(other, later)) == 1
}

// Cards that each follow another of them by a link, so that none can be the first.
pub spec data Circle { members: List<Card> }

pub spec fn Circle.is_closed(self, cards: [Card]) -> Bool {
  every member in @members {
    any earlier in @members { is_link(cards, earlier, member) }
  }
}

pub spec fn Circle.is_around(self, cards: [Card], card: Card) -> Bool {
  @members.has(card) and @is_closed(cards) and every member in @members {
    member.arrived.day_number() == card.arrived.day_number()
      and member.departed.day_number() == card.arrived.day_number()
  }
}

// True if `card` is one of some day visits on one date whose links go in a circle.
pub spec fn is_in_circle(cards: [Card], card: Card) -> Bool {
  any circle: Circle { circle.is_around(cards, card) }
}

// All that the cards on both sides of a journey have to agree on, apart from the day.
pub data Leg { from: Text, to: Text, cohort: Cohort }

// One side of a journey between two ports.
pub data Crossing { leg: Leg, day: Int }

pub fn departure(card: Card) -> Crossing {
  Crossing {
    leg: Leg { from: card.island, to: card.next_port, cohort: card.cohort() },
    day: card.departed.day_number(),
  }
}

pub fn arrival(card: Card) -> Crossing {
  Crossing {
    leg: Leg { from: card.previous_port, to: card.island, cohort: card.cohort() },
    day: card.arrived.day_number(),
  }
}

// What one end of a card says of its journey and its party.
data Side { crossing: Crossing, birth_year: Int?, passage: Text? }

spec fn Side.allows(self, other: Side) -> Bool {
  (@birth_year is none or other.birth_year is none or @birth_year == other.birth_year)
    and (@passage is none or other.passage is none or @passage == other.passage)
}

// The cards that fit one end of a card. A card is named by its position in the list.
pub type Fits = nobody | only(Size) | several

table either(first: Fits, second: Fits) -> Fits {
  :nobody | _       => second
  _       | :nobody => first
  _       | _       => :several
}

spec fn describes(found: Fits, count: Int, is_fit: fn(Int) -> Bool) -> Bool {
  match found {
    :nobody => every at in 0..count { not is_fit(at) }
    :only(one) => one < count
      and is_fit(one)
      and every at in 0..count { at == one or not is_fit(at) }
    :several => any a in 0..count {
      any b in 0..count { a != b and is_fit(a) and is_fit(b) }
    }
  }
}

// The cards on one side of a crossing. There may be thousands, so they're filed by each set of
// details that the other side might give. Those with neither detail fit anyone, and aren't filed.
data Manifest {
  everyone: Fits = :nobody,
  blank: Fits = :nobody,
  by_year: Map<Int?, Fits> = Map(),
  by_passage: Map<Text?, Fits> = Map(),
  by_both: Map<(Int?, Text?), Fits> = Map(),
}

fn filed<K: Key>(files: Map<K, Fits>, key: K) -> Fits { files.get(key) else :nobody }

fn file<K: Key + Copy + Owned>(edit files: Map<K, Fits>, key: K, at: Size) {
  edit found = files.get_or_insert(key, :nobody)
  found = either(found, :only(at))
}

fn Manifest.add(edit self, side: Side, at: Size) {
  claim every wanted: Side {
    @fitting(wanted)
      == either((old self).fitting(wanted), if wanted.allows(side) { :only(at) } else { :nobody })
  }

  @everyone = either(@everyone, :only(at))
  if side.birth_year is none and side.passage is none {
    @blank = either(@blank, :only(at))
  } else {
    file(edit @by_year, side.birth_year, at)
    file(edit @by_passage, side.passage, at)
    file(edit @by_both, (side.birth_year, side.passage), at)
  }
}

// For each detail that `side` gives, a card has to give the same or leave it blank.
fn Manifest.fitting(self, side: Side) -> Fits {
  (year, passage) = (side.birth_year, side.passage)
  with_details = match (year is not none, passage is not none) {
    (false, false) => return @everyone
    (true, false) => either(filed(@by_year, year), filed(@by_year, none))
    (false, true) => either(filed(@by_passage, passage), filed(@by_passage, none))
    (true, true) => either(
      filed(@by_both, (year, passage)),
      either(filed(@by_both, (year, none)), filed(@by_both, (none, passage))),
    )
  }

  either(with_details, @blank)
}

fn index(sides: [Side]) -> Map<Crossing, Manifest> {
  claim every wanted: Crossing {
    result.has(wanted) == any side in sides { side.crossing == wanted }
  }

  claim every crossing, manifest in result {
    every wanted: Side {
      describes(
        manifest.fitting(wanted),
        sides.size,
        at => sides[at].crossing == crossing and wanted.allows(sides[at]),
      )
    }
  }

  var manifests = Map<Crossing, Manifest>()
  for done, side in sides {
    manifests.get_or_insert(side.crossing, Manifest {}).add(side, done)
  }

  manifests
}

// `has_any` is true if some card would fit without details.
data Candidates { fits: Fits, has_any: Bool }

fn candidates_on(manifests: Map<Crossing, Manifest>, crossing: Crossing, side: Side) -> Candidates {
  manifest = manifests.get(crossing) else return Candidates { fits: :nobody, has_any: false }
  Candidates { fits: manifest.fitting(side), has_any: true }
}

spec fn Side.meets(self, other: Side, shift: Int) -> Bool {
  other.crossing.leg == @crossing.leg
    and (other.crossing.day == @crossing.day or other.crossing.day == @crossing.day + shift)
}

// For each of `sides`, finds the `others` that are on its day, or `shift` days from it.
fn find_fits(sides: [Side], others: [Side], shift: Int) -> List<Candidates> {
  require shift != 0

  claim result.size == sides.size
  claim every at, side in sides {
    result[at].has_any == any other in others { side.meets(other, shift) }
  }

  claim every at, side in sides {
    describes(
      result[at].fits,
      others.size,
      other => side.meets(others[other], shift) and side.allows(others[other]),
    )
  }

  manifests = index(others)
  sides.map(side => {
    shifted = Crossing { leg: side.crossing.leg, day: side.crossing.day + shift }
    (a, b) =
      (candidates_on(manifests, side.crossing, side), candidates_on(manifests, shifted, side))
    Candidates { fits: either(a.fits, b.fits), has_any: a.has_any or b.has_any }
  })
}

// What lies at one end of a card.
pub type Link =
  | no_fit    // No card fits or disagrees.
  | mismatch  // No card fits, but some card disagrees.
  | doubtful  // Some card fits, but one of the two has another fit.
  | sole(Size)

pub data Links { previous: List<Link>, next: List<Link> }

fn links_from(forward: [Candidates], backward: [Candidates]) -> List<Link> {
  forward.map(found => match found.fits {
    :nobody => if found.has_any { Link.mismatch } else { :no_fit }
    :only(other) => if backward[other].fits is :only(_) { :sole(other) } else { :doubtful }
    :several => :doubtful
  })
}

pub fn link(cards: [Card]) -> Links {
  claim result.previous.size == cards.size and result.next.size == cards.size
  claim every earlier in 0..cards.size {
    every later: Size {
      (result.next[earlier] == :sole(later)) == are_sole_fits(cards, earlier, later)
    }
  }

  claim every later in 0..cards.size {
    every earlier: Size {
      (result.previous[later] == :sole(earlier)) == are_sole_fits(cards, earlier, later)
    }
  }

  // No doubt is hidden.
  claim every at in 0..cards.size {
    (result.next[at] is :no_fit | :mismatch)
      == every other in 0..cards.size { not fits(cards[at], cards[other]) }
  }

  claim every at in 0..cards.size {
    (result.previous[at] is :no_fit | :mismatch)
      == every other in 0..cards.size { not fits(cards[other], cards[at]) }
  }

  // Nor is a mismatch.
  claim every at in 0..cards.size {
    (result.next[at] == :no_fit)
      == every other in 0..cards.size { not fits_without_details(cards[at], cards[other]) }
  }

  claim every at in 0..cards.size {
    (result.previous[at] == :no_fit)
      == every other in 0..cards.size { not fits_without_details(cards[other], cards[at]) }
  }

  departures = cards.map(card => {
    Side { crossing: departure(card), birth_year: card.birth_year, passage: card.departed_by }
  })

  arrivals = cards.map(card => {
    Side { crossing: arrival(card), birth_year: card.birth_year, passage: card.arrived_by }
  })

  after = find_fits(departures, arrivals, 1)
  before = find_fits(arrivals, departures, -1)

  prove every earlier in 0..cards.size {
    every later in 0..cards.size {
      (left, came) = (departures[earlier], arrivals[later])
      left.meets(came, 1) == fits_without_details(cards[earlier], cards[later])
        and came.meets(left, -1) == fits_without_details(cards[earlier], cards[later])
        and left.allows(came) == (not details_differ(cards[earlier], cards[later]))
        and came.allows(left) == (not details_differ(cards[earlier], cards[later]))
    }
  }

  prove every at in 0..cards.size {
    describes(after[at].fits, cards.size, other => fits(cards[at], cards[other]))
  }

  prove every at in 0..cards.size {
    describes(before[at].fits, cards.size, other => fits(cards[other], cards[at]))
  }

  Links { previous: links_from(before, after), next: links_from(after, before) }
}
