// How many different people stayed a night or more, of those behind a period's arrivals. A stayover
// is a card of one night or more that arrived in the period, and a stayover trip has at least one.
//
// Any other trip adds nobody, but it may be the day visit between two stayovers of one party. So a
// join makes one party fewer only if it leads on to another stayover trip, perhaps several legs
// away. The legs can't be paired off one at a time, as in visitors.stet, and the low end takes a
// maximum flow through all of them.
part proofs/stayovers

import graph
import ./links { Crossing, fits_without_details }
import ./period { Period }
import ./trips { Trip }
import ./visitors { Range, Settling }

pub spec fn is_stayover_trip(trip: Trip, period: Period) -> Bool {
  trip.cards.any(card => period.has(card) and card.nights() >= 1)
}

// The people in the parties that arrived somewhere in the period for a night or more.
spec fn stayovers_in(parties: [List<Trip>], period: Period) -> Int {
  parties.sum(party => {
    if party.any(trip => is_stayover_trip(trip, period)) { party[0].first().party_size } else { 0 }
  })
}

// True if the range has that number for each way of joining the trips, even those with no stayover.
pub spec fn covers(range: Range, found: [Trip], period: Period) -> Bool {
  every way: Settling {
    if way.settles(found) { range.low <= stayovers_in(way.parties, period) <= range.high }
  }
}

// It's one number if no trip has a doubtful or mismatched end.
pub spec fn is_sensible(range: Range, found: [Trip], period: Period) -> Bool {
  range.high
      == found.sum(trip => if is_stayover_trip(trip, period) { trip.first().party_size } else { 0 })
    and range.low <= range.high
    and (range.low == range.high or any trip in found {
      trip.start is :doubtful | :mismatch or trip.end is :doubtful | :mismatch
    })
}

// The code's own test, which is kept apart from the one that the claims use.
pub fn has_stayover(trip: Trip, period: Period) -> Bool {
  claim result == is_stayover_trip(trip, period)

  trip.cards.any(card => period.has(card) and not card.is_day_visit())
}

// `found` has all of the period's trips. The high end takes each stayover trip for a different
// party, and the low end is the fewest people who could have made them.
pub fn count(found: [Trip], period: Period) -> Range {
  claim is_sensible(result, found, period)
  claim if visitors.are_well_marked(found, period) { covers(result, found, period) }

  crowded = crowded_departures(found, period)
  range = Range {
    low: found.sum(trip => trip.first().party_size * parties_added(trip, period, crowded)),
    high: found.sum(trip => if has_stayover(trip, period) { trip.first().party_size } else { 0 }),
  }

  prove range.low == low_end(found, period, crowded) and range.high == high_end(found, period)
  prove every way: Settling {
    if visitors.are_well_marked(found, period) and way.settles(found) {
      range.low <= stayovers_in(way.parties, period) <= range.high
    }
  } by {
    range_has_settling(found, period, crowded, way)
  }

  range
}

// A trip that can't go on, or that leaves by a crowded departure, is its party's last unless an
// arrival from a crowded departure follows it. So there are at least as many parties as there are
// such trips, less such arrivals. That's true whichever departures are called crowded.
fn parties_added(trip: Trip, period: Period, crowded: Set<Crossing>) -> Int {
  claim result == share(trip, period, crowded)

  may_be_last = not trip.end.could_join() or crowded.has(links.departure(trip.last()))
  may_follow =
    trip.start.could_join() and departures_for(links.arrival(trip.first())).any(d => crowded.has(d))

  added = Int(may_be_last) - Int(may_follow)
  if has_stayover(trip, period) { added } else { min(added, 0) }
}

// The party may have spent one night at sea.
fn departures_for(arrival: Crossing) -> [Crossing; 2] {
  [arrival, Crossing { ..arrival, day: arrival.day - 1 }]
}

const source = 0
const sink = 1

// The nodes are the source, the sink, and one for each crossing's departures or arrivals.
type Crossings { departures: Map<Crossing, Int> = Map(), arrivals: Map<Crossing, Int> = Map() }

fn Crossings.node_count(self) -> Size { 2 + @departures.size + @arrivals.size }

fn Crossings.node_after(edit self, trip: Trip) -> Int {
  next = @node_count()
  @departures.get_or_insert(links.departure(trip.last()), next)
}

fn Crossings.node_before(edit self, trip: Trip) -> Int {
  next = @node_count()
  @arrivals.get_or_insert(links.arrival(trip.first()), next)
}

// The departures where a party may be left over, when as many trips as possible have been joined.
// Each unit of flow is a join from one stayover trip to another, through any other trips.
// These departures are the source's side of a minimum cut, so they make the low end exact.
fn crowded_departures(found: [Trip], period: Period) -> Set<Crossing> {
  var crossings = Crossings {}, edges = List<(Int, Int)>()
  for trip in found {
    if has_stayover(trip, period) {
      if trip.end.could_join() { edges.push((source, crossings.node_after(trip))) }
      if trip.start.could_join() { edges.push((crossings.node_before(trip), sink)) }
    } else if trip.start.could_join() and trip.end.could_join() {
      edges.push((crossings.node_before(trip), crossings.node_after(trip)))
    }
  }

  // A trip is one party's, but any number of parties can make a crossing.
  var capacities = List.filled(edges.size, u32(1))
  for arrival, node in crossings.arrivals {
    for departure in departures_for(arrival) {
      edges.push((crossings.departures.get(departure) else continue, node))
      capacities.push(u32.max_value())
    }
  }

  network = graph.Network.from_edges(crossings.node_count(), edges)
    else panic("a request's memory holds far fewer trips than a network can")
  flow = network.max_flow(source, sink, capacities)
  Set.of(crossings.departures.filter_map((departure, node) => {
    if flow.is_source_side[node] { departure } else { none }
  }))
}
