// Why the range covers every way of joining the trips. Wherever a party goes on from a trip that
// may be its last, its next trip takes one away again. So a party's trips add up to at most one,
// and to nothing if none of them has a stayover.
part of stayovers

spec fn leaves_crowded(trip: Trip, crowded: Set<Crossing>) -> Bool {
  not trip.end.could_join() or crowded.has(links.departure(trip.last()))
}

spec fn comes_from_crowded(trip: Trip, crowded: Set<Crossing>) -> Bool {
  arrival = links.arrival(trip.first())
  trip.start.could_join()
    and (crowded.has(arrival) or crowded.has(Crossing { leg: arrival.leg, day: arrival.day - 1 }))
}

spec fn share(trip: Trip, period: Period, crowded: Set<Crossing>) -> Int {
  added = Int(leaves_crowded(trip, crowded)) - Int(comes_from_crowded(trip, crowded))
  if is_stayover_trip(trip, period) { added } else { min(added, 0) }
}

spec fn low_end(found: [Trip], period: Period, crowded: Set<Crossing>) -> Int {
  found.sum(trip => trip.first().party_size * share(trip, period, crowded))
}

spec fn high_end(found: [Trip], period: Period) -> Int {
  found.sum(trip => if is_stayover_trip(trip, period) { trip.first().party_size } else { 0 })
}

spec fn is_party(party: [Trip]) -> Bool {
  party.size > 0 and every step in 1..party.size { is_join(party[step - 1], party[step]) }
}

spec fn is_join(earlier: Trip, later: Trip) -> Bool {
  fits_without_details(earlier.last(), later.first())
    and earlier.first().party_size == later.first().party_size
    and earlier.end.could_join()
    and later.start.could_join()
}

proof fn party_counts_once(party: [Trip], period: Period, crowded: Set<Crossing>) {
  require is_party(party)

  spec people = party[0].first().party_size
  spec has_stayed = party.any(trip => is_stayover_trip(trip, period))
  claim party[party.size - 1].first().party_size == people
  claim low_end(party, period, crowded)
    <= if has_stayed and leaves_crowded(party[party.size - 1], crowded) { people } else { 0 }
  claim high_end(party, period) >= if has_stayed { people } else { 0 }

  if party.size > 1 {
    (rest, last) = (party[..party.size - 1], party[party.size - 1])
    party_counts_once(rest, period, crowded)
    prove is_join(rest[rest.size - 1], last)
    prove if leaves_crowded(rest[rest.size - 1], crowded) { comes_from_crowded(last, crowded) }
  }
}

proof fn parties_count_once(parties: [List<Trip>], period: Period, crowded: Set<Crossing>) {
  require every party in parties { is_party(party) }

  claim low_end(parties.flat_map(party => party), period, crowded) <= stayovers_in(parties, period)
  claim stayovers_in(parties, period) <= high_end(parties.flat_map(party => party), period)

  if parties.last() is some(party) {
    parties_count_once(parties[..parties.size - 1], period, crowded)
    party_counts_once(party, period, crowded)
  }
}

proof fn range_has_settling(found: [Trip], period: Period, crowded: Set<Crossing>, way: Settling) {
  require visitors.are_well_marked(found, period) and way.settles(found)

  claim low_end(found, period, crowded)
    <= stayovers_in(way.parties, period)
    <= high_end(found, period)

  parties_count_once(way.parties, period, crowded)
}
