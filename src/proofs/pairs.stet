// Why no way of pairing one leg's departures with its arrivals beats `most_pairs`.
part of visitors

spec fn greedy_pairs(departures: [Int], arrivals: [Int]) -> Int {
  decreases departures.size + arrivals.size
  claim 0 <= result <= min(departures.size, arrivals.size)

  if departures.size == 0 or arrivals.size == 0 { return 0 }
  if arrivals[0] < departures[0] { return greedy_pairs(departures, arrivals[1..]) }
  if arrivals[0] > departures[0] + 1 { return greedy_pairs(departures[1..], arrivals) }
  1 + greedy_pairs(departures[1..], arrivals[1..])
}

// True if `all` has each of `some_days` at least as many times.
spec fn are_drawn_from(some_days: [Int], all: [Int]) -> Bool {
  every day in some_days { some_days.count_of(day) <= all.count_of(day) }
}

// True if each day in `came` is the same as the one at its position in `left`, or the next.
spec fn are_paired(left: [Int], came: [Int]) -> Bool {
  left.size == came.size and every at in 0..left.size { 0 <= came[at] - left[at] <= 1 }
}

spec fn is_rising(days: [Int]) -> Bool {
  every later in 0..days.size {
    every earlier in 0..later { days[earlier] <= days[later] }
  }
}

pub proof fn no_pairing_has_more(left: [Int], came: [Int], departures: [Int], arrivals: [Int]) {
  require is_rising(departures) and is_rising(arrivals)
  require are_paired(left, came)
    and are_drawn_from(left, departures)
    and are_drawn_from(came, arrivals)
  decreases departures.size + arrivals.size

  claim left.size <= greedy_pairs(departures, arrivals)

  if left.size == 0 { return }
  none_is_earlier(left, departures)
  (first_departure, first_arrival) = (departures[0], arrivals[0])
  if first_arrival < first_departure {
    no_pairing_has_more(left, came, departures, arrivals[1..])
  } else if first_arrival > first_departure + 1 {
    no_pairing_has_more(left, came, departures[1..], arrivals)
  } else {
    // The pairs that use those two days trade arrivals, so that only one pair has to go.
    i = left.find(first_departure) else came.find(first_arrival) else 0
    j = came.find(first_arrival) else i
    traded = came.swapped(i, j)
    no_pairing_has_more(left.without(i), traded.without(i), departures[1..], arrivals[1..])
  }
}

proof fn none_is_earlier(some_days: [Int], all: [Int]) {
  require is_rising(all) and are_drawn_from(some_days, all) and some_days.size > 0

  claim all.size > 0 and every day in some_days { all[0] <= day }
}
