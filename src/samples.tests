// Cards for tests.
import time { Date }
import ./card { Card, Day }

// Day 1 is the first of January 2027.
pub fn day(number: Int) -> Day {
  Date.of(2027, 1, 1)?.plus_days(number - 1) else panic("a test's days are near 2027")
}

// A couple from the US, where "US>AG>MS" is a stay in AG on the way from US to MS.
pub fn stay(route: Str, arrived: Int, departed: Int, serial: Str = "1") -> Card {
  ports = route.split('>').list()
  Card {
    island: ports[1],
    serial,
    arrived: day(arrived),
    departed: day(departed),
    party_size: 2,
    home_country: "US",
    previous_port: ports[0],
    next_port: ports[2],
  }
}
