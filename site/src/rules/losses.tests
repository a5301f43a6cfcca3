import ./dispatch { fly_day }
import ./duty { usual_limit }
import ./samples { small_roster, storm_in_chicago, Scenario }

test "a storm in Chicago costs minutes in Denver and Los Angeles" {
  lost = by_airport(fly_day(small_roster(), storm_in_chicago(), may_swap: false).log)
  expect lost.map((airport, minutes) => (airport, minutes.size))
    == [(:ord, 80), (:den, 135), (:lax, 70)]
}

test "each minute is counted in the period when it was lost" {
  log = fly_day(small_roster(), storm_in_chicago(), may_swap: false).log
  expect by_period(log, 300, 100, 6).map(period => period.ada) == [0, 80, 110, 45, 50, 0]
}

test "an airport loses its departures' time at the gate, and its arrivals' time circling" (
  seed: u32,
) {
  log = Scenario(seed, usual_limit).fly().log
  (lost, flown) = (by_airport(log), log.entries.map((_, entry) => entry.trip))
  for airport in Airport.all {
    held =
      flown.filter(trip => trip.flight.from == airport).sum(trip => trip.left - trip.flight.departs)
    circled = flown
      .filter(trip => trip.flight.to == airport)
      .sum(trip => trip.landed - trip.left - trip.flight.duration)
    times = (lost.get(airport) else []).map(minute => minute.at)
    expect times.size == held + circled and times == times.sorted()
  }
}
