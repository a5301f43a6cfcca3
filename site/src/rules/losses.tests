import ./dispatch { fly_day }
import ./samples { small_timetable, storm_in_chicago }

test "a storm in Chicago costs minutes in Denver and Los Angeles" {
  lost = by_airport(fly_day(small_timetable(), storm_in_chicago(), may_swap: false).log)
  expect lost.map((airport, minutes) => (airport, minutes.size))
    == [(:ord, 80), (:den, 135), (:lax, 70)]
}

test "each minute is counted in the period when it was lost" {
  log = fly_day(small_timetable(), storm_in_chicago(), may_swap: false).log
  expect by_period(log, 300, 100, 6).map(period => period.ada) == [0, 80, 110, 45, 50, 0]
}
