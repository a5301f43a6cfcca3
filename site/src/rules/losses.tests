import ./dispatch { fly_day }
import ./samples { small_timetable, storm_in_chicago }

test "a storm in Chicago costs minutes in Denver and Los Angeles" {
  lost = by_airport(fly_day(small_timetable(), storm_in_chicago(), may_swap: false).log)
  expect lost.map((airport, minutes) => (airport, minutes.size))
    == [(:ord, 80), (:den, 135), (:lax, 70)]
}
