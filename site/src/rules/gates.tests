import ./dispatch { fly_day }
import ./samples { small_timetable, storm_in_chicago }

test "a gate says what its flight is missing" {
  day = fly_day(small_timetable(), storm_in_chicago(), may_swap: false)
  expect in_use(day.log, 560) == [
    Gate { flight: 1, has_aircraft: false, has_crew: true },
    Gate { flight: 2, has_aircraft: true, has_crew: false },
    Gate { flight: 3, has_aircraft: true, has_crew: true },
  ]
}
