import ./dispatch { fly_day }
import ./samples { at, numbered, small_roster, storm_in_chicago, untouched_day }

test "a gate says what its flight is missing" {
  day = fly_day(small_roster(), storm_in_chicago(), may_swap: false)
  expect in_use(day.log, 560) == [
    Gate { flight: 1, has_aircraft: false, has_crew: true },
    Gate { flight: 2, has_aircraft: true, has_crew: false },
    Gate { flight: 3, has_aircraft: true, has_crew: true },
  ]
}

test "a gate has no crew from a time-out until the relief is ready" {
  log = untouched_day(1).log
  (number, minute, is_there) = each(
    (344, at(16, 30), true),
    (344, at(16, 31), false),
    (344, at(18, 0), false),
    (344, at(18, 1), true),
    (362, at(16, 30), false),
    (362, at(17, 30), false),
  )

  expect in_use(log, minute).first_where(gate => gate.flight == numbered(number))?.has_crew
    == is_there
}
