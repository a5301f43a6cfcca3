import ./dispatch { fly_day }
import ./samples { small_timetable, storm_in_chicago }
import ./timetable { Timetable }
import ./weather { Closure, Weather }

fn outline(links: [Link]) -> List<(FlightId, Size, Bool)> {
  links.map(link => (link.flight, link.minutes.size, link.is_by_crew))
}

test "a delay in Los Angeles leads back to the storm in Chicago" {
  log = fly_day(small_timetable(), storm_in_chicago(), may_swap: false).log
  expect outline(of(log, [4])) == [(0, 70, false), (1, 70, false), (4, 70, false)]
  expect outline(of(log, [2])) == [(0, 60, true), (2, 60, false)]
  expect origin(log, 4) == Origin { cause: :storm(:ada), airport: :ord, at: 410 }
  expect descendants(log, :storm(:ada)).map(link => link.flight) == [0, 1, 2, 4]
  expect of(log, [3]).is_empty() and origin(log, 3) is none
}

test "a delay that slack has soaked up is no ancestor" {
  // Flight 0 passes 5 minutes to flight 1, which loses 25 more, and has 5 to spare in Los Angeles.
  jams = Map.of([(0, 10), (1, 30)], ((flight, minutes)) => (FlightId(flight), Size(minutes)))
  log = fly_day(small_timetable(), Weather { jams }, may_swap: false).log
  expect outline(of(log, [1])) == [(0, 5, false), (1, 30, false)]
  expect outline(of(log, [4])) == [(1, 25, false), (4, 25, false)]
}

test "a storm at the far end is where a delay begins" {
  sky = Weather {
    closures: [Closure { storm: :cleo, airport: :den, from: each(390, 450), until: 535 }],
  }

  expect origin(fly_day(small_timetable(), sky).log, 0)?.airport == :den
}

const busy_timetable = Timetable(3, 30)

test "every late minute leads back to a first cause of its own color" (
  first: Airport,
  second: Airport,
  spares: [Airport; 4],
) {
  closures: List<Closure> = [
    Closure { storm: :ada, airport: first, from: 400, until: 600 },
    Closure { storm: :bruno, airport: :den, from: 500, until: 700 },
    Closure { storm: :cleo, airport: second, from: 650, until: 850 },
  ]

  log = fly_day(busy_timetable, Weather { closures }, spares: spares).log
  for flight, entry in log.entries {
    for minute in entry.trip.late {
      expect Clue { flight, minute }.root(log).minute.cause == minute.cause
    }
  }
}
