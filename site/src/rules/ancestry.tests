import ./dispatch { Rescue, fly_day }
import ./duty { DutyLimit, usual_limit }
import ./flights { Flight }
import ./samples { Scenario, small_roster, small_timetable, storm_in_chicago }
import ./timetable { Timetable }
import ./trips { Reason }
import ./weather { Closure, Weather }

fn outline(links: [Link]) -> List<(FlightId, Size, Bool)> {
  links.map(link => (link.flight, link.minutes.size, link.is_by_crew))
}

test "a delay in Los Angeles leads back to the storm in Chicago" {
  log = fly_day(small_roster(), storm_in_chicago(), may_swap: false).log
  expect outline(of(log, [4])) == [(0, 70, false), (1, 70, false), (4, 70, false)]
  expect outline(of(log, [2])) == [(0, 60, true), (2, 60, false)]
  expect origin(log, 4) == Origin { cause: :storm(:ada), airport: :ord, at: 410, minutes: 70 }
  expect descendants(log, :storm(:ada)).map(link => link.flight) == [0, 1, 2, 4]
  expect of(log, [3]).is_empty() and origin(log, 3) is none
}

test "a delay that slack has soaked up is no ancestor" {
  // Flight 0 passes 5 minutes to flight 1, which loses 25 more, and has 5 to spare in Los Angeles.
  jams = Map.of([(0, 10), (1, 30)], ((flight, minutes)) => (FlightId(flight), Size(minutes)))
  log = fly_day(small_roster(), Weather { jams }, may_swap: false).log
  expect outline(of(log, [1])) == [(0, 5, false), (1, 30, false)]
  expect outline(of(log, [4])) == [(1, 25, false), (4, 25, false)]
}

test "a storm at the far end is where a delay begins" {
  sky = Weather {
    closures: [Closure { storm: :cleo, airport: :den, from: each(390, 450), until: 535 }],
  }

  expect origin(fly_day(small_roster(), sky).log, 0)?.airport == :den
}

test "every late minute leads back to a first cause of its own color" (
  seed: u32,
  limit: DutyLimit,
) {
  log = Scenario.beyond_the_page(seed, limit).fly().log
  for flight, entry in log.entries {
    for minute in entry.trip.late {
      expect Clue { flight, minute }.root(log).minute.cause == minute.cause
    }
  }
}

// A plain model, which works forward. Each late minute gets its whole line of descent, from its
// first cause to itself, by adding to the line that the awaited flight handed on for that minute.
// A wait for a relief adds to the line of the crew's last minute.
fn descents(log: Logbook) -> Map<FlightId, List<List<Clue>>> {
  var found = Map<FlightId, List<List<Clue>>>()
  var handed_on = Map<(Reason, Minute), List<Clue>>()
  for flight, entry in log.entries {
    found[flight] = []
    for nth, minute in entry.trip.late {
      before: List<Clue> = match minute.reason {
        :relief(last) => found[flight][last - entry.trip.flight.departs]
        else => handed_on.get((minute.reason, minute.at)) else []
      }

      descent = before + [Clue { flight, minute }]
      handed_on[(:aircraft(flight), entry.trip.flight.arrives() + 35 + nth)] = descent
      handed_on[(:crew(flight), entry.trip.flight.arrives() + 30 + nth)] = descent
      found[flight].push(descent)
    }
  }

  found
}

fn expect_just(links: [Link], lines: [List<Clue>]) {
  var expected = Set<Clue>(), solid = Set<FlightId>()
  for line in lines {
    for i, clue in line {
      expected.add(clue)
      heir = line[i..].first_where(later => later.flight != clue.flight)
      if heir?.minute.reason != :crew(clue.flight) { solid.add(clue.flight) }
    }
  }

  lit = links.flat_map(link => link.minutes.map(minute => Clue { flight: link.flight, minute }))
  expect Set.of(lit) == expected and lit.size == expected.size
  expect links.all(link => link.is_by_crew == not solid.has(link.flight))
}

test "each flight and airport lights just its ancestors, dashed where only a crew passed it on" (
  seed: u32,
  limit: DutyLimit,
) {
  set_time_limit(2m)
  log = Scenario(seed, limit).fly().log
  lines = descents(log)
  for flight, _ in log.entries { expect_just(of(log, [flight]), lines[flight]) }
  for airport in Airport.all {
    departures = log.entries.keys().filter(flight => log.trip(flight).flight.from == airport)
    expect_just(of(log, departures), departures.flat_map(flight => lines[flight]))
  }
}

test "a story names the city that began the most of its main cause's minutes, and the first of them" (
  seed: u32,
  limit: DutyLimit,
) {
  set_time_limit(2m)
  scenario = Scenario(seed, limit)
  (log, sky) = (scenario.fly().log, scenario.weather)
  for flight, lines in descents(log) {
    start = origin(log, flight) else continue
    var begun = Map<Airport, List<Minute>>()
    for root in lines.map(line => line[0]).filter(root => root.minute.cause == start.cause) {
      struck = log.trip(root.flight).flight
      is_at_start = root.minute.reason is :baggage | :storm_here
      begun.get_or_insert(if is_at_start { struck.from } else { struck.to }, [])
        .push(root.minute.at)
    }

    named = begun[start.airport]
    expect start.at == named.min() and start.minutes == named.size
    for city, times in begun {
      expect times.size <= named.size
      if times.size == named.size {
        expect times.all(at => (start.at, start.airport.city) <= (at, city.city))
      }
    }

    if start.cause is :storm(name) {
      expect sky.closures.any(over => over.storm == name and over.airport == start.airport)
    }
  }
}

test "after a swap, both flights lead back to the late aircraft, and not to the one that was lent" {
  // Flight 5 brings in the aircraft that flight 1 takes from flight 3, and is late too.
  base = small_timetable()
  feeder = Flight { ..base.flights[0], id: 5, from: :sea, line: 2, crew: 2 }
  timetable = Timetable {
    flights: [base.flights[0], feeder, base.flights[1], Flight { ..base.flights[3], departs: 600 }],
    lines: [:ord, :den, :sea],
    crews: [:ord, :den, :sea],
  }

  sky = Weather { ..storm_in_chicago(), jams: Map.of([5], id => (id, 25)) }
  day = fly_day(timetable.staffed_for(usual_limit), sky)
  expect day.rescues == [Rescue { flight: 1, lender: 3, saved: 40, cost: 15 }]
  expect outline(of(day.log, [1])) == [(0, 20, false), (1, 20, false)]
  expect outline(of(day.log, [3])) == [(0, 15, false), (3, 15, false)]
  expect descendants(day.log, :baggage).map(link => link.flight) == [5]
}
