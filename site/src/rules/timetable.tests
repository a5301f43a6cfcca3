import ./duty { usual_limit }

// Each flight of a chain leaves from where the last one landed, at least `pause` later.
fn expect_chain(chain: [Flight], home: Airport, pause: fn(Airport) -> Int) {
  expect chain[0].from == home
  for i in 1..chain.size {
    expect chain[i].from == chain[i - 1].to
    expect chain[i].departs >= chain[i - 1].arrives() + pause(chain[i].from)
  }
}

test "every aircraft and crew can make its connections, with the slack that's asked for" (
  seed: u8,
  padded: Airport,
  minutes: u8,
  limit: DutyLimit,
) {
  slack = Map.of([padded], airport => (airport, Size(minutes)))
  day = Timetable(seed, 8).with_slack(slack).staffed_for(limit)
  for line, home in day.lines {
    expect_chain(
      day.flights.filter(flight => flight.line == line),
      home,
      at => 35 + (slack.get(at) else 0),
    )
  }

  for crew, home in day.crews {
    expect_chain(
      day.flights.filter(flight => flight.crew == crew),
      home,
      at => 30 + (slack.get(at) else 0),
    )
  }
}

test "a crew has at most four flights, in at most 11 hours" {
  day = Timetable(each(1..4), 66)
  for crew in 0..day.crews.size {
    duty = day.flights.filter(flight => flight.crew == crew)
    expect duty.size <= 4 and duty[duty.size - 1].arrives() - duty[0].departs <= 11 * 60
  }
}

test "no duty is planned past 11 hours or the limit, and an extra crew takes over only where it would be" (
  slack: Map<Airport, u8>,
  limit: DutyLimit,
) {
  base = Timetable(1, 20)
  padded = base.with_slack(Map.of(slack.keys(), airport => (airport, Size(slack[airport]))))
  day = padded.staffed_for(limit)
  var crew_count = 0
  for crew in 0..base.crews.size {
    chain = day.flights.filter(flight => base.flights[flight.id].crew == crew)
    var first = chain[0]
    crew_count += 1
    expect first.crew == crew
    for flight in chain {
      length = flight.arrives() - first.departs
      if length > 11 * 60 or length > limit {
        expect flight.crew >= base.crews.size and day.crews[flight.crew] == flight.from
        expect day.flights.first_where(other => other.crew == flight.crew) == flight
        first = flight
        crew_count += 1
      }

      expect flight.crew == first.crew
    }
  }

  expect day.crews.size == crew_count
}

test "a duty of just 11 hours needs no extra crew, and an extra crew leaves no sooner than the old" {
  out = Flight { id: 0, from: :ord, to: :den, departs: 300, duration: 300, line: 0, crew: 0 }
  back = Flight { id: 1, from: :den, to: :ord, departs: 630, duration: 300, line: 1, crew: 0 }
  base = Timetable { flights: [out, back], lines: [:ord, :den], crews: [:ord] }
  (minutes, crew, crews): (Size, Size, List<Airport>) = each((30, 0, [:ord]), (31, 1, [:ord, :den]))
  day = base.with_slack(Map.of([Airport.den], airport => (airport, minutes)))
    .staffed_for(usual_limit)
  expect day.flights == [out, Flight { ..back, departs: 630 + minutes, crew }]
  expect day.crews == crews
}

test "a duty of just the limit needs no extra crew, and a minute more does, even with no slack" {
  (departs, crew, crews): (Int, Size, List<Airport>) =
    each((640, 0, [:ord]), (641, 1, [:ord, :den]))
  out = Flight { id: 0, from: :ord, to: :den, departs: 300, duration: 200, line: 0, crew: 0 }
  back = Flight { id: 1, from: :den, to: :ord, departs, duration: 200, line: 1, crew: 0 }
  base = Timetable { flights: [out, back], lines: [:ord, :den], crews: [:ord] }
  day = base.staffed_for(9 * 60)
  expect day.flights == [out, Flight { ..back, crew }] and day.crews == crews
}

test "no slack changes nothing, and nor does the usual limit" {
  day = Timetable(1, 20)
  expect day.with_slack(Map()) == day
  roster = day.staffed_for(usual_limit)
  expect (roster.flights, roster.lines, roster.crews) == (day.flights, day.lines, day.crews)
}

test "a full fleet serves every city, and its crews often arrive on another aircraft" {
  day = Timetable(1, 60)
  for airport in Airport.all {
    expect day.flights.count(flight => flight.to == airport) >= 4
  }

  changes = day.flights.count(flight => {
    before = day.flights[..flight.id].last_where(other => other.crew == flight.crew)
    before is some(inbound) and inbound.line != flight.line
  })

  expect changes * 3 > day.flights.size
}

expect Airport.jfk.kilometers_to(:lax) is 3900..=4000
