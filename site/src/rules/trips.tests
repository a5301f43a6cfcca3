import ./duty { usual_limit }
import ./weather { Closure }

// Flight 0 gets its chances in a storm at multiples of the gap.
const to_denver = Flight {
  id: 0,
  from: :ord,
  to: :den,
  departs: 600,
  duration: 100,
  line: 0,
  crew: 0,
}

// Its aircraft and crew both start their day with it.
const no_needs = Needs { limit: usual_limit }

fn storm_over(airport: Airport, from: Minute, until: Minute) -> Weather {
  Weather { closures: [Closure { storm: :ada, airport, from, until }] }
}

fn Trip.minutes_of(self, reason: Reason, cause: Cause) -> Size {
  @late.count(minute => minute.reason == reason and minute.cause == cause)
}

test "a storm somewhere else, or at another time, delays nothing" {
  weather = each(storm_over(:atl, 500, 900), storm_over(:ord, 601, 900), storm_over(:den, 500, 700))
  trip = fly(to_denver, no_needs, weather)
  expect (trip.left, trip.landed, trip.delay()) == (600, 700, 0)
}

test "a storm holds a departure until its chance comes, or the sky starts to clear" {
  long = fly(to_denver, no_needs, storm_over(:ord, 590, 900))
  expect long.left == 720 and long.minutes_of(:storm_here, :storm(:ada)) == 120
  expect fly(to_denver, no_needs, storm_over(:ord, 590, 680)).left == 660
}

test "a storm ahead holds a flight at the gate, unless it has already left" {
  held = fly(to_denver, no_needs, storm_over(:den, 600, 900))
  expect held.left == 620 and held.minutes_of(:storm_ahead, :storm(:ada)) == 20
  caught = fly(to_denver, no_needs, storm_over(:den, 601, 900))
  expect caught.left == 600 and caught.minutes_of(:circling, :storm(:ada)) == 20
}

test "a storm that's raging ahead holds a flight, even if another is still to break there" {
  raging = Closure { storm: :bruno, airport: :den, from: 590, until: 770 }
  coming = Closure { storm: :ada, airport: :den, from: 650, until: 830 }
  trip = fly(to_denver, no_needs, Weather { closures: each([coming, raging], [raging, coming]) })
  expect trip.left == 620 and trip.minutes_of(:storm_ahead, :storm(:bruno)) == 20
}

test "a flight that one storm is holding keeps its color when another breaks there too" {
  first = Closure { storm: :bruno, airport: :ord, from: 590, until: 770 }
  second = Closure { storm: :ada, airport: :ord, from: 650, until: 830 }
  trip = fly(to_denver, no_needs, Weather { closures: each([second, first], [first, second]) })
  expect trip.delay() == 120 and trip.minutes_of(:storm_here, :storm(:bruno)) == 120
}

test "minutes that have several reasons are counted once, and keep their first causes" {
  aircraft = Inbound {
    flight: 7,
    ready: 610,
    causes: List.filled(30, Cause.storm(:ada)) + List.filled(4, Cause.baggage),
  }

  crew = Inbound { flight: 8, ready: 625, causes: List.filled(40, Cause.storm(:cleo)) }
  trip = fly(
    to_denver,
    Needs { ..no_needs, aircraft, crew },
    Weather { jams: Map.of([0], id => (id, 28)) },
  )
  expect trip.delay() == 28
  expect trip.minutes_of(:aircraft(7), :storm(:ada)) == 6
  expect trip.minutes_of(:aircraft(7), :baggage) == 4
  expect trip.minutes_of(:crew(8), :storm(:cleo)) == 15
  expect trip.minutes_of(:baggage, :baggage) == 3
}

test "blame goes to the aircraft, the crew, the baggage, a storm here and a storm ahead, in turn" {
  needs = Needs {
    ..no_needs,
    aircraft: Inbound { flight: 7, ready: 601, causes: [:storm(:cleo)] },
    crew: Inbound { flight: 8, ready: 602, causes: [:baggage, :storm(:cleo)] },
  }

  closures: List<Closure> = [
    Closure { storm: :ada, airport: :den, from: 590, until: 705 },
    Closure { storm: :bruno, airport: :ord, from: 590, until: 604 },
  ]

  trip = fly(to_denver, needs, Weather { closures, jams: Map.of([0], id => (id, 3)) })
  expect trip.late == [
    LateMinute { at: 600, reason: :aircraft(7), cause: :storm(:cleo) },
    LateMinute { at: 601, reason: :crew(8), cause: :storm(:cleo) },
    LateMinute { at: 602, reason: :baggage, cause: :baggage },
    LateMinute { at: 603, reason: :storm_here, cause: :storm(:bruno) },
    LateMinute { at: 604, reason: :storm_ahead, cause: :storm(:ada) },
  ]
}

fn jam(minutes: Size) -> Weather { Weather { jams: Map.of([0], id => (id, minutes)) } }

test "a crew times out if its last minute is lost, but not if it can leave then" {
  // It has to leave by 630.
  needs = Needs { ..no_needs, duty: 40 }
  expect fly(to_denver, needs, jam(30)).left == 630
  trip = fly(to_denver, needs, jam(31))
  expect (trip.left, trip.duty, trip.minutes_of(:relief(630), :baggage)) == (721, 721, 90)
  expect trip.timeouts == [Timeout { began: 40, leave_by: 630, cause: :baggage }]
}

test "a flight stops waiting for a crew that has timed out, and blames a relief before its baggage" {
  crew = Inbound {
    flight: 8,
    ready: 900,
    causes: List.filled(31, Cause.storm(:cleo)) + List.filled(269, Cause.storm(:ada)),
  }

  trip = fly(to_denver, Needs { ..no_needs, crew, duty: 40 }, jam(125))
  expect trip.left == 725 and trip.minutes_of(:crew(8), :storm(:cleo)) == 31
  expect trip.minutes_of(:relief(630), :storm(:cleo)) == 90
    and trip.minutes_of(:baggage, :baggage) == 4
}

test "a relief can time out too, and the next has the color of its last minute" {
  aircraft = Inbound {
    flight: 7,
    ready: 1315,
    causes: List.filled(700, Cause.baggage) + List.filled(15, Cause.storm(:bruno)),
  }

  trip = fly(to_denver, Needs { ..no_needs, aircraft, duty: 40 }, Weather {})
  expect trip.timeouts == [
    Timeout { began: 40, leave_by: 630, cause: :baggage },
    Timeout { began: 721, leave_by: 1311, cause: :storm(:bruno) },
  ]
  expect trip.left == 1402 and trip.minutes_of(:relief(1311), :storm(:bruno)) == 87
}

test "a crew and its relief both have the limit that's given, and the relief takes 90 minutes" {
  limit: DutyLimit = each(9 * 60, 14 * 60)

  // The crew has to leave by 630, and its relief is ready at 721.
  (needs, relief_by) = (Needs { duty: 730 - limit, limit }, 721 + limit - 100)
  for (held_until, left, timeouts) in [
    (630, 630, 0),
    (631, 721, 1),
    (relief_by, relief_by, 1),
    (relief_by + 1, relief_by + 91, 2),
  ] {
    trip = fly(to_denver, needs, jam(held_until - 600))
    expect trip.left == left and trip.timeouts.size == timeouts
  }
}
