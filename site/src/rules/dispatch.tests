import ./samples { small_timetable, storm_in_chicago }
import ./weather { Closure, StormName }

fn Day.delays(self) -> List<Size> {
  List.filled_by(@log.entries.size, id => @log.trip(id).delay())
}

test "a storm's delay is carried on by its aircraft and by its crew" {
  day = fly_day(small_timetable(), storm_in_chicago(), may_swap: false)
  expect day.delays() == [80, 75, 60, 0, 70]
  expect day.log.trip(2).late.all(minute => minute.reason == :crew(0))
  expect day.log.trip(4).late.all(minute => minute.cause == :storm(:ada))
}

test "a dispatcher gives the late aircraft to the flight that's waiting for its crew anyway" {
  timetable = small_timetable()
  day = fly_day(Timetable { ..timetable, flights: timetable.flights[..3] }, storm_in_chicago())
  expect day.delays() == [80, 0, 65]
  expect day.rescues == [Rescue { flight: 1, lender: 2, saved: 70 }]
}

test "of two swaps, the one that saves more is made" {
  day = fly_day(small_timetable(), storm_in_chicago())
  expect day.delays() == [80, 0, 60, 0, 0]
  expect day.rescues == [Rescue { flight: 1, lender: 3, saved: 75 }]
}

test "a spare stands in for a late aircraft at its own airport, but not for a late crew" {
  (place, expected) = each((Airport.den, [80, 0, 60, 0, 0]), (Airport.mia, [80, 75, 60, 0, 70]))
  day = fly_day(small_timetable(), storm_in_chicago(), spares: [place], may_swap: false)
  expect day.delays() == expected
}

test "a swap or a spare is used to save ten minutes, but not nine, and a spare wins a tie" {
  (spares, lender): (List<Airport>, FlightId?) = each(([], some(2)), ([:den], none))
  timetable = Timetable { ..small_timetable(), flights: small_timetable().flights[..3] }

  // Flight 1 has five minutes to spare.
  nine = fly_day(timetable, Weather { jams: Map.of([0], id => (id, 14)) }, spares: spares)
  expect nine.delays() == [14, 9, 0] and nine.rescues.is_empty()
  ten = fly_day(timetable, Weather { jams: Map.of([0], id => (id, 15)) }, spares: spares)
  expect ten.delays() == [15, 0, 0] and ten.rescues == [Rescue { flight: 1, lender, saved: 10 }]
}

test "slack soaks up a delay" {
  padded = small_timetable().with_slack(Map.of([Airport.den], airport => (airport, 45)))
  expect fly_day(padded, storm_in_chicago(), may_swap: false).delays() == [80, 35, 35, 0, 35]
}

test "on a clear day every flight is on time" {
  day = fly_day(Timetable(1, 60), Weather {})
  expect day.delays().sum() == 0 and day.rescues.is_empty()
}

const busy_timetable = Timetable(3, 30)

data Squall { storm: StormName, hub: u8, start: u8 }

fn Squall.closure(self) -> Closure {
  hubs = Airport.all.filter(airport => airport.is_hub)
  from = 300 + 4 * Int(@start)
  Closure { storm: @storm, airport: hubs[@hub % hubs.size], from, until: from + 180 }
}

test "whatever the weather, every flight is flown, and the rules hold" (
  squalls: [Squall; 3],
  spares: [Airport; 3],
  padded: Airport,
  slack: u8,
) {
  timetable = busy_timetable.with_slack(Map.of([padded], airport => (airport, Size(slack))))
  day = fly_day(
    timetable,
    Weather { closures: squalls.map(squall => squall.closure()) },
    spares: spares,
  )
  for flight in timetable.flights { expect day.log.trip(flight.id).flight == flight }
  replay(day, timetable.lines + spares, timetable.crews)
}

// Plays the day back by the clock, without using its itineraries, and keeps its own note of where
// each aircraft and crew is, and from when it's free.
fn replay(day: Day, aircraft_homes: [Airport], crew_homes: [Airport]) {
  var aircraft = aircraft_homes.map(home => (home, 0)), crews = crew_homes.map(home => (home, 0))
  for entry in day.log.entries.values().sorted_by(entry => entry.trip.left) {
    (trip, flight) = (entry.trip, entry.trip.flight)
    expect aircraft[entry.aircraft].0 == flight.from and aircraft[entry.aircraft].1 <= trip.left
    expect crews[flight.crew].0 == flight.from and crews[flight.crew].1 <= trip.left
    aircraft[entry.aircraft] = (flight.to, trip.landed + 35)
    crews[flight.crew] = (flight.to, trip.landed + 30)
  }
}

test "undoing any swap of the day would cost its two flights what it says it saved" (
  squalls: [Squall; 3],
) {
  sky = Weather { closures: squalls.map(squall => squall.closure()) }
  day = fly_day(busy_timetable, sky)
  for rescue in day.rescues {
    (a, b) = (rescue.flight, rescue.lender else panic("there are no spares"))
    flown = day.log.trip(a).delay() + day.log.trip(b).delay()
    undone = delay_with_aircraft_of(day.log, a, b, sky) + delay_with_aircraft_of(day.log, b, a, sky)
    expect rescue.saved > 0 and undone == flown + rescue.saved
  }
}

fn delay_with_aircraft_of(log: Logbook, id: FlightId, other: FlightId, sky: Weather) -> Size {
  flight = log.trip(id).flight
  entry = log.entries.get(other) else panic("it was flown")
  aircraft = inbound_before(log, log.aircraft[entry.aircraft], other)
  trips.fly(flight, Needs { aircraft, crew: inbound_before(log, log.crews[flight.crew], id) }, sky)
    .delay()
}

fn inbound_before(log: Logbook, route: Itinerary, id: FlightId) -> Inbound? {
  leg = try route.legs.last_where(leg => leg.left < log.trip(id).left)
  log.trip(leg.flight).inbound(route.pause)
}
