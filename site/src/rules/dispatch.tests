import ./duty { DutyLimit, usual_limit }
import ./samples {
  Scenario, delay_if_undone, needs_if_undone, needs_with_own_crew, small_roster, small_timetable,
  storm_in_chicago, under_limit,
}
import ./timetable { Timetable }
import ./weather { Closure, StormName }

fn Day.delays(self) -> List<Size> {
  List.filled_by(@log.entries.size, id => @log.trip(id).delay())
}

fn first_three_flights() -> Roster {
  base = small_timetable()
  Timetable { ..base, flights: base.flights[..3] }.staffed_for(usual_limit)
}

test "a storm's delay is carried on by its aircraft and by its crew" {
  day = fly_day(small_roster(), storm_in_chicago(), may_swap: false)
  expect day.delays() == [80, 75, 60, 0, 70]
  expect day.log.trip(2).late.all(minute => minute.reason == :crew(0))
  expect day.log.trip(4).late.all(minute => minute.cause == :storm(:ada))
}

test "a dispatcher gives the late aircraft to the flight that's waiting for its crew anyway" {
  day = fly_day(first_three_flights(), storm_in_chicago())
  expect day.delays() == [80, 0, 65]
  expect day.rescues == [Rescue { flight: 1, lender: 2, saved: 70, cost: 5 }]
}

test "of two swaps, the one that saves more is made" {
  day = fly_day(small_roster(), storm_in_chicago())
  expect day.delays() == [80, 0, 60, 0, 0]
  expect day.rescues == [Rescue { flight: 1, lender: 3, saved: 75 }]
}

test "a spare stands in for a late aircraft at its own airport, but not for a late crew" {
  (place, expected) = each((Airport.den, [80, 0, 60, 0, 0]), (Airport.mia, [80, 75, 60, 0, 70]))
  day = fly_day(small_roster(), storm_in_chicago(), spares: [place], may_swap: false)
  expect day.delays() == expected
}

test "a swap or a spare is used to save ten minutes, but not nine, and a spare wins a tie" {
  (spares, lender): (List<Airport>, FlightId?) = each(([], some(2)), ([:den], none))
  roster = first_three_flights()

  // Flight 1 has five minutes to spare.
  nine = fly_day(roster, Weather { jams: Map.of([0], id => (id, 14)) }, spares: spares)
  expect nine.delays() == [14, 9, 0] and nine.rescues.is_empty()
  ten = fly_day(roster, Weather { jams: Map.of([0], id => (id, 15)) }, spares: spares)
  expect ten.delays() == [15, 0, 0] and ten.rescues == [Rescue { flight: 1, lender, saved: 10 }]
}

test "a reserve is used to save 30 minutes, but not 29, and only at its own airport" {
  // Flight 2's crew has 20 minutes to spare.
  (jam, place, saved): (Size, Airport, Int?) =
    each((49, :den, none), (50, :den, some(30)), (50, :sea, none))
  sky = Weather { jams: Map.of([0], id => (id, jam)) }
  day = fly_day(small_roster(), sky, reserves: [place], may_swap: false)
  expect day.log.entries[2].assigned.reserve_saved == saved
  expect day.log.trip(2).delay() == jam - 20 - (saved else 0)
}

test "a reserve's duty begins when its flight is due out, and it can time out on a later one" {
  // The reserve takes flight 2 at 550, so it has to leave on flight 5 by 1140, or with a limit of
  // 12 hours by 1170.
  base = small_timetable()
  onward = Flight { id: 5, from: :sea, to: :den, departs: 900, duration: 100, line: 1, crew: 0 }
  timetable = Timetable { ..base, flights: base.flights + [onward] }
  (limit, jam, left): (DutyLimit, Size, Int) =
    each((690, 240, 1140), (690, 241, 1231), (720, 270, 1170), (720, 271, 1261))
  sky = Weather { ..storm_in_chicago(), jams: Map.of([5], id => (id, jam)) }
  log = fly_day(timetable.staffed_for(limit), sky, reserves: [:den], may_swap: false).log
  expect log.entries[2].assigned == Assignment { crew: 3, reserve_saved: 60 }
  expect log.entries[5].assigned == Assignment { crew: 3 } and log.trip(5).left == left
}

test "slack soaks up a delay" {
  padded = small_timetable().with_slack(Map.of([Airport.den], airport => (airport, 45)))
  day = fly_day(padded.staffed_for(usual_limit), storm_in_chicago(), may_swap: false)
  expect day.delays() == [80, 35, 35, 0, 35]
}

test "on a clear day every flight is on time" {
  day = fly_day(Timetable(1, 60).staffed_for(usual_limit), Weather {})
  expect day.delays().sum() == 0 and day.rescues.is_empty()
}

test "whatever the weather, every flight is flown, and the rules hold" (
  seed: u32,
  limit: DutyLimit,
) {
  scenario = Scenario.beyond_the_page(seed, limit)
  day = scenario.fly()
  for flight in scenario.roster.flights { expect day.log.trip(flight.id).flight == flight }
  replay(day, scenario)
}

// Plays the day back by the clock, without using its itineraries, and keeps its own note of where
// each aircraft and crew is, from when it's free, and when each crew's duty began.
fn replay(day: Day, scenario: Scenario) {
  (roster, limit) = (scenario.roster, scenario.roster.limit)
  var aircraft = (roster.lines + scenario.spares).map(home => (home, 0))
  var crews = (roster.crews + scenario.reserves).map(home => (home, 0))
  var began = Map<Size, Int>()
  for _, entry in day.log.entries {
    timeout = entry.trip.timeouts.last() else continue
    expect entry.crew == crews.size
    began[entry.crew] = timeout.leave_by + 1 + 90
    crews.push((entry.trip.flight.from, began[entry.crew]))
  }

  for entry in day.log.entries.values().sorted_by(entry => entry.trip.left) {
    (trip, flight) = (entry.trip, entry.trip.flight)
    expect trip.left + flight.duration <= began.get_or_insert(entry.crew, flight.departs) + limit
    expect aircraft[entry.aircraft].0 == flight.from and aircraft[entry.aircraft].1 <= trip.left
    expect crews[entry.crew].0 == flight.from and crews[entry.crew].1 <= trip.left
    aircraft[entry.aircraft] = (flight.to, trip.landed + 35)
    crews[entry.crew] = (flight.to, trip.landed + 30)
  }
}

test "undoing any swap of the day would cost its two flights what it says it saved" (
  seed: u32,
  limit: DutyLimit,
) {
  scenario = Scenario { ..Scenario.beyond_the_page(seed, limit), spares: [] }
  day = scenario.fly()
  for rescue in day.rescues {
    (a, b) = (rescue.flight, rescue.lender else panic("there are no spares"))
    flown = day.log.trip(a).delay() + day.log.trip(b).delay()
    undone = delay_with_aircraft_of(day.log, scenario, a, b)
      + delay_with_aircraft_of(day.log, scenario, b, a)
    expect rescue.saved > 0 and undone == flown + rescue.saved
  }
}

fn delay_with_aircraft_of(log: Logbook, scenario: Scenario, id: FlightId, other: FlightId) -> Size {
  flight = log.trip(id).flight
  entry = log.entries.get(other) else panic("it was flown")
  aircraft = inbound_before(log, log.aircraft[entry.aircraft], other)
  trips.fly(flight, needs_with_own_crew(log, scenario, flight, aircraft), scenario.weather).delay()
}

fn inbound_before(log: Logbook, route: Itinerary, id: FlightId) -> Inbound? {
  leg = try route.legs.last_where(leg => leg.left < log.trip(id).left)
  log.trip(leg.flight).inbound(route.pause)
}

// The aircraft that the flight before it in the timetable left its line with.
fn own_aircraft(log: Logbook, roster: Roster, flight: Flight) -> Size {
  before = roster.flights[..flight.id].last_where(other => other.line == flight.line)
  if before is some(inbound) { log.entries[inbound.id].aircraft } else { flight.line }
}

test "on the page's timetable, each change of aircraft is one rescue, which saves what it says" (
  seed: u32,
  limit: DutyLimit,
) {
  set_time_limit(2m)
  scenario = Scenario(seed, limit)
  (day, roster) = (scenario.fly(), scenario.roster)
  replay(day, scenario)
  for flight in roster.flights {
    has_changed = day.log.entries[flight.id].aircraft != own_aircraft(day.log, roster, flight)
    reports = day.rescues.count(rescue => rescue.flight == flight.id or rescue.lender == flight.id)
    expect reports == if has_changed { 1 } else { 0 }
    expect has_changed
      or day.log.trip(flight.id).delay() == delay_if_undone(day.log, scenario, flight.id)
  }

  for rescue in day.rescues {
    helped = [some(rescue.flight), rescue.lender].filter_map(id => id)
    saved = helped.sum(id => Int(delay_if_undone(day.log, scenario, id)) - day.log.trip(id).delay())
    expect saved == rescue.saved and saved >= 10
    expect rescue.gain() + day.log.trip(rescue.flight).delay()
      == delay_if_undone(day.log, scenario, rescue.flight)
  }
}

test "a replacement flies the rest of its crew's flights, and that crew flies no more" (
  seed: u32,
  limit: DutyLimit,
) {
  set_time_limit(2m)
  scenario = Scenario(seed, limit)
  log = scenario.fly().log
  for planned in 0..scenario.roster.crews.size {
    var crew = planned, flown = List<FlightId>()
    for flight in scenario.roster.flights.filter(flight => flight.crew == planned) {
      entry = log.entries[flight.id]
      if entry.assigned.reserve_saved is not none or not entry.trip.timeouts.is_empty() {
        expect log.crews[crew].legs.map(leg => leg.flight) == flown and entry.crew != crew
        crew = entry.crew
        flown.clear()
      }

      expect entry.crew == crew
      flown.push(flight.id)
    }

    expect log.crews[crew].legs.map(leg => leg.flight) == flown
  }
}

test "nine hours of storms on any hub, with every spare and reserve there, overwork nobody" {
  set_time_limit(2m)
  hub = each(Airport.atl, :ord, :dfw, :den, :lax, :jfk)
  (start, slack): (Int, Size) = each((420, 0), (780, 0), (780, 45))
  limit: DutyLimit = each(9 * 60, 11 * 60, 11 * 60 + 30, 14 * 60)
  closures = StormName.all.map(storm => {
    from = start + 180 * Int(storm)
    Closure { storm, airport: hub, from, until: from + 180 }
  })

  scenario = Scenario {
    ..under_limit(1, limit).with_slack(slack),
    weather: Weather { closures },
    spares: List.filled(6, hub),
    reserves: List.filled(6, hub),
  }

  day = scenario.fly()
  expect day.log.entries.size == 349
  replay(day, scenario)
}

test "a lender keeps each minute that it would have waited anyway, and then blames what it got" (
  seed: u32,
  limit: DutyLimit,
) {
  set_time_limit(2m)
  scenario = Scenario { ..Scenario(seed, limit), may_swap: true }
  day = scenario.fly()
  for rescue in day.rescues {
    trip = day.log.trip(rescue.lender else continue)
    own = needs_if_undone(day.log, scenario, trip.flight.id)
    got = needs_if_undone(day.log, scenario, rescue.flight).aircraft
    anyway = trips.fly(trip.flight, own, scenario.weather)
    on_late_aircraft = trips.fly(trip.flight, Needs { ..own, aircraft: got }, scenario.weather)
    expect (trip.left, trip.landed) == (on_late_aircraft.left, on_late_aircraft.landed)
    expect trip.late
      == anyway.late.filter(minute => minute.at < anyway.left)
        + on_late_aircraft.late.filter(minute => minute.at >= anyway.left)
  }
}

test "a rescued flight has a stand-in to tell of just when it waited for one, until that was ready" (
  seed: u32,
  limit: DutyLimit,
) {
  set_time_limit(2m)
  day = Scenario(seed, limit).fly()
  var last_flown = Map<Size, Trip>()
  for id, entry in day.log.entries {
    if day.rescues.any(rescue => rescue.flight == id) {
      waited = entry.trip.late.count(minute => minute.reason is :aircraft(_))
      expected = if waited == 0 {
        none
      } else {
        brought = last_flown[entry.aircraft]
        some((brought.flight.id, brought.delay(), entry.trip.flight.departs + waited))
      }

      expect day.log.awaited_aircraft(id).map(told => (told.flight, told.causes.size, told.ready))
        == expected
    }

    last_flown[entry.aircraft] = entry.trip
  }
}

// The most that any swap or spare could save the flight, given just the flights that are in `log`.
fn best_saving(log: Logbook, scenario: Scenario, stuck: Departure) -> Int {
  (roster, sky, flight) = (scenario.roster, scenario.weather, stuck.flight)
  var best = 0
  if (stuck.needs.aircraft?.ready else 0) <= flight.departs { return best }
  for other in roster.flights {
    if not scenario.may_swap or other.from != flight.from or log.entries.has(other.id) { continue }
    lender = next_departure(log, scenario, other) else continue
    best = max(best, swaps.consider(stuck, lender, sky)?.saved else 0)
  }

  var in_service = List.filled_by(roster.lines.size, line => line)
  for _, entry in log.entries { in_service[entry.trip.flight.line] = entry.aircraft }
  for number, route in log.aircraft {
    if in_service.has(number) or route.airport() != flight.from { continue }
    trip = stuck.with_earlier(last_inbound(log, route), sky) else continue
    saved = Int(stuck.as_planned(sky).delay()) - trip.delay()
    if saved >= 10 { best = max(best, saved) }
  }

  best
}

fn least_delay(log: Logbook, scenario: Scenario, next: Departure) -> Int {
  next.as_planned(scenario.weather).delay() - best_saving(log, scenario, next)
}

// This is none if its line or its crew has an earlier flight still to fly.
fn next_departure(log: Logbook, scenario: Scenario, flight: Flight) -> Departure? {
  roster = scenario.roster
  for other in roster.flights[..flight.id] {
    is_needed = other.line == flight.line or other.crew == flight.crew
    if is_needed and not log.entries.has(other.id) { return none }
  }

  aircraft = last_inbound(log, log.aircraft[own_aircraft(log, roster, flight)])
  Departure { flight, needs: needs_with_own_crew(log, scenario, flight, aircraft) }
}

fn last_inbound(log: Logbook, route: Itinerary) -> Inbound? {
  route.legs.last().map(leg => log.trip(leg.flight).inbound(route.pause))
}

test "dispatchers take flights in turn, and never miss a better swap, spare or reserve" (
  seed: u32,
  limit: DutyLimit,
) {
  set_time_limit(2m)
  scenario = Scenario(seed, limit)
  (day, roster) = (scenario.fly(), scenario.roster)
  var log = Logbook(roster.lines + scenario.spares, roster.crews + scenario.reserves, roster.limit)
  var clock = 0
  var on_call = copy scenario.reserves
  for id, entry in day.log.entries {
    if not day.rescues.any(rescue => rescue.lender == id) {
      flight = entry.trip.flight
      own = next_departure(log, scenario, flight) else panic("it was flown out of turn")
      fresh = Departure {
        flight,
        needs: Needs { aircraft: own.needs.aircraft, limit: roster.limit },
      }

      gain = least_delay(log, scenario, own) - least_delay(log, scenario, fresh)
      reserve = if gain >= 30 { on_call.find(flight.from) } else { none }
      expect entry.assigned.reserve_saved == reserve.map(_ => gain)
      if reserve is some(slot) { _ = on_call.remove(slot) }

      saved = day.rescues.first_where(rescue => rescue.flight == id)?.saved else 0
      expect saved == best_saving(log, scenario, if reserve is none { own } else { fresh })
      expect flight.departs >= clock
      clock = flight.departs
    } else {
      expect entry.assigned.reserve_saved is none and entry.trip.timeouts.is_empty()
    }

    if entry.crew != entry.assigned.crew { _ = log.call_relief(entry.trip.flight.from) }
    log.record(entry)
  }
}
