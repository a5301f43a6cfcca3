// The days that tests fly: one that's small enough to work out by hand, the page's own, and those
// that are drawn from a seed.
import random
import shading { direction }
import ../scene/geography { place_of }
import ../storms { Storm }
import ../world { published }
import ./airports { Airport }
import ./dispatch { Day, fly_day }
import ./duty { DutyLimit, usual_limit }
import ./flights { Flight }
import ./itinerary { FlightId, Minute }
import ./logbook { Logbook }
import ./timetable { Roster, Timetable }
import ./trips { Inbound, Needs }
import ./weather { Closure, StormName, Weather }

fn flight(id: Size, from: Airport, to: Airport, departs: Int, line: Size, crew: Size) -> Flight {
  Flight { id, from, to, departs, duration: 100, line, crew }
}

// Flight 0 brings Denver the aircraft for flight 1, and the crew for flight 2. Flight 3 has its own
// of both, and flight 4 carries on from flight 1.
pub fn small_timetable() -> Timetable {
  Timetable {
    flights: [
      flight(0, :ord, :den, 400, line: 0, crew: 0),
      flight(1, :den, :lax, 540, line: 0, crew: 1),
      flight(2, :den, :sea, 550, line: 1, crew: 0),
      flight(3, :den, :dfw, 660, line: 2, crew: 2),
      flight(4, :lax, :phx, 680, line: 0, crew: 1),
    ],
    lines: [:ord, :den, :den],
    crews: [:ord, :den, :den],
  }
}

pub fn small_roster() -> Roster { small_timetable().staffed_for(usual_limit) }

// It holds flight 0 for 80 minutes.
pub fn storm_in_chicago() -> Weather {
  Weather { closures: [Closure { storm: :ada, airport: :ord, from: 390, until: 490 }] }
}

// The page numbers its flights from 101.
pub fn numbered(number: Int) -> FlightId { number - 101 }

pub fn number_of(flight: FlightId) -> Int { flight + 101 }

pub fn at(hour: Int, minute: Int) -> Minute { hour * 60 + minute }

// All that goes into flying a day.
pub data Scenario {
  roster: Roster,
  weather: Weather,
  spares: List<Airport>,
  reserves: List<Airport>,
  may_swap: Bool,
}

pub fn Scenario.fly(self) -> Day {
  fly_day(@roster, @weather, spares: @spares, reserves: @reserves, may_swap: @may_swap)
}

// A day of the page's, before the viewer has changed anything.
pub fn untouched(number: Int) -> Scenario {
  weather = storms.weather_under(storms.forecast(number), number, published.flights.size)
  roster = published.staffed_for(usual_limit)
  Scenario { roster, weather, spares: [], reserves: [], may_swap: true }
}

pub fn untouched_day(number: Int) -> Day { untouched(number).fly() }

// A day of the page's, with only the limit changed.
pub fn under_limit(number: Int, limit: DutyLimit) -> Scenario {
  Scenario { ..untouched(number), roster: published.staffed_for(limit) }
}

// This starts again from the published timetable, as the page does.
pub fn Scenario.with_slack(self, everywhere: Size) -> Scenario {
  padded = published.with_slack(Map.of(Airport.all, airport => (airport, everywhere)))
  Scenario { ..self, roster: padded.staffed_for(@roster.limit) }
}

// What's drawn from these favors the hubs, so that storms, spares and reserves often meet.
const places: List<Airport> =
  Airport.all.flat_map(airport => List.filled(if airport.is_hub { 12 } else { 1 }, airport))

// Something that a viewer could set up. A storm is a little off its airport, and so may close a
// neighbor too.
pub fn Scenario.new(seed: Int, limit: DutyLimit) -> Scenario {
  var rng = random.new(seed)
  sky = StormName.all.map(name => Storm {
    name,
    place: place_of(places[rng.below(places.size)]) + direction(F32(rng.below(6))) * 1.5,
    from: rng.between(240, if rng.below(8) == 0 { 1800 } else { 1200 }),
  })

  most_slack = rng.below(10)
  slack = Map.of(Airport.all, airport => (airport, Size(5 * rng.below(most_slack + 1))))
  Scenario {
    roster: published.with_slack(slack).staffed_for(limit),
    weather: storms.weather_under(sky, seed, published.flights.size),
    spares: rng.sample(places, rng.below(7)),
    may_swap: rng.below(5) > 0,
    reserves: rng.sample(places, rng.below(7)),
  }
}

const other_airline = Timetable(3, 30)

// Something that the page couldn't set up. It has another timetable, up to 255 minutes of slack at
// one airport, and storms that may share a name or outlast the page's.
pub fn Scenario.beyond_the_page(seed: Int, limit: DutyLimit) -> Scenario {
  var rng = random.new(seed)
  closures = List.filled_by(3, _ => {
    from = rng.between(300, 1320)
    Closure {
      storm: StormName.all[rng.below(3)],
      airport: places[rng.below(places.size)],
      from,
      until: from + 180 + 20 * rng.below(2),
    }
  })

  most_slack = if rng.below(4) == 0 { 0 } else { 255 }
  slack = Map.of(rng.sample(places, 1), airport => (airport, Size(rng.below(most_slack + 1))))
  Scenario {
    roster: other_airline.with_slack(slack).staffed_for(limit),
    weather: Weather { closures },
    spares: rng.sample(places, rng.between(3, 4)),
    reserves: [],
    may_swap: true,
  }
}

// What a flight waits for if it has this aircraft, and the crew of the flight before it in its
// duty.
pub fn needs_with_own_crew(
  log: Logbook,
  scenario: Scenario,
  flight: Flight,
  aircraft: Inbound?,
) -> Needs {
  before = scenario.roster.flights[..flight.id]
    .last_where(other => other.crew == flight.crew)
    .map(last => log.trip(last.id))
  Needs {
    aircraft,
    crew: before.map(trip => trip.inbound(30)),
    duty: before?.duty,
    limit: scenario.roster.limit,
  }
}

// What a flight would have waited for if it had kept its own aircraft.
pub fn needs_if_undone(log: Logbook, scenario: Scenario, id: FlightId) -> Needs {
  (flight, earlier) = (scenario.roster.flights[id], scenario.roster.flights[..id])
  aircraft = earlier
    .last_where(other => other.line == flight.line)
    .map(last => log.trip(last.id).inbound(35))
  if log.entries[id].assigned.reserve_saved is not none {
    return Needs { aircraft, limit: scenario.roster.limit }
  }

  needs_with_own_crew(log, scenario, flight, aircraft)
}

pub fn delay_if_undone(log: Logbook, scenario: Scenario, id: FlightId) -> Size {
  trips.fly(log.trip(id).flight, needs_if_undone(log, scenario, id), scenario.weather).delay()
}

test "generated days have swaps, spares, reliefs, reserves, passed-on jams and storms that overlap" {
  scenarios = List.filled_by(20, seed => Scenario(seed, usual_limit))
  days = scenarios.map(scenario => scenario.fly())
  expect days.count(day => day.rescues.any(rescue => rescue.lender is not none)) >= 10
  expect days.count(day => day.rescues.any(rescue => rescue.lender is none)) >= 10
  late = days.flat_map(day => day.log.entries.values().flat_map(entry => entry.trip.late))
  expect late.any(minute => minute.cause == :baggage and minute.reason != :baggage)
  expect days.count(day => day.log.entries.any((_, entry) => entry.crew != entry.assigned.crew))
    >= 10
  expect days.count(
    day => day.log.entries.any((_, entry) => entry.assigned.reserve_saved is not none)
  ) >= 10
  expect scenarios.any(scenario => scenario.weather.closures.size > 3)
  expect scenarios.any(scenario => {
    all = scenario.weather.closures
    all.any(storm => all.count(other => other.covers(storm.airport, storm.from)) > 1)
  })
}

test "days beyond the page have swaps, spares, any slack, and storms that the page can't have" {
  scenarios = List.filled_by(40, seed => Scenario.beyond_the_page(seed, usual_limit))
  days = scenarios.map(scenario => scenario.fly())
  expect days.count(day => day.rescues.any(rescue => rescue.lender is not none)) >= 20
  expect days.count(day => day.rescues.any(rescue => rescue.lender is none)) >= 10

  expect scenarios.any(scenario => scenario.roster.flights == other_airline.flights)
  expect scenarios.any(
    scenario => scenario.roster.flights.any(
      flight => flight.departs > other_airline.flights[flight.id].departs + 200
    )
  )

  skies = scenarios.map(scenario => scenario.weather.closures)
  expect skies.any(sky => sky.all(storm => storm.airport.is_hub))
  expect skies.any(sky => sky.any(storm => not storm.airport.is_hub))
  expect skies.any(sky => sky[0].storm == sky[1].storm)
  expect Set.of(skies.map(sky => sky[0].until - sky[0].from)) == Set.of([180, 200])
}
