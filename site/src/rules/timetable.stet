// Invents the airline's day. Aircraft shuttle between hubs and other cities, and crews change
// aircraft at each hub, so that one late arrival can hold up two departures.
import random { Rng }
import ./airports { Airport }
import ./duty { DutyLimit }
import ./flights { Flight, FlyingTime, rest_minutes, turn_minutes }
import ./itinerary { Minute }

const most_legs_for_a_crew = 4
const shortest_route_km = 380

// No duty is planned to be longer, whatever the duty limit. A longer limit only leaves room for
// delays.
const longest_planned_duty = 11 * 60

// A flight's id is its place in `flights`. The other lists say where each line and crew starts.
pub data Timetable { flights: List<Flight>, lines: List<Airport>, crews: List<Airport> }

pub fn Timetable.new(seed: Int, aircraft: Size) -> Timetable {
  var rng = random.new(seed), all = List<Flight>(), lines = List<Airport>()
  for line in 0..aircraft {
    home = Airport.all[line % Airport.all.size]
    lines.push(home)
    plan_line(edit all, line, home, edit rng)
  }

  all.sort_by(flight => flight.departs)
  var duties = List<Duty>()
  for id in 0..all.size {
    all[id].id = id
    all[id].crew = assign_crew(edit duties, all[id])
  }

  Timetable { flights: all, lines, crews: duties.map(duty => duty.first.from) }
}

fn plan_line(edit planned: List<Flight>, line: Size, home: Airport, edit rng: Rng) {
  var from = home, departs = opening_time(home) + 5 * rng.below(18)
  while departs < opening_time(from) + 14 * 60 {
    choice = rng.weighted(Airport.all.map(to => appeal(from, to, planned)))
    to = Airport.all[choice else panic("every airport has a route")]
    duration = flying_time(from, to)
    planned.push(Flight { id: 0, from, to, departs, duration, line, crew: 0 })
    departs += duration + turn_minutes + 5 * rng.below(4)
    from = to
  }
}

// Six in the morning by the sun. The airline's clock is Chicago's.
fn opening_time(airport: Airport) -> Minute {
  6 * 60 + 5 * ((airport.longitude - 88.0) * 0.8).round().to_int_clamped()
}

fn flying_time(from: Airport, to: Airport) -> FlyingTime { 25 + 5 * (from.kilometers_to(to) / 70) }

// Every route has a hub at one end. Short ones are preferred, as are cities with few flights so
// far.
fn appeal(from: Airport, to: Airport, planned: [Flight]) -> F64 {
  distance = from.kilometers_to(to)
  if distance < shortest_route_km or not (from.is_hub or to.is_hub) { return 0.0 }
  fair_share = if to.is_hub { 5.0 } else { 1.0 }
  crowding = 1.0 + F64(planned.count(flight => flight.to == to)) / fair_share
  1.0 / (crowding.powi(3) * (1.0 + (F64(distance) / 1700.0).powi(4)))
}

// One crew's work so far.
data Duty { first: Flight, last: Flight, legs: Int }

fn Duty.can_take(self, flight: Flight) -> Bool {
  is_ready = @last.to == flight.from and @last.arrives() + rest_minutes <= flight.departs
  is_fresh =
    @legs < most_legs_for_a_crew and flight.arrives() - @first.departs <= longest_planned_duty
  is_ready and is_fresh and not (flight.from.is_hub and @last.line == flight.line)
}

// Gives the flight to the crew that has waited longest, or else calls in a new one.
fn assign_crew(edit duties: List<Duty>, flight: Flight) -> Size {
  able = List.filled_by(duties.size, crew => crew).filter(crew => duties[crew].can_take(flight))
  chosen = able.min_by(crew => duties[crew].last.arrives()) else {
    duties.push(Duty { first: flight, last: flight, legs: 1 })
    return duties.size - 1
  }

  duties[chosen].last = flight
  duties[chosen].legs += 1
  chosen
}

// Moves departures later, until every aircraft and crew that connects at an airport has at least
// that airport's `slack`, in minutes, beyond the time that it needs.
pub fn Timetable.with_slack(self, slack: Map<Airport, Size>) -> Timetable {
  var padded = self, aircraft_ready = Map<Size, Minute>(), crew_ready = Map<Size, Minute>()
  for edit flight in padded.flights {
    padding = slack.get(flight.from) else 0
    if aircraft_ready.get(flight.line) is some(ready) {
      flight.departs = max(flight.departs, ready + padding)
    }

    if crew_ready.get(flight.crew) is some(ready) {
      flight.departs = max(flight.departs, ready + padding)
    }

    aircraft_ready[flight.line] = flight.arrives() + turn_minutes
    crew_ready[flight.crew] = flight.arrives() + rest_minutes
  }

  padded
}

// A timetable with the crews to fly it under a duty limit. Only `staffed_for` makes one, so a day
// is always flown under the limit that its crews were planned for.
pub type Roster {
  pub readonly flights: List<Flight>,
  pub readonly lines: List<Airport>,
  pub readonly crews: List<Airport>,
  pub readonly limit: DutyLimit,
}

// From the first flight that would make a crew's duty too long to plan, an extra crew takes over
// the rest. The extra crews come after the timetable's own.
pub fn Timetable.staffed_for(self, limit: DutyLimit) -> Roster {
  claim result.limit == limit and result.lines == @lines

  // Only the crews change, so no flight is due at another time.
  claim result.flights.size == @flights.size
    and every i, flight in result.flights { flight == Flight { ..@flights[i], crew: flight.crew } }

  longest = min(longest_planned_duty, limit)
  var staffed = Roster { flights: @flights, lines: @lines, crews: @crews, limit }
  var on_duty = Map<Size, Flight>()
  for edit flight in staffed.flights {
    // This is the first flight of whichever crew has these flights by now.
    edit first = on_duty.get_or_insert(flight.crew, flight)
    if flight.arrives() - first.departs > longest {
      first = Flight { ..flight, crew: staffed.crews.size }
      staffed.crews.push(flight.from)
    }

    flight.crew = first.crew
  }

  staffed
}
