// The record of a day's flying. A flight has only happened if it's in here, and it can only get in
// with an aircraft and a crew whose itineraries allow it.
import ./airports { Airport }
import ./duty { DutyLimit, Timeout }
import ./flights { rest_minutes, turn_minutes }
import ./itinerary { FlightId, Itinerary, Minute }
import ./trips { Inbound, LateMinute, Trip }

pub type Refusal = already_flown | no_aircraft | no_crew | another_duty

// The crew that a flight is given. If that's a reserve which takes over here, it has what that
// saved.
pub data Assignment { crew: Size, reserve_saved: Int? = none }

// `crew` flew it. That's the crew that it was `assigned`, unless that one timed out.
pub data Entry { trip: Trip, aircraft: Size, assigned: Assignment, crew: Size }

pub type Logbook {
  pub readonly aircraft: List<Itinerary>,
  pub readonly crews: List<Itinerary>,
  pub readonly entries: Map<FlightId, Entry>,
  pub readonly limit: DutyLimit,
}
  // Every flight is on the itinerary of its aircraft, and on that of its crew.
  claim every _, entry in @entries {
    entry.aircraft < @aircraft.size and @aircraft[entry.aircraft].legs.has(entry.trip.leg())
  }
  claim every _, entry in @entries {
    entry.crew < @crews.size and @crews[entry.crew].legs.has(entry.trip.leg())
  }
  // An itinerary has those flights and no other leg, so nothing gets anywhere for free.
  claim every number, route in @aircraft {
    route.legs
      == @entries.values().filter(entry => entry.aircraft == number).map(entry => entry.trip.leg())
  }
  claim every number, route in @crews {
    route.legs
      == @entries.values().filter(entry => entry.crew == number).map(entry => entry.trip.leg())
  }
  claim every id, entry in @entries { entry.trip.flight.id == id }
  // Every crew has the day's limit, and one duty that all its flights count toward.
  claim every _, entry in @entries { entry.trip.limit == @limit }
  claim every _, a in @entries {
    every _, b in @entries { a.crew != b.crew or a.trip.duty == b.trip.duty }
  }
  // Each minute that's passed on has the cause that it had on the flight before.
  claim every _, entry in @entries { keeps_causes(entry.trip, @entries) }
  claim every route in @aircraft { route.pause == turn_minutes }
  claim every route in @crews { route.pause == rest_minutes }

pub spec fn keeps_causes(trip: Trip, entries: Map<FlightId, Entry>) -> Bool {
  every minute in trip.late {
    match minute.reason {
      :aircraft(id) =>
        entries.get(id) is some(source) and is_inherited(minute, trip, source.trip, 35)
      :crew(id) => entries.get(id) is some(source) and is_inherited(minute, trip, source.trip, 30)
      else => true
    }
  }
}

// The nth minute that an aircraft or a crew is overdue comes from its last flight's nth late
// minute, and that flight was due out first.
spec fn is_inherited(minute: LateMinute, trip: Trip, source: Trip, pause: Size) -> Bool {
  nth = minute.at - (source.flight.departs + source.flight.duration + pause)
  0 <= nth < source.late.size
    and source.late[nth].cause == minute.cause
    and source.flight.departs < trip.flight.departs
}

// The lists say where each aircraft and each crew starts the day.
pub fn Logbook.new(aircraft: [Airport], crews: [Airport], limit: DutyLimit) -> Logbook {
  claim result.starts_at(aircraft, crews)
    and result.crews.size == crews.size
    and result.entries.is_empty()
    and result.limit == limit

  Logbook {
    aircraft: aircraft.map(home => Itinerary(home, turn_minutes)),
    crews: crews.map(home => Itinerary(home, rest_minutes)),
    entries: Map(),
    limit,
  }
}

// It has just these aircraft, and these crews before any reliefs. Each began the day where its list
// says.
pub spec fn Logbook.starts_at(self, aircraft: [Airport], crews: [Airport]) -> Bool {
  homes(@aircraft) == aircraft
    and crews.size <= @crews.size
    and homes(@crews)[..crews.size] == crews
}

spec fn homes(routes: [Itinerary]) -> [Airport] { routes.map(route => route.home) }

// Adds a crew that starts at this airport, and returns its number.
pub fn Logbook.call_relief(edit self, airport: Airport) -> Size {
  claim result == (old @crews).size and homes(@crews) == homes(old @crews) + [airport]
  claim identical(@aircraft, old @aircraft) and identical(@entries, old @entries)
  claim @limit == old @limit

  @crews.push(Itinerary(airport, rest_minutes))
  @crews.size - 1
}

// When a crew's duty began, or none if it hasn't flown yet.
pub fn Logbook.duty_of(self, crew: Size) -> Minute? {
  claim result == @entries.values().filter(entry => entry.crew == crew).last()?.trip.duty

  last = try @crews[crew].legs.last()
  @trip(last.flight).duty
}

pub fn Logbook.record(edit self, entry: Entry) {
  proved require keeps_causes(entry.trip, @entries) and entry.trip.limit == @limit
  spec has_aircraft = entry.aircraft < (old @aircraft).size
    and (old @aircraft)[entry.aircraft].can_fly(entry.trip.leg())
  spec has_crew =
    entry.crew < (old @crews).size and (old @crews)[entry.crew].can_fly(entry.trip.leg())
  spec is_same_duty = every _, other in old @entries {
    other.crew != entry.crew or other.trip.duty == entry.trip.duty
  }

  claim succeeds
    == (has_aircraft and has_crew and is_same_duty and not (old @entries).has(entry.trip.flight.id))
  claim if fails { identical(self, old self) } else { @entries.get(entry.trip.flight.id) == entry }
  claim every id, other in old @entries { @entries.get(id) == other }
  claim if succeeds { @entries.values() == (old @entries).values() + [entry] }
  claim homes(@aircraft) == homes(old @aircraft) and homes(@crews) == homes(old @crews)
  claim @limit == old @limit

  (leg, aircraft, crew) = (entry.trip.leg(), entry.aircraft, entry.crew)
  if @entries.has(leg.flight) { fail Refusal.already_flown }
  if aircraft >= @aircraft.size or not @aircraft[aircraft].can_fly(leg) { fail Refusal.no_aircraft }
  if crew >= @crews.size or not @crews[crew].can_fly(leg) { fail Refusal.no_crew }
  if @duty_of(crew) is some(began) and began != entry.trip.duty { fail Refusal.another_duty }
  @aircraft[aircraft].fly(leg)
  @crews[crew].fly(leg)
  @entries[leg.flight] = entry
}

pub fn Logbook.trip(self, flight: FlightId) -> read Trip {
  claim @entries.get(flight)?.trip == result

  entry = @entries.get(flight) else panic("the flight hasn't been flown")
  entry.trip
}

// Each time-out of the day with its flight, earliest first, and then by flight.
pub fn Logbook.timeouts(self) -> List<(FlightId, Timeout)> {
  claim is_permutation(
    result,
    @entries.values()
      .flat_map(entry => entry.trip.timeouts.map(timeout => (entry.trip.flight.id, timeout))),
  )
  claim every i in 1..result.size { result[i - 1].1.leave_by <= result[i].1.leave_by }

  var found = List<(FlightId, Timeout)>()
  for flight, entry in @entries {
    found.extend(entry.trip.timeouts.map(timeout => (flight, timeout)))
  }

  found.sorted_by(((flight, timeout)) => (timeout.leave_by, flight))
}

// The aircraft that a flight really left on, as it came in, if it wasn't ready when that was due
// out.
pub fn Logbook.awaited_aircraft(self, flight: FlightId) -> Inbound? {
  claim if @entries.get(flight) is some(flown) and result is some(awaited) {
    @entries.get(awaited.flight) is some(brought)
      and brought.aircraft == flown.aircraft
      and awaited.comes_off(brought.trip, 35)
      and flown.trip.flight.departs < awaited.ready <= flown.trip.left
  }

  // No other earlier flight of that aircraft's kept it waiting for longer.
  claim if @entries.get(flight) is some(flown) {
    every _, other in @entries {
      if other.aircraft == flown.aircraft and other.trip.left < flown.trip.left {
        other.trip.landed + 35 <= (result?.ready else flown.trip.flight.departs)
      }
    }
  }

  entry = @entries.get(flight) else panic("the flight hasn't been flown")
  before = try @entries.values()
    .filter(other => other.aircraft == entry.aircraft and other.trip.left < entry.trip.left)
    .max_by(other => other.trip.landed)
  proof nothing_is_double_booked(self, before.trip.flight.id, flight, before, entry)
  inbound = before.trip.inbound(turn_minutes)
  if inbound.ready > entry.trip.flight.departs { inbound } else { none }
}

// Two flights that share an aircraft or a crew are never in the air together, and there's time
// between them to turn the one or rest the other.
pub proof fn nothing_is_double_booked(
  log: Logbook,
  first: FlightId,
  second: FlightId,
  a: Entry,
  b: Entry,
) {
  require log.entries.get(first) == a and log.entries.get(second) == b
  require a.trip.flight.id != b.trip.flight.id and a.trip.left <= b.trip.left
  claim if a.aircraft == b.aircraft { b.trip.left >= a.trip.landed + 35 }
  claim if a.crew == b.crew { b.trip.left >= a.trip.landed + 30 }
}

// However a crew came to be on duty, no flight that it leaves on would land more than the day's
// limit after it left on any other, unless it has to circle.
pub proof fn no_crew_is_overworked(
  log: Logbook,
  first: FlightId,
  second: FlightId,
  a: Entry,
  b: Entry,
) {
  require log.entries.get(first) == a and log.entries.get(second) == b and a.crew == b.crew
  claim b.trip.left + b.trip.flight.duration - a.trip.left <= log.limit
}
