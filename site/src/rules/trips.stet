// Flies one flight, a minute at a time, and writes down why it lost each minute that it did.
import ./airports { Airport }
import ./flights { Flight }
import ./itinerary { FlightId, Leg, Minute }
import ./weather { Cause, Weather, circling_gap, gate_gap }

// What a flight was waiting for. The first two name the late flight that was bringing it.
pub type Reason =
  | aircraft(FlightId)
  | crew(FlightId)
  | baggage
  | storm_here
  | storm_ahead
  | circling

// `cause` is what started the trouble, however many flights ago that was.
pub data LateMinute { at: Minute, reason: Reason, cause: Cause }

pub type Trip {
  pub readonly flight: Flight,
  pub readonly left: Minute,
  pub readonly landed: Minute,
  pub readonly late: List<LateMinute>,
}
  claim @left >= @flight.departs and @landed >= @left + @flight.duration
  // There's one entry, and so one cause, for each minute by which it lands late.
  claim @late.size == @landed - (@flight.departs + @flight.duration)
  // No minute is entered twice.
  claim every i in 1..@late.size { @late[i - 1].at < @late[i].at }
  // First come the minutes at the gate, and then those that it spent circling.
  claim every i, minute in @late {
    if @flight.departs + i < @left {
      minute.at == @flight.departs + i and minute.reason != :circling
    } else {
      minute.at == @flight.departs + @flight.duration + i and minute.reason == :circling
    }
  }

pub fn Trip.delay(self) -> Size {
  claim result == @landed - @flight.departs - @flight.duration

  @late.size
}

// The minutes that it has lost so far.
pub fn Trip.late_by(self, now: Minute) -> [LateMinute] {
  claim result == @late.filter(minute => minute.at <= now)

  @late[..@late.partition_point(minute => minute.at <= now)]
}

// Whether there's no storm over its own airport for as long as it's kept at the gate.
pub fn Trip.waits_in_clear(self, weather: Weather) -> Bool {
  claim result == every at in @flight.departs..=@left { not weather.is_stormy(@flight.from, at) }

  prove every at in @flight.departs..@left { @late[at - @flight.departs].at == at }
  not @late_by(@left).any(minute => weather.is_stormy(@flight.from, minute.at))
    and not weather.is_stormy(@flight.from, @left)
}

pub fn Trip.leg(self) -> Leg {
  claim result.flight == @flight.id and result.from == @flight.from and result.to == @flight.to
  claim result.left == @left and result.landed == @landed

  Leg { flight: @flight.id, from: @flight.from, to: @flight.to, left: @left, landed: @landed }
}

// The same trip, except that its minutes are `planned`'s for as long as that is at the gate.
pub fn Trip.with_wait_of(self, planned: Trip) -> Trip {
  proved require planned.flight == @flight and planned.left <= @left
  claim result.joins(planned, self)

  waited = planned.left - @flight.departs
  Trip { ..self, late: planned.late[..waited] + @late[waited..] }
}

// It has the times of `flown`. Each minute is `planned`'s until that leaves, and then `flown`'s.
pub spec fn Trip.joins(self, planned: Trip, flown: Trip) -> Bool {
  @flight == flown.flight
    and @left == flown.left
    and @landed == flown.landed
    and planned.left <= @left
    and every i, minute in @late {
      minute == if @flight.departs + i < planned.left { planned.late[i] } else { flown.late[i] }
    }
}

// An aircraft or a crew that comes in on `flight`. It has a cause for each minute that it's behind.
pub data Inbound { flight: FlightId, ready: Minute, causes: List<Cause> }

// When it would have been ready on a perfect day.
pub fn Inbound.due(self) -> Minute { @ready - @causes.size }

// `pause` is how long the aircraft or crew needs after it lands.
pub fn Trip.inbound(self, pause: Size) -> Inbound {
  claim result.comes_off(self, pause)

  Inbound { flight: @flight.id, ready: @landed + pause, causes: @late.map(minute => minute.cause) }
}

// It's behind by just the trip's late minutes, each with the cause that it had there.
pub spec fn Inbound.comes_off(self, trip: Trip, pause: Size) -> Bool {
  @ready == trip.landed + pause and @carries_part_of(trip, pause)
}

// The same, or it's behind by just the first of those minutes.
pub spec fn Inbound.carries_part_of(self, trip: Trip, pause: Size) -> Bool {
  @flight == trip.flight.id
    and @ready - @causes.size == trip.flight.departs + trip.flight.duration + pause
    and @causes.size <= trip.late.size
    and every i, cause in @causes { cause == trip.late[i].cause }
}

// Each is none if it starts its day with this flight.
pub data Needs { aircraft: Inbound? = none, crew: Inbound? = none }

// Whether both would have been ready by this minute on a perfect day. If not, the timetable itself
// is at fault, and there would be late minutes with no cause.
pub fn Needs.are_due_by(self, minute: Minute) -> Bool {
  (@aircraft?.due() else minute) <= minute and (@crew?.due() else minute) <= minute
}

pub fn fly(flight: Flight, needs: Needs, weather: Weather) -> Trip {
  proved require needs.are_due_by(flight.departs)
  claim result.flight == flight
  claim if needs.aircraft is some(aircraft) { result.left >= aircraft.ready }
  claim if needs.crew is some(crew) { result.left >= crew.ready }
  claim every minute in result.late { is_fair(minute, flight, needs, weather) }
  claim every minute in result.late { flight.departs <= minute.at < result.landed }
  claim result.obeys(needs, weather)

  var late = List<LateMinute>(), now = flight.departs
  while hold_at_gate(flight, needs, weather, now) is some(minute) {
    late.push(minute)
    now += 1
  }

  left = now
  now += flight.duration
  while weather.obstacle(flight.id, flight.to, now, circling_gap) is some(closure) {
    late.push(LateMinute { at: now, reason: :circling, cause: :storm(closure.storm) })
    now += 1
  }

  Trip { flight, left, landed: now, late }
}

// Why the flight can't leave at this minute. If there are several reasons, the first takes the
// blame.
fn hold_at_gate(flight: Flight, needs: Needs, weather: Weather, at: Minute) -> LateMinute? {
  proved require needs.are_due_by(at)
  claim if result is some(minute) { minute.at == at and is_fair(minute, flight, needs, weather) }
  claim result?.reason == first_reason(flight, needs, weather, at)

  if needs.aircraft is some(aircraft) and at < aircraft.ready {
    cause = aircraft.causes[at - aircraft.due()]
    return LateMinute { at, reason: :aircraft(aircraft.flight), cause }
  }

  if needs.crew is some(crew) and at < crew.ready {
    return LateMinute { at, reason: :crew(crew.flight), cause: crew.causes[at - crew.due()] }
  }

  if weather.jams.get(flight.id) is some(stuck) and at < flight.departs + stuck {
    return LateMinute { at, reason: :baggage, cause: :baggage }
  }

  if weather.obstacle(flight.id, flight.from, at, gate_gap) is some(here) {
    return LateMinute { at, reason: :storm_here, cause: :storm(here.storm) }
  }

  ahead = try weather.obstacle_ahead(flight.id, flight.to, at, at + flight.duration)
  LateMinute { at, reason: :storm_ahead, cause: :storm(ahead.storm) }
}

// A trip leaves at the first minute when nothing holds it, and lands at the first when it may. Each
// minute that it loses goes to the first reason that applies.
pub spec fn Trip.obeys(self, needs: Needs, weather: Weather) -> Bool {
  first_reason(@flight, needs, weather, @left) is none
    and not must_circle(@flight, weather, @landed)
    and every minute in @late {
      is_fair(minute, @flight, needs, weather)
        and if minute.reason == :circling {
          must_circle(@flight, weather, minute.at)
        } else {
          first_reason(@flight, needs, weather, minute.at) == minute.reason
        }
    }
}

// The order of blame: its aircraft, its crew, its baggage, a storm here, a storm ahead.
spec fn first_reason(flight: Flight, needs: Needs, weather: Weather, at: Int) -> Reason? {
  if needs.aircraft is some(aircraft) and at < aircraft.ready { return :aircraft(aircraft.flight) }
  if needs.crew is some(crew) and at < crew.ready { return :crew(crew.flight) }
  if weather.jams.get(flight.id) is some(jam) and at < flight.departs + jam { return :baggage }
  if weather.is_shut(flight.id, flight.from, at, 180, at) { return :storm_here }
  if weather.is_shut(flight.id, flight.to, at + flight.duration, 180, at) { return :storm_ahead }
  none
}

spec fn must_circle(flight: Flight, weather: Weather, at: Int) -> Bool {
  weather.is_shut(flight.id, flight.to, at, 45, at)
}

// Those rules leave no choice of when to leave or to land.
pub proof fn times_are_settled(a: Trip, b: Trip, needs: Needs, weather: Weather) {
  require a.flight == b.flight and a.obeys(needs, weather) and b.obeys(needs, weather)
  claim a.left == b.left and a.landed == b.landed

  is_no_later(a, b, needs, weather)
  is_no_later(b, a, needs, weather)
}

// If `a` were later, it would have lost the very minute at which `b` went.
proof fn is_no_later(a: Trip, b: Trip, needs: Needs, weather: Weather) {
  require a.flight == b.flight and a.obeys(needs, weather) and b.obeys(needs, weather)
  claim a.left <= b.left
  claim if a.left == b.left { a.landed <= b.landed }

  prove if b.left < a.left { a.late[b.left - b.flight.departs].at == b.left }
  prove if b.left == a.left and b.landed < a.landed { a.late[b.late.size].at == b.landed }
}

// A flight never leaves or lands sooner for being given an aircraft that's ready later than its
// own.
pub proof fn later_aircraft_is_no_help(
  planned: Trip,
  flown: Trip,
  needs: Needs,
  got: Inbound?,
  weather: Weather,
) {
  require planned.flight == flown.flight and planned.obeys(needs, weather)
  require flown.obeys(Needs { ..needs, aircraft: got }, weather)
  require if needs.aircraft is some(own) { got is some(late) and own.ready <= late.ready }
  claim planned.left <= flown.left and planned.landed <= flown.landed

  prove if flown.left < planned.left {
    planned.late[flown.left - flown.flight.departs].at == flown.left
  }

  prove if flown.landed < planned.landed { planned.late[flown.late.size].at == flown.landed }
}

// Nothing is blamed unless it was really in the way, and a minute that's passed on keeps its cause.
spec fn is_fair(minute: LateMinute, flight: Flight, needs: Needs, weather: Weather) -> Bool {
  match minute.reason {
    :aircraft(id) => is_passed_on(minute, id, needs.aircraft)
    :crew(id) => is_passed_on(minute, id, needs.crew)
    :baggage =>
      minute.cause == :baggage and minute.at < flight.departs + (weather.jams.get(flight.id) else 0)
    :storm_here =>
      weather.is_shut_by(minute.cause, flight.id, flight.from, minute.at, 180, minute.at)
    :storm_ahead => weather.is_shut_by(
      minute.cause,
      flight.id,
      flight.to,
      minute.at + flight.duration,
      180,
      minute.at,
    )
    :circling => weather.is_shut_by(minute.cause, flight.id, flight.to, minute.at, 45, minute.at)
  }
}

// The nth minute that an aircraft or a crew is overdue has the nth of the causes that it came with.
spec fn is_passed_on(minute: LateMinute, id: FlightId, awaited: Inbound?) -> Bool {
  awaited is some(inbound)
    and inbound.flight == id
    and 0 < inbound.ready - minute.at <= inbound.causes.size
    and minute.cause == inbound.causes[inbound.causes.size - (inbound.ready - minute.at)]
}
