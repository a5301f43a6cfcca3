// Flies one flight, a minute at a time, and writes down why it lost each minute that it did.
import ./airports { Airport }
import ./duty { DutyLimit, Timeout, duty_at, is_last_minute, last_minute_to_relief }
import ./flights { Flight }
import ./itinerary { FlightId, Leg, Minute }
import ./weather { Cause, Weather, circling_gap, gate_gap }

// What a flight was waiting for. The first two name the late flight that was bringing it. A
// relief has the last minute when the crew that it replaces could have left.
pub type Reason =
  | aircraft(FlightId)
  | crew(FlightId)
  | relief(Minute)
  | baggage
  | storm_here
  | storm_ahead
  | circling

// `cause` is what started the trouble, however many flights ago that was.
pub data LateMinute { at: Minute, reason: Reason, cause: Cause }

// `duty` is when the duty began of the crew that flew it, after any `timeouts`, and `limit` is how
// long that may last.
pub type Trip {
  pub readonly flight: Flight,
  pub readonly left: Minute,
  pub readonly landed: Minute,
  pub readonly late: List<LateMinute>,
  pub readonly duty: Minute,
  pub readonly limit: DutyLimit,
  pub readonly timeouts: List<Timeout>,
}
  claim @left >= @flight.departs and @landed >= @left + @flight.duration
  // There's one entry, and so one cause, for each minute by which it lands late.
  claim @late.size == @landed - (@flight.departs + @flight.duration)
  // No minute is entered twice.
  claim every i in 1..@late.size { @late[i - 1].at < @late[i].at }
  // First come the minutes at the gate, and then those that it spent circling.
  claim every i, minute in @late {
    if @flight.departs + i < @left {
      minute.at == @flight.departs + i and minute.reason != :circling
    } else {
      minute.at == @flight.departs + @flight.duration + i and minute.reason == :circling
    }
  }
  // Its crew is on duty when it leaves, and has the hours to land it.
  claim @duty <= @left and @left + @flight.duration <= @duty + @limit
  // Waiting for a relief has the cause of the last minute before the crew timed out.
  claim every minute in @late {
    if minute.reason is :relief(last) {
      @flight.departs <= last < minute.at < @left
        and @late[last - @flight.departs].cause == minute.cause
    }
  }

pub fn Trip.delay(self) -> Size {
  claim result == @landed - @flight.departs - @flight.duration

  @late.size
}

// The minutes that it has lost so far.
pub fn Trip.late_by(self, now: Minute) -> [LateMinute] {
  claim result == @late.filter(minute => minute.at <= now)

  @late[..@late.partition_point(minute => minute.at <= now)]
}

// Whether there's no storm over its own airport for as long as it's kept at the gate.
pub fn Trip.waits_in_clear(self, weather: Weather) -> Bool {
  claim result == every at in @flight.departs..=@left { not weather.is_stormy(@flight.from, at) }

  prove every at in @flight.departs..@left { @late[at - @flight.departs].at == at }
  not @late_by(@left).any(minute => weather.is_stormy(@flight.from, minute.at))
    and not weather.is_stormy(@flight.from, @left)
}

pub fn Trip.leg(self) -> Leg {
  claim result.flight == @flight.id and result.from == @flight.from and result.to == @flight.to
  claim result.left == @left and result.landed == @landed

  Leg { flight: @flight.id, from: @flight.from, to: @flight.to, left: @left, landed: @landed }
}

// The same trip, except that its minutes are `planned`'s for as long as that is at the gate.
pub fn Trip.with_wait_of(self, planned: Trip) -> Trip {
  proved require planned.flight == @flight and planned.left <= @left
  proved require every minute in @late { minute.reason is not :relief(_) }
  claim result.joins(planned, self)

  waited = planned.left - @flight.departs
  Trip { ..self, late: planned.late[..waited] + @late[waited..] }
}

// An aircraft or a crew that comes in on `flight`. It has a cause for each minute that it's behind.
pub data Inbound { flight: FlightId, ready: Minute, causes: List<Cause> }

// When it would have been ready on a perfect day.
pub fn Inbound.due(self) -> Minute { @ready - @causes.size }

fn Inbound.is_due_by(self, minute: Minute) -> Bool { i128(@ready) - @causes.size <= minute }

// `pause` is how long the aircraft or crew needs after it lands.
pub fn Trip.inbound(self, pause: Size) -> Inbound {
  claim result.comes_off(self, pause)

  Inbound { flight: @flight.id, ready: @landed + pause, causes: @late.map(minute => minute.cause) }
}

// Each is none if it starts its day with this flight. `duty` is when the crew's began, and `limit`
// is for that crew and any relief.
pub data Needs {
  aircraft: Inbound? = none,
  crew: Inbound? = none,
  duty: Minute? = none,
  limit: DutyLimit,
}

pub fn Needs.duty_for(self, flight: Flight) -> Minute { @duty else flight.departs }

// Whether both would have been ready by this minute on a perfect day. If not, the timetable itself
// is at fault, and there would be late minutes with no cause.
pub fn Needs.are_due_by(self, minute: Minute) -> Bool {
  (@aircraft?.is_due_by(minute) else true) and (@crew?.is_due_by(minute) else true)
}

// The same, and on a perfect day its crew would have had the hours for it, as would any relief.
pub fn Needs.suit(self, flight: Flight) -> Bool {
  began = i128(@duty_for(flight))
  @are_due_by(flight.departs)
    and began <= max(flight.departs, @crew?.ready else flight.departs)
    and max(began, flight.departs) + flight.duration <= began + @limit
}

pub fn fly(flight: Flight, needs: Needs, weather: Weather) -> Trip {
  proved require needs.suit(flight)
  claim result.flight == flight and result.limit == needs.limit
  claim if needs.aircraft is some(aircraft) { result.left >= aircraft.ready }
  claim if needs.crew is some(crew) and result.timeouts.is_empty() { result.left >= crew.ready }
  claim if result.timeouts.is_empty() { result.duty == (needs.duty else flight.departs) }
  claim every minute in result.late { is_fair(minute, flight, needs, weather) }
  claim every minute in result.late { flight.departs <= minute.at < result.landed }
  claim result.obeys(needs, weather)

  var late = List<LateMinute>(), now = flight.departs
  var timeouts = List<Timeout>(), began = needs.duty_for(flight)
  while hold_at_gate(flight, needs, timeouts.last(), weather, now) is some(minute) {
    invariant late.size == now - flight.departs and is_latest(timeouts.last(), flight, needs, now)
    invariant began == duty_at(flight, needs.duty_for(flight), needs.limit, now)
      and now + flight.duration <= began + needs.limit
    invariant if timeouts.last() is some(latest) {
      flight.departs <= latest.leave_by < now
        and late[latest.leave_by - flight.departs].cause == latest.cause
        and is_last_minute(flight, needs.duty_for(flight), needs.limit, latest.leave_by)
    }

    late.push(minute)
    if now + flight.duration == began + needs.limit {
      timeout = Timeout { began, leave_by: now, cause: minute.cause }
      timeouts.push(timeout)
      began = timeout.relief_ready()
    }

    now += 1
  }

  left = now
  now += flight.duration
  while weather.obstacle(flight.id, flight.to, now, circling_gap) is some(closure) {
    late.push(LateMinute { at: now, reason: :circling, cause: :storm(closure.storm) })
    now += 1
  }

  Trip { flight, left, landed: now, late, duty: began, limit: needs.limit, timeouts }
}

// Why the flight can't leave at this minute. If there are several reasons, the first takes the
// blame. `latest` is its last time-out so far.
fn hold_at_gate(
  flight: Flight,
  needs: Needs,
  latest: Timeout?,
  weather: Weather,
  at: Minute,
) -> LateMinute? {
  proved require needs.are_due_by(at) and is_latest(latest, flight, needs, at)
  claim if result is some(minute) and minute.reason is :relief(last) {
    latest is some(timeout) and last == timeout.leave_by and minute.cause == timeout.cause
  }

  claim if result is some(minute) { minute.at == at and is_fair(minute, flight, needs, weather) }
  claim result?.reason == first_reason(flight, needs, weather, at)

  if needs.aircraft is some(aircraft) and at < aircraft.ready {
    cause = aircraft.causes[at - aircraft.due()]
    return LateMinute { at, reason: :aircraft(aircraft.flight), cause }
  }

  if latest is some(timeout) and at < timeout.relief_ready() {
    return LateMinute { at, reason: :relief(timeout.leave_by), cause: timeout.cause }
  }

  if latest is none and needs.crew is some(crew) and at < crew.ready {
    return LateMinute { at, reason: :crew(crew.flight), cause: crew.causes[at - crew.due()] }
  }

  if weather.jams.get(flight.id) is some(stuck) and at < flight.departs + stuck {
    return LateMinute { at, reason: :baggage, cause: :baggage }
  }

  if weather.obstacle(flight.id, flight.from, at, gate_gap) is some(here) {
    return LateMinute { at, reason: :storm_here, cause: :storm(here.storm) }
  }

  ahead = try weather.obstacle_ahead(flight.id, flight.to, at, at + flight.duration)
  LateMinute { at, reason: :storm_ahead, cause: :storm(ahead.storm) }
}

// The rest of this file is for claims, and never runs.

// It has the times and crew of `flown`. Each minute is `planned`'s until that leaves, and then
// `flown`'s.
pub spec fn Trip.joins(self, planned: Trip, flown: Trip) -> Bool {
  @flight == flown.flight
    and @left == flown.left
    and @landed == flown.landed
    and @duty == flown.duty
    and @limit == flown.limit
    and @timeouts == flown.timeouts
    and planned.left <= @left
    and every i, minute in @late {
      minute == if @flight.departs + i < planned.left { planned.late[i] } else { flown.late[i] }
    }
}

// It's behind by just the trip's late minutes, each with the cause that it had there.
pub spec fn Inbound.comes_off(self, trip: Trip, pause: Size) -> Bool {
  @ready == trip.landed + pause and @carries_part_of(trip, pause)
}

// The same, or it's behind by just the first of those minutes.
pub spec fn Inbound.carries_part_of(self, trip: Trip, pause: Size) -> Bool {
  @flight == trip.flight.id
    and @ready - @causes.size == trip.flight.departs + trip.flight.duration + pause
    and @causes.size <= trip.late.size
    and every i, cause in @causes { cause == trip.late[i].cause }
}

spec fn is_latest(latest: Timeout?, flight: Flight, needs: Needs, at: Int) -> Bool {
  first = needs.duty_for(flight)
  timeout = latest else return duty_at(flight, first, needs.limit, at) == first
  relieved = timeout.leave_by + last_minute_to_relief
  first < relieved and duty_at(flight, first, needs.limit, at) == relieved
}

// A trip leaves at the first minute when nothing holds it, and lands at the first when it may. Each
// minute that it loses goes to the first reason that applies.
pub spec fn Trip.obeys(self, needs: Needs, weather: Weather) -> Bool {
  first_reason(@flight, needs, weather, @left) is none
    and not must_circle(@flight, weather, @landed)
    and @limit == needs.limit
    and @changes_crews(needs.duty_for(@flight))
    and every minute in @late {
      is_fair(minute, @flight, needs, weather)
        and if minute.reason == :circling {
          must_circle(@flight, weather, minute.at)
        } else {
          first_reason(@flight, needs, weather, minute.at) == minute.reason
        }
    }
}

// A crew times out just when the flight is held in its last minute, and the last relief flies it.
spec fn Trip.changes_crews(self, first: Int) -> Bool {
  @duty == duty_at(@flight, first, @limit, @left)
    and @timeouts.is_empty() == (@duty == first)
    and @timeouts.map(timeout => timeout.leave_by)
      == range_list(@flight.departs, @left).filter(at => is_last_minute(@flight, first, @limit, at))
    and every timeout in @timeouts {
      timeout.began + @limit == timeout.leave_by + @flight.duration
    }
}

// The order of blame: its aircraft, its crew or a relief, its baggage, a storm here, a storm ahead.
spec fn first_reason(flight: Flight, needs: Needs, weather: Weather, at: Int) -> Reason? {
  if needs.aircraft is some(aircraft) and at < aircraft.ready { return :aircraft(aircraft.flight) }
  began = duty_at(flight, needs.duty_for(flight), needs.limit, at)
  if began != needs.duty_for(flight) {
    // A proof's numbers have no limit, so this has to say that the minute fits in a Reason.
    last = began - last_minute_to_relief
    if at < began and Int.min_value() <= last <= Int.max_value() { return :relief(last) }
  } else if needs.crew is some(crew) and at < crew.ready {
    return :crew(crew.flight)
  }

  if weather.jams.get(flight.id) is some(jam) and at < flight.departs + jam { return :baggage }
  if weather.is_shut(flight.id, flight.from, at, 180, at) { return :storm_here }
  if weather.is_shut(flight.id, flight.to, at + flight.duration, 180, at) { return :storm_ahead }
  none
}

spec fn must_circle(flight: Flight, weather: Weather, at: Int) -> Bool {
  weather.is_shut(flight.id, flight.to, at, 45, at)
}

// Nothing is blamed unless it was really in the way, and a minute that's passed on keeps its cause.
spec fn is_fair(minute: LateMinute, flight: Flight, needs: Needs, weather: Weather) -> Bool {
  match minute.reason {
    :aircraft(id) => is_passed_on(minute, id, needs.aircraft)
    :crew(id) => is_passed_on(minute, id, needs.crew)
    :relief(last) => is_last_minute(flight, needs.duty_for(flight), needs.limit, last)
      and last < minute.at < last + last_minute_to_relief
    :baggage =>
      minute.cause == :baggage and minute.at < flight.departs + (weather.jams.get(flight.id) else 0)
    :storm_here =>
      weather.is_shut_by(minute.cause, flight.id, flight.from, minute.at, 180, minute.at)
    :storm_ahead => weather.is_shut_by(
      minute.cause,
      flight.id,
      flight.to,
      minute.at + flight.duration,
      180,
      minute.at,
    )
    :circling => weather.is_shut_by(minute.cause, flight.id, flight.to, minute.at, 45, minute.at)
  }
}

// The nth minute that an aircraft or a crew is overdue has the nth of the causes that it came with.
spec fn is_passed_on(minute: LateMinute, id: FlightId, awaited: Inbound?) -> Bool {
  awaited is some(inbound)
    and inbound.flight == id
    and 0 < inbound.ready - minute.at <= inbound.causes.size
    and minute.cause == inbound.causes[inbound.causes.size - (inbound.ready - minute.at)]
}

// Those rules leave no choice of when to leave or to land.
pub proof fn times_are_settled(a: Trip, b: Trip, needs: Needs, weather: Weather) {
  require a.flight == b.flight and a.obeys(needs, weather) and b.obeys(needs, weather)
  claim a.left == b.left and a.landed == b.landed

  is_no_later(a, b, needs, weather)
  is_no_later(b, a, needs, weather)
}

// If `a` were later, it would have lost the very minute at which `b` went.
proof fn is_no_later(a: Trip, b: Trip, needs: Needs, weather: Weather) {
  require a.flight == b.flight and a.obeys(needs, weather) and b.obeys(needs, weather)
  claim a.left <= b.left
  claim if a.left == b.left { a.landed <= b.landed }

  prove if b.left < a.left { a.late[b.left - b.flight.departs].at == b.left }
  prove if b.left == a.left and b.landed < a.landed { a.late[b.late.size].at == b.landed }
}

// A flight never leaves or lands sooner for being given an aircraft that's ready later than its
// own.
pub proof fn later_aircraft_is_no_help(
  planned: Trip,
  flown: Trip,
  needs: Needs,
  got: Inbound?,
  weather: Weather,
) {
  require planned.flight == flown.flight and planned.obeys(needs, weather)
  require flown.obeys(Needs { ..needs, aircraft: got }, weather)
  require if needs.aircraft is some(own) { got is some(late) and own.ready <= late.ready }
  claim planned.left <= flown.left and planned.landed <= flown.landed

  prove if flown.left < planned.left {
    planned.late[flown.left - flown.flight.departs].at == flown.left
  }

  prove if flown.landed < planned.landed { planned.late[flown.late.size].at == flown.landed }
}
