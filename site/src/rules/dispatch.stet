// Flies a whole day. It's quick enough to do again whenever someone moves a storm, so the page
// never has to patch up a day that's half flown.
import ./airports { Airport }
import ./flights { Flight }
import ./itinerary { FlightId, Itinerary }
import ./logbook { Logbook }
import ./swaps { Departure, Swap, least_saving }
import ./timetable { Timetable }
import ./trips { Inbound, Needs, Trip }
import ./weather { Weather }

// A flight that left on another aircraft, which was either the `lender`'s or a spare.
pub data Rescue { flight: FlightId, lender: FlightId?, saved: Int }

pub data Day { log: Logbook, rescues: List<Rescue> }

pub fn Day.late_minutes(self) -> Int { @log.entries.map((_, entry) => entry.trip.delay()).sum() }

// The aircraft are numbered by the lines that they start on, and then come the spares.
pub fn fly_day(
  timetable: Timetable,
  weather: Weather,
  spares: [Airport] = [],
  may_swap: Bool = true,
) -> Day {
  claim result.log.starts_at(timetable.lines + spares, timetable.crews)

  // Every flight of the timetable is flown, and no other.
  claim every flight in timetable.flights { result.log.entries.has(flight.id) }
  claim every _, entry in result.log.entries { timetable.flights.has(entry.trip.flight) }

  var desk = Desk {
    timetable: proof_only(timetable),
    spares: proof_only(spares),
    log: Logbook(timetable.lines + spares, timetable.crews),
    waiting: timetable.flights.sorted_by(flight => flight.departs),
    aircraft_of_line: List.filled_by(timetable.lines.size, line => line),
    idle: List.filled_by(spares.size, spare => timetable.lines.size + spare),
  }

  while not desk.waiting.is_empty() {
    desk.dispatch_next(weather, may_swap) catch _ { panic("the timetable strands a flight") }
  }

  Day { log: desk.log, rescues: desk.rescues }
}

// `waiting` has the flights that are still to be flown, in the order that they're due to leave.
type Desk {
  timetable: ProofOnly<Timetable>,
  spares: ProofOnly<List<Airport>>,
  log: Logbook,
  waiting: List<Flight>,
  aircraft_of_line: List<Size>,
  idle: List<Size>,
  rescues: List<Rescue> = [],
}
  claim @log.starts_at(@timetable.lines + @spares, @timetable.crews)
  claim every flight in @timetable.flights { @log.entries.has(flight.id) or @waiting.has(flight) }
  claim every flight in @waiting { @timetable.flights.has(flight) }
  claim every _, entry in @log.entries { @timetable.flights.has(entry.trip.flight) }

// `slot` is the spare's place in the list of idle aircraft.
data Standby { slot: Size, trip: Trip, saved: Int }

fn Desk.dispatch_next(edit self, weather: Weather, may_swap: Bool) {
  next = @departure(@waiting[0])
  planned = next.as_planned(weather)
  is_stuck = planned.late.any(minute => minute.reason is :aircraft(_))
  best_spare = if is_stuck { @find_spare(next, planned, weather) } else { none }
  best_swap = if is_stuck and may_swap { @find_swap(next, weather) } else { none }
  if best_spare is some(spare) and spare.saved >= (best_swap?.saved else 0) {
    @send_on_spare(spare)
  } else if best_swap is some(trade) {
    @send_swapped(trade)
  } else {
    @send(planned)
  }
}

fn Desk.departure(self, flight: Flight) -> Departure {
  aircraft = @inbound(@log.aircraft[@aircraft_of_line[flight.line]])
  Departure { flight, needs: Needs { aircraft, crew: @inbound(@log.crews[flight.crew]) } }
}

fn Desk.inbound(self, route: Itinerary) -> Inbound? {
  last = try route.legs.last()
  @log.trip(last.flight).inbound(route.pause)
}

fn Desk.find_spare(self, stuck: Departure, planned: Trip, weather: Weather) -> Standby? {
  claim if result is some(spare) { spare.trip.flight == stuck.flight }

  var found = List<Standby>()
  for slot, aircraft in @idle {
    route = @log.aircraft[aircraft]
    if route.airport() != stuck.flight.from { continue }
    trip = stuck.with_earlier(@inbound(route), weather) else continue
    saved = planned.delay() - trip.delay()
    if saved >= least_saving { found.push(Standby { slot, trip, saved }) }
  }

  found.max_by(spare => spare.saved)
}

// A flight can only lend its aircraft once all that it depends on has been flown. That way the
// saving is what really happens, and not an estimate.
fn Desk.find_swap(self, stuck: Departure, weather: Weather) -> Swap? {
  claim if result is some(trade) {
    trade.first.flight == stuck.flight and @waiting.has(trade.second.flight)
  }

  var found = List<Swap>(), busy_lines = Set<Size>(), busy_crews = Set<Size>()
  for other in @waiting {
    is_next = not busy_lines.has(other.line) and not busy_crews.has(other.crew)
    busy_lines.add(other.line)
    busy_crews.add(other.crew)
    if not is_next or other.from != stuck.flight.from { continue }
    if swaps.consider(stuck, @departure(other), weather) is some(trade) { found.push(trade) }
  }

  found.max_by(trade => trade.saved)
}

// The late aircraft becomes the spare, once it gets in.
fn Desk.send_on_spare(edit self, spare: Standby) {
  proved require @timetable.flights.has(spare.trip.flight)

  swap(edit @idle[spare.slot], edit @aircraft_of_line[spare.trip.flight.line])
  @rescues.push(Rescue { flight: spare.trip.flight.id, lender: none, saved: spare.saved })
  @send(spare.trip)
}

// Each aircraft flies the rest of the other's line.
fn Desk.send_swapped(edit self, trade: Swap) {
  proved require @timetable.flights.has(trade.first.flight)
  proved require @timetable.flights.has(trade.second.flight)

  (first, second) = (trade.first.flight, trade.second.flight)
  @aircraft_of_line.swap(first.line, second.line)
  @rescues.push(Rescue { flight: first.id, lender: second.id, saved: trade.saved })
  @send(trade.first)
  @send(trade.second)
}

fn Desk.send(edit self, trip: Trip) {
  proved require @timetable.flights.has(trip.flight)

  @log.record(trip, @aircraft_of_line[trip.flight.line])
  @waiting.retain(flight => flight.id != trip.flight.id)
}
