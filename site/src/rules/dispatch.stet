// Flies a whole day. It's quick enough to do again whenever someone moves a storm, so the page
// never has to patch up a day that's half flown.
import ./airports { Airport }
import ./audit
import ./flights { Flight }
import ./itinerary { FlightId, Itinerary }
import ./logbook { Entry, Logbook, keeps_causes }
import ./swaps { Departure, Swap, least_saving }
import ./timetable { Timetable }
import ./trips { Inbound, Needs, Trip }
import ./weather { Weather }

// A flight that left on another aircraft, which was either the `lender`'s or a spare. `saved` is
// the saving in all, after the minutes that it `cost` the lender.
pub data Rescue { flight: FlightId, lender: FlightId?, saved: Int, cost: Size = 0 }

// What it saved the rescued flight itself.
pub fn Rescue.gain(self) -> Int {
  claim result - @cost == @saved

  @saved + @cost
}

pub data Day { log: Logbook, rescues: List<Rescue> }

pub fn Day.late_minutes(self) -> Int { @log.entries.map((_, entry) => entry.trip.delay()).sum() }

// The aircraft are numbered by the lines that they start on, and then come the spares.
pub fn fly_day(
  timetable: Timetable,
  weather: Weather,
  spares: [Airport] = [],
  may_swap: Bool = true,
) -> Day {
  claim result.log.starts_at(timetable.lines + spares, timetable.crews)

  // Every flight of the timetable is flown, and no other.
  claim every flight in timetable.flights { result.log.entries.has(flight.id) }
  claim every _, entry in result.log.entries { timetable.flights.has(entry.trip.flight) }

  // Each flight obeys the weather, and waits for the aircraft and crew that it really has. Each
  // swap and spare is reported, and saves what it says, which is ten minutes or more.
  claim audit.accounts_for(
    result.rescues,
    result.log.entries.values(),
    timetable.lines.size,
    weather,
  )

  claim audit.reports_every_change(result.rescues, result.log.entries.values())
  claim audit.has_right_crews(result.log.entries.values(), timetable.crews.size)
  claim if not may_swap {
    every rescue in result.rescues { rescue.lender is none }
  }

  var desk = Desk {
    timetable: proof_only(timetable),
    weather: proof_only(weather),
    spares: proof_only(spares),
    log: Logbook(timetable.lines + spares, timetable.crews),
    waiting: timetable.flights.sorted_by(flight => flight.departs),
    aircraft_of_line: List.filled_by(timetable.lines.size, line => line),
    crew_in_place_of: List.filled_by(timetable.crews.size, crew => crew),
    idle: List.filled_by(spares.size, spare => timetable.lines.size + spare),
  }

  while not desk.waiting.is_empty() {
    invariant desk.is_in_order()

    desk.dispatch_next(weather, may_swap) catch _ { panic("the timetable strands a flight") }
  }

  proof audit.hides_no_change(desk.rescues, desk.flown(), timetable.lines.size, weather)
  Day { log: desk.log, rescues: desk.rescues }
}

// `waiting` has the flights that are still to be flown, in the order that they're due to leave. The
// first three fields let claims name the day's inputs, and aren't stored.
type Desk {
  timetable: ProofOnly<Timetable>,
  weather: ProofOnly<Weather>,
  spares: ProofOnly<List<Airport>>,
  log: Logbook,
  waiting: List<Flight>,
  aircraft_of_line: List<Size>,
  crew_in_place_of: List<Size>,
  idle: List<Size>,
  rescues: List<Rescue> = [],
}
  claim @log.starts_at(@timetable.lines + @spares, @timetable.crews)
  claim every flight in @timetable.flights { @log.entries.has(flight.id) or @waiting.has(flight) }
  claim every flight in @waiting { @timetable.flights.has(flight) }
  claim every _, entry in @log.entries { @timetable.flights.has(entry.trip.flight) }

spec fn Desk.flown(self) -> [Entry] { @log.entries.values() }

// This holds between steps, but not halfway through a swap.
spec fn Desk.is_in_order(self) -> Bool {
  audit.accounts_for(@rescues, @flown(), @timetable.lines.size, @weather)
    and @knows_lines()
    and @knows_crews()
    and audit.has_right_crews(@flown(), @timetable.crews.size)
    and are_distinct(@aircraft_of_line + @idle)
}

spec fn Desk.knows_lines(self) -> Bool {
  @aircraft_of_line.size == @timetable.lines.size
    and every line, aircraft in @aircraft_of_line { aircraft == audit.own_aircraft(line, @flown()) }
}

spec fn Desk.knows_crews(self) -> Bool {
  every planned, crew in @crew_in_place_of { crew == audit.own_crew(planned, @flown()) }
}

spec fn Desk.has_no_swaps(self) -> Bool {
  every rescue in @rescues { rescue.lender is none }
}

spec fn are_distinct(fleet: [Size]) -> Bool {
  every later in 0..fleet.size {
    every earlier in 0..later { fleet[earlier] != fleet[later] }
  }
}

spec fn Desk.may_use(self, spare: Standby, crew: Size) -> Bool {
  spare.slot < @idle.size
    and audit.is_worth_a_spare(spare.trip, @idle[spare.slot], crew, spare.saved, @flown(), @weather)
}

spec fn Desk.may_make(self, trade: Swap, crew: Size) -> Bool {
  @waiting.has(trade.second.flight)
    and audit.is_worth_swapping(
      trade.first,
      trade.second,
      crew,
      trade.saved,
      trade.cost,
      @flown(),
      @weather,
    )
}

// `slot` is the spare's place in the list of idle aircraft.
data Standby { slot: Size, trip: Trip, saved: Int }

fn Desk.dispatch_next(edit self, weather: Weather, may_swap: Bool) {
  proved require @is_in_order() and identical(weather, @weather)
  claim if succeeds { @is_in_order() }
  claim if not may_swap and (old self).has_no_swaps() { @has_no_swaps() }

  crew = @crew_in_place_of[@waiting[0].crew]
  next = @departure(@waiting[0], crew)
  planned = next.as_planned(weather)
  is_stuck = planned.late.any(minute => minute.reason is :aircraft(_))
  best_spare = if is_stuck { @find_spare(next, crew, planned, weather) } else { none }
  best_swap = if is_stuck and may_swap { @find_swap(next, crew, weather) } else { none }
  if best_spare is some(spare) and spare.saved >= (best_swap?.saved else 0) {
    @send_on_spare(spare, crew)
  } else if best_swap is some(trade) {
    @send_swapped(trade, crew)
  } else {
    proof audit.plan_keeps_causes(@log, planned, crew, weather)
    @send(planned, crew)
  }
}

fn Desk.departure(self, flight: Flight, crew: Size) -> Departure {
  proved require @knows_lines()
  claim result.flight == flight and audit.is_real(result, crew, @flown())

  aircraft = @inbound(@log.aircraft[@aircraft_of_line[flight.line]])
  needs = Needs { aircraft, crew: @inbound(@log.crews[crew]), duty: @log.duty_of(crew) }
  Departure { flight, needs }
}

fn Desk.inbound(self, route: Itinerary) -> Inbound? {
  claim every number, other in @log.aircraft {
    if identical(other, route) { audit.is_aircraft(result, number, @flown()) }
  }

  claim every number, other in @log.crews {
    if identical(other, route) { audit.is_crew(result, number, @flown()) }
  }

  last = try route.legs.last()
  @log.trip(last.flight).inbound(route.pause)
}

fn Desk.find_spare(
  self,
  stuck: Departure,
  crew: Size,
  planned: Trip,
  weather: Weather,
) -> Standby? {
  proved require identical(weather, @weather) and audit.is_real(stuck, crew, @flown())
  proved require stuck.would_be(planned, weather)
  claim if result is some(spare) { spare.trip.flight == stuck.flight and @may_use(spare, crew) }

  var found = List<Standby>()
  for slot, aircraft in @idle {
    invariant every spare in found { spare.trip.flight == stuck.flight and @may_use(spare, crew) }

    route = @log.aircraft[aircraft]
    if route.airport() != stuck.flight.from { continue }
    trip = stuck.with_earlier(@inbound(route), weather) else continue
    saved = planned.delay() - trip.delay()
    if saved >= least_saving { found.push(Standby { slot, trip, saved }) }
  }

  found.max_by(spare => spare.saved)
}

// A flight can only lend its aircraft once all that it depends on has been flown. That way the
// saving is what really happens, and not an estimate.
fn Desk.find_swap(self, stuck: Departure, crew: Size, weather: Weather) -> Swap? {
  proved require identical(weather, @weather) and audit.is_real(stuck, crew, @flown())
  proved require @knows_lines() and @knows_crews()
  claim if result is some(trade) {
    trade.first.flight == stuck.flight and @may_make(trade, crew)
  }

  var found = List<Swap>(), busy_lines = Set<Size>(), busy_crews = Set<Size>()
  for other in @waiting {
    invariant every trade in found {
      trade.first.flight == stuck.flight and @may_make(trade, crew)
    }

    is_next = not busy_lines.has(other.line) and not busy_crews.has(other.crew)
    busy_lines.add(other.line)
    busy_crews.add(other.crew)
    if not is_next or other.from != stuck.flight.from { continue }
    lender = @departure(other, @crew_in_place_of[other.crew])
    if swaps.consider(stuck, lender, weather) is some(trade) { found.push(trade) }
  }

  found.max_by(trade => trade.saved)
}

// The late aircraft becomes the spare, once it gets in.
fn Desk.send_on_spare(edit self, spare: Standby, crew: Size) {
  proved require @timetable.flights.has(spare.trip.flight)
  proved require @is_in_order() and @may_use(spare, crew)
  claim if succeeds { @is_in_order() }

  proof audit.spare_keeps_causes(@log, spare.trip, @idle[spare.slot], crew, spare.saved, @weather)
  swap(edit @idle[spare.slot], edit @aircraft_of_line[spare.trip.flight.line])
  @rescues.push(Rescue { flight: spare.trip.flight.id, lender: none, saved: spare.saved })
  @send(spare.trip, crew)
}

// Each aircraft flies the rest of the other's line.
fn Desk.send_swapped(edit self, trade: Swap, crew: Size) {
  proved require @timetable.flights.has(trade.first.flight)
  proved require @is_in_order() and @may_make(trade, crew)
  claim if succeeds { @is_in_order() }

  proof audit.swap_keeps_causes(@log, trade, crew, @weather)
  (first, second) = (trade.first.flight, trade.second.flight)
  @aircraft_of_line.swap(first.line, second.line)
  @rescues.push(Rescue {
    flight: first.id,
    lender: second.id,
    saved: trade.saved,
    cost: trade.cost,
  })

  @send(trade.first, crew)
  @send(trade.second, @crew_in_place_of[second.crew])
}

fn Desk.send(edit self, trip: Trip, assigned: Size) {
  proved require @timetable.flights.has(trip.flight) and keeps_causes(trip, @log.entries)
  claim every id, entry in old @log.entries { @log.entries.get(id) == entry }
  claim @aircraft_of_line == old @aircraft_of_line
    and @idle == old @idle
    and @rescues == old @rescues
  claim if succeeds {
    trip.flight.line < @aircraft_of_line.size
      and trip.flight.crew < @crew_in_place_of.size
      and @flown()
        == (old self).flown() + [
          Entry {
            trip,
            aircraft: @aircraft_of_line[trip.flight.line],
            assigned,
            crew: @crew_in_place_of[trip.flight.crew],
          },
        ]
  }

  claim if succeeds and (old self).knows_crews() { @knows_crews() }

  crew = if trip.timeouts.is_empty() { assigned } else { @log.call_relief(trip.flight.from) }
  @log.record(Entry { trip, aircraft: @aircraft_of_line[trip.flight.line], assigned, crew })
  @crew_in_place_of[trip.flight.crew] = crew
  @waiting.retain(flight => flight.id != trip.flight.id)
}
