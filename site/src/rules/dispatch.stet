// Flies a whole day. It's quick enough to do again whenever someone moves a storm, so the page
// never has to patch up a day that's half flown.
import ./airports { Airport }
import ./audit
import ./flights { Flight }
import ./itinerary { FlightId, Itinerary }
import ./logbook { Assignment, Entry, Logbook, keeps_causes }
import ./swaps { Departure, Swap, least_saving }
import ./timetable { Roster }
import ./trips { Inbound, Needs, Trip }
import ./weather { Weather }

// Dispatchers don't use up a reserve crew for less than this many minutes.
pub const least_reserve_saving = 30

// A flight that left on another aircraft, which was either the `lender`'s or a spare. `saved` is
// the saving in all, after the minutes that it `cost` the lender.
pub data Rescue { flight: FlightId, lender: FlightId?, saved: Int, cost: Size = 0 }

// What it saved the rescued flight itself.
pub fn Rescue.gain(self) -> Int {
  claim result - @cost == @saved

  @saved + @cost
}

pub data Day { log: Logbook, rescues: List<Rescue> }

pub fn Day.late_minutes(self) -> Int { @log.entries.map((_, entry) => entry.trip.delay()).sum() }

// The aircraft are numbered by the lines that they start on, and then come the spares. The
// crews are the roster's, then the reserves, and then any reliefs.
pub fn fly_day(
  roster: Roster,
  weather: Weather,
  spares: [Airport] = [],
  reserves: [Airport] = [],
  may_swap: Bool = true,
) -> Day {
  claim result.log.starts_at(roster.lines + spares, roster.crews + reserves)

  // Every flight of the roster is flown, and no other.
  claim every flight in roster.flights { result.log.entries.has(flight.id) }
  claim every _, entry in result.log.entries { roster.flights.has(entry.trip.flight) }

  // Every crew is held to the roster's limit, and none leaves on a flight that can't land within
  // it.
  claim result.log.limit == roster.limit
  claim every _, entry in result.log.entries {
    entry.trip.left + entry.trip.flight.duration <= entry.trip.duty + roster.limit
  }

  // Each flight obeys the weather, and waits for the aircraft and crew that it really has. Each
  // swap and spare is reported, and saves what it says, which is ten minutes or more.
  claim audit.accounts_for(result.rescues, result.log.entries.values(), roster.lines.size, weather)

  claim audit.reports_every_change(result.rescues, result.log.entries.values())

  // A flight has its own crew, or a reserve that's used once, or after a time-out a new relief.
  claim audit.has_right_crews(result.log.entries.values(), roster.crews.size, reserves, weather)
  claim if not may_swap {
    every rescue in result.rescues { rescue.lender is none }
  }

  var desk = Desk {
    roster: proof_only(roster),
    weather: proof_only(weather),
    spares: proof_only(spares),
    reserves: proof_only(reserves),
    log: Logbook(roster.lines + spares, roster.crews + reserves, roster.limit),
    waiting: roster.flights.sorted_by(flight => flight.departs),
    aircraft_of_line: List.filled_by(roster.lines.size, line => line),
    crew_in_place_of: List.filled_by(roster.crews.size, crew => crew),
    spare_aircraft: List.filled_by(spares.size, spare => roster.lines.size + spare),
    on_call: List.filled_by(reserves.size, reserve => roster.crews.size + reserve),
  }

  while not desk.waiting.is_empty() {
    invariant desk.is_in_order()

    desk.dispatch_next(weather, may_swap) catch _ { panic("the timetable strands a flight") }
  }

  proof audit.hides_no_change(desk.rescues, desk.flown(), roster.lines.size, weather)
  Day { log: desk.log, rescues: desk.rescues }
}

// `waiting` has the flights that are still to be flown, in the order that they're due to leave.
// `spare_aircraft` has those that no line is counting on, and `on_call` the reserves that haven't
// been used. The first four fields let claims name the day's inputs, and aren't stored.
type Desk {
  roster: ProofOnly<Roster>,
  weather: ProofOnly<Weather>,
  spares: ProofOnly<List<Airport>>,
  reserves: ProofOnly<List<Airport>>,
  log: Logbook,
  waiting: List<Flight>,
  aircraft_of_line: List<Size>,
  crew_in_place_of: List<Size>,
  spare_aircraft: List<Size>,
  on_call: List<Size>,
  rescues: List<Rescue> = [],
}
  claim @log.starts_at(@roster.lines + @spares, @roster.crews + @reserves)
  claim every flight in @roster.flights { @log.entries.has(flight.id) or @waiting.has(flight) }
  claim every flight in @waiting { @roster.flights.has(flight) }
  claim every _, entry in @log.entries { @roster.flights.has(entry.trip.flight) }

// How a flight would go on a spare, as a Swap is for a trade. `slot` is the spare's place in
// `spare_aircraft`.
data SparePlan { slot: Size, trip: Trip, saved: Int }

// Which aircraft a flight leaves on, and how it then goes.
type Plan = as_planned(Trip) | on_spare(SparePlan) | swapped(Swap)

fn Plan.trip(self) -> read Trip {
  match self {
    :as_planned(trip) => trip
    :on_spare(spare_plan) => spare_plan.trip
    :swapped(trade) => trade.first
  }
}

// The flight's own delay, and what it costs any lender.
fn Plan.total_delay(self) -> Int {
  @trip().delay() + if self is :swapped(trade) { trade.cost } else { 0 }
}

fn Desk.dispatch_next(edit self, weather: Weather, may_swap: Bool) {
  proved require @is_in_order() and identical(weather, @weather)
  claim if succeeds { @is_in_order() }
  claim if not may_swap and (old self).has_no_swaps() { @has_no_swaps() }

  (plan, assigned) = @choose_crew(@waiting[0], weather, may_swap)
  match plan {
    :on_spare(spare_plan) => @send_on_spare(spare_plan, assigned)
    :swapped(trade) => @send_swapped(trade, assigned)
    :as_planned(trip) => {
      proof audit.plan_keeps_causes(@log, trip, assigned.crew, weather)
      @send(trip, assigned)
    }
  }
}

// Weighs the flight's best plan with its own crew against its best with a reserve.
fn Desk.choose_crew(self, flight: Flight, weather: Weather, may_swap: Bool) -> (Plan, Assignment) {
  proved require @knows_lines() and @knows_crews() and identical(weather, @weather)
  claim result.0.trip().flight == flight and (may_swap or result.0 is not :swapped(_))
  claim @may_follow(result.0, result.1.crew) and @may_assign(result.1, result.0.trip())

  own = @crew_in_place_of[flight.crew]
  usual = @best_plan(flight, own, weather, may_swap)
  if @on_call.first_where(crew => @log.crews[crew].home == flight.from) is some(reserve) {
    fresh = @best_plan(flight, reserve, weather, may_swap)
    saved = usual.total_delay() - fresh.total_delay()
    if saved >= least_reserve_saving {
      return (fresh, Assignment { crew: reserve, reserve_saved: saved })
    }
  }

  (usual, Assignment { crew: own })
}

fn Desk.best_plan(self, flight: Flight, crew: Size, weather: Weather, may_swap: Bool) -> Plan {
  proved require @knows_lines() and @knows_crews() and identical(weather, @weather)
  claim result.trip().flight == flight and (may_swap or result is not :swapped(_))
  claim @may_follow(result, crew)
  claim audit.would_lose(flight, result.total_delay(), crew, @log.limit, @flown(), weather)

  next = @departure(flight, crew)
  planned = next.as_planned(weather)
  is_stuck = planned.late.any(minute => minute.reason is :aircraft(_))
  best_spare = if is_stuck { @find_spare(next, crew, planned, weather) } else { none }
  best_swap = if is_stuck and may_swap { @find_swap(next, crew, weather) } else { none }
  if best_spare is some(spare_plan) and spare_plan.saved >= (best_swap?.saved else 0) {
    :on_spare(spare_plan)
  } else if best_swap is some(trade) {
    :swapped(trade)
  } else {
    :as_planned(planned)
  }
}

fn Desk.departure(self, flight: Flight, crew: Size) -> Departure {
  proved require @knows_lines()
  claim result.flight == flight and audit.is_real(result, crew, @flown())
  claim result.needs.limit == @log.limit

  aircraft = @inbound(@log.aircraft[@aircraft_of_line[flight.line]])
  needs = Needs {
    aircraft,
    crew: @inbound(@log.crews[crew]),
    duty: @log.duty_of(crew),
    limit: @log.limit,
  }

  Departure { flight, needs }
}

fn Desk.inbound(self, route: Itinerary) -> Inbound? {
  claim every number, other in @log.aircraft {
    if identical(other, route) { audit.is_aircraft(result, number, @flown()) }
  }

  claim every number, other in @log.crews {
    if identical(other, route) { audit.is_crew(result, number, @flown()) }
  }

  last = try route.legs.last()
  @log.trip(last.flight).inbound(route.pause)
}

fn Desk.find_spare(
  self,
  stuck: Departure,
  crew: Size,
  planned: Trip,
  weather: Weather,
) -> SparePlan? {
  proved require identical(weather, @weather) and audit.is_real(stuck, crew, @flown())
  proved require stuck.would_be(planned, weather) and stuck.needs.limit == @log.limit
  claim if result is some(spare_plan) {
    spare_plan.trip.flight == stuck.flight and @may_use(spare_plan, crew)
  }

  var found = List<SparePlan>()
  for slot, spare in @spare_aircraft {
    invariant every spare_plan in found {
      spare_plan.trip.flight == stuck.flight and @may_use(spare_plan, crew)
    }

    route = @log.aircraft[spare]
    if route.airport() != stuck.flight.from { continue }
    trip = stuck.with_earlier(@inbound(route), weather) else continue
    saved = planned.delay() - trip.delay()
    if saved >= least_saving { found.push(SparePlan { slot, trip, saved }) }
  }

  found.max_by(spare_plan => spare_plan.saved)
}

// A flight can only lend its aircraft once all that it depends on has been flown. That way the
// saving is what really happens, and not an estimate.
fn Desk.find_swap(self, stuck: Departure, crew: Size, weather: Weather) -> Swap? {
  proved require identical(weather, @weather) and audit.is_real(stuck, crew, @flown())
  proved require @knows_lines() and @knows_crews() and stuck.needs.limit == @log.limit
  claim if result is some(trade) {
    trade.first.flight == stuck.flight and @may_make(trade, crew)
  }

  var found = List<Swap>(), busy_lines = Set<Size>(), busy_crews = Set.of([stuck.flight.crew])
  for other in @waiting {
    invariant busy_crews.has(stuck.flight.crew)
    invariant every trade in found {
      trade.first.flight == stuck.flight and @may_make(trade, crew)
    }

    is_next = not busy_lines.has(other.line) and not busy_crews.has(other.crew)
    busy_lines.add(other.line)
    busy_crews.add(other.crew)
    if not is_next or other.from != stuck.flight.from { continue }
    lender = @departure(other, @crew_in_place_of[other.crew])
    if swaps.consider(stuck, lender, weather) is some(trade) { found.push(trade) }
  }

  found.max_by(trade => trade.saved)
}

// The late aircraft becomes the spare, once it gets in.
fn Desk.send_on_spare(edit self, spare_plan: SparePlan, assigned: Assignment) {
  proved require @roster.flights.has(spare_plan.trip.flight)
    and @may_assign(assigned, spare_plan.trip)
  proved require @is_in_order() and @may_use(spare_plan, assigned.crew)
  claim if succeeds { @is_in_order() }

  proof audit.spare_keeps_causes(
    @log,
    spare_plan.trip,
    @spare_aircraft[spare_plan.slot],
    assigned.crew,
    spare_plan.saved,
    @weather,
  )
  swap(edit @spare_aircraft[spare_plan.slot], edit @aircraft_of_line[spare_plan.trip.flight.line])
  @rescues.push(Rescue { flight: spare_plan.trip.flight.id, lender: none, saved: spare_plan.saved })
  @send(spare_plan.trip, assigned)
}

// Each aircraft flies the rest of the other's line.
fn Desk.send_swapped(edit self, trade: Swap, assigned: Assignment) {
  proved require @roster.flights.has(trade.first.flight) and @may_assign(assigned, trade.first)
  proved require @is_in_order() and @may_make(trade, assigned.crew)
  claim if succeeds { @is_in_order() }

  proof audit.swap_keeps_causes(@log, trade, assigned.crew, @weather)
  (first, second) = (trade.first.flight, trade.second.flight)
  @aircraft_of_line.swap(first.line, second.line)
  @rescues.push(Rescue {
    flight: first.id,
    lender: second.id,
    saved: trade.saved,
    cost: trade.cost,
  })

  @send(trade.first, assigned)
  @send(trade.second, Assignment { crew: @crew_in_place_of[second.crew] })
}

// Whichever crew flies it has the rest of its crew's flights too.
fn Desk.send(edit self, trip: Trip, assigned: Assignment) {
  proved require @roster.flights.has(trip.flight) and keeps_causes(trip, @log.entries)
  proved require @knows_crews() and @may_assign(assigned, trip) and trip.limit == @log.limit
  claim every id, entry in old @log.entries { @log.entries.get(id) == entry }
  claim @aircraft_of_line == old @aircraft_of_line
    and @spare_aircraft == old @spare_aircraft
    and @rescues == old @rescues
    and @log.limit == old @log.limit
  claim if succeeds {
    trip.flight.line < @aircraft_of_line.size
      and trip.flight.crew < @crew_in_place_of.size
      and @flown()
        == (old self).flown() + [
          Entry {
            trip,
            aircraft: @aircraft_of_line[trip.flight.line],
            assigned,
            crew: @crew_in_place_of[trip.flight.crew],
          },
        ]
  }

  claim if succeeds { @knows_crews() }
  claim if succeeds {
    every line: Size {
      audit.own_aircraft(line, @flown())
        == if line == trip.flight.line {
          @aircraft_of_line[line]
        } else {
          audit.own_aircraft(line, (old self).flown())
        }
    }
  }

  crew = if trip.timeouts.is_empty() { assigned.crew } else { @log.call_relief(trip.flight.from) }
  @log.record(Entry { trip, aircraft: @aircraft_of_line[trip.flight.line], assigned, crew })
  @crew_in_place_of[trip.flight.crew] = crew
  @on_call.retain(reserve => reserve != assigned.crew)
  @waiting.retain(flight => flight.id != trip.flight.id)
}

// The rest of this file is for claims, and never runs.

spec fn Desk.flown(self) -> [Entry] { @log.entries.values() }

// This holds between steps, but not halfway through a swap.
spec fn Desk.is_in_order(self) -> Bool {
  audit.accounts_for(@rescues, @flown(), @roster.lines.size, @weather)
    and @knows_lines()
    and @knows_crews()
    and are_distinct(@aircraft_of_line + @spare_aircraft)
}

spec fn Desk.knows_lines(self) -> Bool {
  @aircraft_of_line.size == @roster.lines.size
    and every line, aircraft in @aircraft_of_line { aircraft == audit.own_aircraft(line, @flown()) }
}

spec fn Desk.knows_crews(self) -> Bool {
  planned = @roster.crews.size
  audit.has_right_crews(@flown(), planned, @reserves, @weather)
    and (every number, crew in @crew_in_place_of { crew == audit.own_crew(number, @flown()) })
    and every crew in @on_call {
      planned <= crew < planned + @reserves.size and audit.is_unused(crew, @flown())
    }
}

spec fn Desk.may_assign(self, assigned: Assignment, trip: Trip) -> Bool {
  audit.may_assign(assigned, trip, @flown(), @roster.crews.size, @reserves, @weather)
}

spec fn Desk.may_follow(self, plan: Plan, crew: Size) -> Bool {
  match plan {
    :as_planned(trip) =>
      trip.limit == @log.limit and audit.keeps_to_plan(trip, crew, @flown(), @weather)
    :on_spare(spare_plan) => @may_use(spare_plan, crew)
    :swapped(trade) => @may_make(trade, crew)
  }
}

spec fn Desk.has_no_swaps(self) -> Bool {
  every rescue in @rescues { rescue.lender is none }
}

spec fn are_distinct(fleet: [Size]) -> Bool {
  every later in 0..fleet.size {
    every earlier in 0..later { fleet[earlier] != fleet[later] }
  }
}

spec fn Desk.may_use(self, spare_plan: SparePlan, crew: Size) -> Bool {
  spare_plan.slot < @spare_aircraft.size
    and spare_plan.trip.limit == @log.limit
    and audit.is_worth_a_spare(
      spare_plan.trip,
      @spare_aircraft[spare_plan.slot],
      crew,
      spare_plan.saved,
      @flown(),
      @weather,
    )
}

spec fn Desk.may_make(self, trade: Swap, crew: Size) -> Bool {
  @waiting.has(trade.second.flight)
    and trade.second.flight.crew != trade.first.flight.crew
    and trade.first.limit == @log.limit
    and trade.second.limit == @log.limit
    and audit.is_worth_swapping(
      trade.first,
      trade.second,
      crew,
      trade.saved,
      trade.cost,
      @flown(),
      @weather,
    )
}
