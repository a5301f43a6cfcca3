// What a day's logbook and its list of rescues have to show, however the dispatchers went about it.
// None of this runs. `fly_day` is proved to meet it. Throughout, `earlier` is the entries that were
// in the logbook before the flight in question.
import ./airports { Airport }
import ./dispatch { Rescue }
import ./duty { DutyLimit }
import ./flights { Flight }
import ./logbook { Assignment, Entry, Logbook, keeps_causes }
import ./swaps { Departure, Swap }
import ./trips { Inbound, Needs, Trip }
import ./weather { Weather }

// A flight leaves on another aircraft than its line's only if some rescue names it.
pub spec fn reports_every_change(rescues: [Rescue], flown: [Entry]) -> Bool {
  every i, entry in flown {
    entry.aircraft == own_aircraft(entry.trip.flight.line, flown[..i]) or any rescue in rescues {
      rescue.flight == entry.trip.flight.id or rescue.lender == entry.trip.flight.id
    }
  }
}

// The crews that began the day are the `planned` ones of the timetable, and then the `reserves`.
pub spec fn has_right_crews(
  flown: [Entry],
  planned: Size,
  reserves: [Airport],
  weather: Weather,
) -> Bool {
  every i, entry in flown {
    may_assign(entry.assigned, entry.trip, flown[..i], planned, reserves, weather)
      and is_flown_as_assigned(entry, flown[..i], planned + reserves.size)
  }
}

// A flight is given its own crew, or else an unused reserve from its airport that's worth using.
pub spec fn may_assign(
  assigned: Assignment,
  trip: Trip,
  earlier: [Entry],
  planned: Size,
  reserves: [Airport],
  weather: Weather,
) -> Bool {
  saved = assigned.reserve_saved else return assigned.crew == own_crew(trip.flight.crew, earlier)
  planned <= assigned.crew < planned + reserves.size
    and reserves[assigned.crew - planned] == trip.flight.from
    and is_unused(assigned.crew, earlier)
    and saved >= 30
    and would_lose(
      trip.flight,
      trip.late.size + saved,
      own_crew(trip.flight.crew, earlier),
      trip.limit,
      earlier,
      weather,
    )
}

// On its own aircraft and with this crew and limit, the flight would be at least this late.
pub spec fn would_lose(
  flight: Flight,
  minutes: Int,
  crew: Size,
  limit: DutyLimit,
  earlier: [Entry],
  weather: Weather,
) -> Bool {
  any trip: Trip {
    trip.flight == flight
      and trip.limit == limit
      and keeps_to_plan(trip, crew, earlier, weather)
      and trip.late.size >= minutes
  }
}

pub spec fn is_unused(crew: Size, earlier: [Entry]) -> Bool {
  every entry in earlier { entry.crew != crew and entry.assigned.crew != crew }
}

// After a time-out it's flown by a relief, which is none of the `listed` crews that began the day,
// and has had no other flight.
pub spec fn is_flown_as_assigned(entry: Entry, earlier: [Entry], listed: Int) -> Bool {
  if entry.trip.timeouts.is_empty() { return entry.crew == entry.assigned.crew }
  entry.crew >= listed and every other in earlier { other.crew != entry.crew }
}

// The day is a series of steps. Each is a flight as planned, a flight on a spare, or two flights
// that swap, and `rescues` reports just the steps of the last two kinds.
pub spec fn accounts_for(rescues: [Rescue], flown: [Entry], lines: Size, weather: Weather) -> Bool {
  if flown.is_empty() { return rescues.is_empty() }
  (last, reported) = (flown.size - 1, rescues.size - 1)
  if is_as_planned(flown[last], flown[..last], weather)
      and accounts_for(rescues, flown[..last], lines, weather) {
    return true
  }

  rescue = rescues.last() else return false
  if rescue.lender is none {
    is_spare(rescue, flown[last], flown[..last], lines, weather)
      and accounts_for(rescues[..reported], flown[..last], lines, weather)
  } else {
    last > 0
      and is_swap(rescue, flown[last - 1], flown[last], flown[..last - 1], weather)
      and accounts_for(rescues[..reported], flown[..last - 1], lines, weather)
  }
}

spec fn is_as_planned(entry: Entry, earlier: [Entry], weather: Weather) -> Bool {
  entry.aircraft == own_aircraft(entry.trip.flight.line, earlier)
    and keeps_to_plan(entry.trip, entry.assigned.crew, earlier, weather)
}

pub spec fn keeps_to_plan(trip: Trip, crew: Size, earlier: [Entry], weather: Weather) -> Bool {
  any plan: Departure {
    is_real(plan, crew, earlier) and plan.would_be(trip, weather)
  }
}

// A spare is an aircraft that no line has.
spec fn is_spare(
  rescue: Rescue,
  entry: Entry,
  earlier: [Entry],
  lines: Size,
  weather: Weather,
) -> Bool {
  rescue.flight == entry.trip.flight.id
    and rescue.cost == 0
    and (every line in 0..lines { own_aircraft(line, earlier) != entry.aircraft })
    and is_worth_a_spare(
      entry.trip, entry.aircraft, entry.assigned.crew, rescue.saved, earlier, weather,
    )
}

pub spec fn is_worth_a_spare(
  trip: Trip,
  aircraft: Size,
  crew: Size,
  saved: Int,
  earlier: [Entry],
  weather: Weather,
) -> Bool {
  opaque

  any plan: Departure {
    is_real(plan, crew, earlier) and any spare: Inbound? {
      is_aircraft(spare, aircraft, earlier)
        and swaps.is_good_spare(trip, saved, plan, spare, weather)
    }
  }
}

spec fn is_swap(
  rescue: Rescue,
  first: Entry,
  second: Entry,
  earlier: [Entry],
  weather: Weather,
) -> Bool {
  rescue.flight == first.trip.flight.id
    and rescue.lender == second.trip.flight.id
    and first.aircraft == own_aircraft(second.trip.flight.line, earlier)
    and second.aircraft == own_aircraft(first.trip.flight.line, earlier)
    and second.assigned == Assignment { crew: own_crew(second.trip.flight.crew, earlier) }
    and is_worth_swapping(
      first.trip, second.trip, first.assigned.crew, rescue.saved, rescue.cost, earlier, weather,
    )
}

pub spec fn is_worth_swapping(
  first: Trip,
  second: Trip,
  crew: Size,
  saved: Int,
  cost: Size,
  earlier: [Entry],
  weather: Weather,
) -> Bool {
  opaque

  any stuck: Departure {
    is_real(stuck, crew, earlier) and any lender: Departure {
      is_real(lender, own_crew(second.flight.crew, earlier), earlier)
        and swaps.is_good_swap(first, second, saved, cost, stuck, lender, weather)
    }
  }
}

// A line has the aircraft that last flew it, or at first the one with its own number.
pub spec fn own_aircraft(line: Size, earlier: [Entry]) -> Size {
  earlier.filter(entry => entry.trip.flight.line == line).last()?.aircraft else line
}

// In the same way, a crew's flights stay with whichever crew flew the last of them.
pub spec fn own_crew(planned: Size, earlier: [Entry]) -> Size {
  earlier.filter(entry => entry.trip.flight.crew == planned).last()?.crew else planned
}

// What it waits for are its own aircraft and this crew, as their last flights really left them.
pub spec fn is_real(plan: Departure, crew: Size, earlier: [Entry]) -> Bool {
  is_aircraft(plan.needs.aircraft, own_aircraft(plan.flight.line, earlier), earlier)
    and is_crew(plan.needs.crew, crew, earlier)
    and plan.needs.duty == earlier.filter(entry => entry.crew == crew).last()?.trip.duty
}

pub spec fn is_aircraft(awaited: Inbound?, number: Size, earlier: [Entry]) -> Bool {
  is_after(awaited, earlier.filter(entry => entry.aircraft == number), 35)
}

pub spec fn is_crew(awaited: Inbound?, number: Size, earlier: [Entry]) -> Bool {
  is_after(awaited, earlier.filter(entry => entry.crew == number), 30)
}

spec fn is_after(awaited: Inbound?, flown: [Entry], pause: Size) -> Bool {
  last = flown.last() else return awaited is none
  awaited is some(inbound) and inbound.comes_off(last.trip, pause)
}

// The dispatcher cites these lemmas.

pub proof fn hides_no_change(rescues: [Rescue], flown: [Entry], lines: Size, weather: Weather) {
  require accounts_for(rescues, flown, lines, weather)
  claim reports_every_change(rescues, flown)
}

pub proof fn plan_keeps_causes(log: Logbook, trip: Trip, crew: Size, weather: Weather) {
  require keeps_to_plan(trip, crew, log.entries.values(), weather)
  claim keeps_causes(trip, log.entries)
}

pub proof fn spare_keeps_causes(
  log: Logbook,
  trip: Trip,
  aircraft: Size,
  crew: Size,
  saved: Int,
  weather: Weather,
) {
  require is_worth_a_spare(trip, aircraft, crew, saved, log.entries.values(), weather)
  claim keeps_causes(trip, log.entries)
}

pub proof fn swap_keeps_causes(log: Logbook, trade: Swap, crew: Size, weather: Weather) {
  require is_worth_swapping(
    trade.first,
    trade.second,
    crew,
    trade.saved,
    trade.cost,
    log.entries.values(),
    weather,
  )
  claim keeps_causes(trade.first, log.entries) and keeps_causes(trade.second, log.entries)

  spec other = own_crew(trade.second.flight.crew, log.entries.values())
  prove every stuck: Departure {
    every lender: Departure {
      if is_real(stuck, crew, log.entries.values())
          and is_real(lender, other, log.entries.values())
          and swaps.is_good_swap(
            trade.first, trade.second, trade.saved, trade.cost, stuck, lender, weather,
          ) {
        keeps_causes(trade.first, log.entries) and keeps_causes(trade.second, log.entries)
      }
    }
  } by {
    rescued_keeps_causes(log, trade.first, stuck, crew, lender.needs.aircraft, weather)
    lender_keeps_causes(log, trade.second, stuck, crew, lender, other, weather)
  }
}

proof fn rescued_keeps_causes(
  log: Logbook,
  trip: Trip,
  stuck: Departure,
  crew: Size,
  stand_in: Inbound?,
  weather: Weather,
) {
  require is_real(stuck, crew, log.entries.values()) and trip.flight == stuck.flight
  require swaps.is_rescued(trip, stuck.needs, stand_in, weather)
  claim keeps_causes(trip, log.entries)
}

// Each of a lender's minutes is from one of two trips, and both of those keep their causes.
proof fn lender_keeps_causes(
  log: Logbook,
  trip: Trip,
  stuck: Departure,
  crew: Size,
  lender: Departure,
  other: Size,
  weather: Weather,
) {
  require is_real(stuck, crew, log.entries.values())
    and is_real(lender, other, log.entries.values())
  require stuck.flight.departs <= lender.flight.departs and trip.flight == lender.flight
  require swaps.has_lent(trip, lender, stuck.needs.aircraft, weather)
  claim keeps_causes(trip, log.entries)

  prove every anyway: Trip {
    if lender.would_be(anyway, weather) { keeps_causes(anyway, log.entries) }
  }

  prove every flown: Trip {
    if flown.flight == lender.flight
        and flown.obeys(Needs { ..lender.needs, aircraft: stuck.needs.aircraft }, weather) {
      keeps_causes(flown, log.entries)
    }
  }

  prove every anyway: Trip {
    every flown: Trip {
      if anyway.flight == trip.flight
          and trip.joins(anyway, flown)
          and keeps_causes(anyway, log.entries)
          and keeps_causes(flown, log.entries) {
        keeps_causes(trip, log.entries)
      }
    }
  }
}
