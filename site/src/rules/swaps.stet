// Weighs the two ways to rescue a flight whose aircraft is late: a trade, or a spare.
import ./flights { Flight }
import ./trips { Inbound, Needs, Trip, fly }
import ./weather { Weather }

// Changing gates is a nuisance, so dispatchers don't do it for less than this many minutes.
pub const least_saving = 10

// A flight that's next for both its aircraft and its crew.
pub data Departure { flight: Flight, needs: Needs } where needs.suit(flight)

pub fn Departure.as_planned(self, weather: Weather) -> Trip { fly(@flight, @needs, weather) }

// How it would go with an aircraft that's ready before its own, or none if `other` isn't. It's only
// waiting because its own aircraft is late, so what's left of the wait keeps those causes.
pub fn Departure.with_earlier(self, other: Inbound?, weather: Weather) -> Trip? {
  claim (result is not none)
    == (@needs.aircraft is some(own) and ready_with(own, other) < own.ready)
  claim if result is some(trip) {
    trip.flight == @flight and is_rescued(trip, @needs, other, weather)
  }

  own = try @needs.aircraft
  ready = max(own.due(), other?.ready else own.due())
  if ready >= own.ready { return none }
  aircraft = Inbound { flight: own.flight, ready, causes: own.causes[..ready - own.due()] }
  fly(@flight, Needs { ..@needs, aircraft }, weather)
}

// Two flights, as they go once they've traded aircraft. `saved` is what the two save together, and
// `cost` is what the second loses by it.
pub type Swap {
  pub readonly first: Trip,
  pub readonly second: Trip,
  pub readonly saved: Int,
  pub readonly cost: Size,
}
  claim @saved >= 10 and @second.timeouts.is_empty()

// Gives `first` the aircraft of `second`, which leaves no earlier, if that's worth doing.
pub fn consider(first: Departure, second: Departure, weather: Weather) -> Swap? {
  claim if result is some(swap) {
    swap.first.flight == first.flight and swap.second.flight == second.flight
  }

  claim if result is some(swap) {
    swap.first.delay() + swap.second.delay() + swap.saved
      == first.as_planned(weather).delay() + second.as_planned(weather).delay()
  }

  claim if result is some(swap) {
    swap.second.delay() == second.as_planned(weather).delay() + swap.cost
  }

  // Neither flight gains by leaving before the aircraft that it's given is ready.
  claim if result is some(swap) and second.needs.aircraft is some(lent) {
    swap.first.left >= lent.ready
  }

  claim if result is some(swap) and first.needs.aircraft is some(late) {
    swap.second.left >= late.ready
  }

  // Lending never changes a minute that the lender would have spent at the gate anyway.
  claim if result is some(swap) {
    every minute in second.as_planned(weather).late {
      minute.reason == :circling or swap.second.late.has(minute)
    }
  }

  claim if result is some(swap) {
    is_good_swap(swap.first, swap.second, swap.saved, swap.cost, first, second, weather)
  }

  // It's refused only if it can't be done, would time the lender's crew out, or would save less
  // than ten minutes.
  claim (result is not none)
    == (first.flight.from == second.flight.from
      and first.flight.departs <= second.flight.departs
      and first.with_earlier(second.needs.aircraft, weather) is some(helped)
      and fly(
        second.flight,
        Needs { ..second.needs, aircraft: first.needs.aircraft },
        weather,
      ).timeouts.is_empty()
      and helped.delay()
          + fly(second.flight, Needs { ..second.needs, aircraft: first.needs.aircraft }, weather)
            .delay()
          + 10
        <= first.as_planned(weather).delay() + second.as_planned(weather).delay())

  if second.flight.from != first.flight.from or second.flight.departs < first.flight.departs {
    return none
  }

  rescued = try first.with_earlier(second.needs.aircraft, weather)
  lender = fly(second.flight, Needs { ..second.needs, aircraft: first.needs.aircraft }, weather)
  if not lender.timeouts.is_empty() { return none }
  anyway = second.as_planned(weather)
  saved = first.as_planned(weather).delay() + anyway.delay() - rescued.delay() - lender.delay()
  if saved < least_saving { return none }

  // This is why the cost is never negative.
  proof trips.later_aircraft_is_no_help(anyway, lender, second.needs, first.needs.aircraft, weather)
  cost = lender.delay() - anyway.delay()
  Swap { first: rescued, second: lender.with_wait_of(anyway), saved, cost }
}

// The two flights lose `saved` minutes fewer than they would have on their own aircraft. The lender
// loses `cost` more, and so the other flight saves both amounts.
pub spec fn is_good_swap(
  first: Trip,
  second: Trip,
  saved: Int,
  cost: Size,
  stuck: Departure,
  lender: Departure,
  weather: Weather,
) -> Bool {
  saved >= 10
    and first.flight == stuck.flight
    and second.flight == lender.flight
    and stuck.flight.departs <= lender.flight.departs
    and is_rescued(first, stuck.needs, lender.needs.aircraft, weather)
    and second.timeouts.is_empty()
    and has_lent(second, lender, stuck.needs.aircraft, weather)
    and any a: Trip {
      stuck.would_be(a, weather) and any b: Trip {
        lender.would_be(b, weather)
          and a.late.size + b.late.size == first.late.size + second.late.size + saved
          and second.late.size == b.late.size + cost
      }
    }
}

pub spec fn is_good_spare(
  trip: Trip,
  saved: Int,
  stuck: Departure,
  spare: Inbound?,
  weather: Weather,
) -> Bool {
  saved >= 10
    and trip.flight == stuck.flight
    and is_rescued(trip, stuck.needs, spare, weather)
    and any planned: Trip {
      stuck.would_be(planned, weather) and planned.late.size == trip.late.size + saved
    }
}

// This is how it would go on its own aircraft.
pub spec fn Departure.would_be(self, trip: Trip, weather: Weather) -> Bool {
  trip.flight == @flight and trip.obeys(@needs, weather)
}

// The trip goes as if its own aircraft's delay had ended when the stand-in was ready.
pub spec fn is_rescued(trip: Trip, needs: Needs, stand_in: Inbound?, weather: Weather) -> Bool {
  needs.aircraft is some(own) and any rest: Inbound {
    rest.flight == own.flight
      and rest.ready == ready_with(own, stand_in)
      and rest.ready < own.ready
      and rest.causes == own.causes[..own.causes.size - (own.ready - rest.ready)]
      and trip.obeys(Needs { ..needs, aircraft: rest }, weather)
  }
}

// A lender keeps the wait that it would have had on its own aircraft. Its times and its later
// minutes are those of any flight that has the aircraft that it `got`.
pub spec fn has_lent(trip: Trip, lender: Departure, got: Inbound?, weather: Weather) -> Bool {
  any anyway: Trip {
    lender.would_be(anyway, weather) and any flown: Trip {
      flown.obeys(Needs { ..lender.needs, aircraft: got }, weather) and trip.joins(anyway, flown)
    }
  }
}

spec fn ready_with(own: Inbound, stand_in: Inbound?) -> Int {
  due = own.ready - own.causes.size
  if stand_in is some(other) { max(due, other.ready) } else { due }
}
