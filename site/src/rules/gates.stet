// What's standing at the gates at some time of the day.
import ./itinerary { FlightId, Minute }
import ./logbook { Entry, Logbook }
import ./trips { Trip }
import ./weather { Weather }

// A flight has a gate from when its aircraft gets in, or else from when it should have left.
pub data Gate { flight: FlightId, has_aircraft: Bool, has_crew: Bool }

pub fn in_use(log: Logbook, minute: Minute) -> List<Gate> {
  var found = List<Gate>()
  for flight, entry in log.entries {
    if entry.trip.left <= minute { continue }
    has_aircraft = log.aircraft[entry.aircraft].current_flight(minute) == flight
    if has_aircraft or entry.trip.flight.departs <= minute {
      found.push(Gate { flight, has_aircraft, has_crew: has_crew(log, entry, minute) })
    }
  }

  found
}

// A crew that times out has no later flight, so it's at the gate once it has flown all its own.
fn has_crew(log: Logbook, entry: Entry, minute: Minute) -> Bool {
  if entry.trip.timeouts.last_where(timeout => timeout.at() <= minute) is some(latest) {
    return latest.relief_ready() <= minute
  }

  flight = entry.trip.flight.id
  (log.crews[entry.assigned.crew].current_flight(minute) else flight) == flight
}

// The flights that are kept at the gate under a clear sky in this period, longest delay first.
pub fn held_in_clear(log: Logbook, weather: Weather, from: Minute, until: Minute) -> List<Trip> {
  claim every _, entry in log.entries {
    if is_held_in_clear(entry.trip, weather, from, until) { result.has(entry.trip) }
  }

  claim every trip in result { is_held_in_clear(trip, weather, from, until) }
  claim every i in 1..result.size { result[i - 1].late.size >= result[i].late.size }

  log.entries
    .map((_, entry) => entry.trip)
    .filter(
      trip => max(trip.flight.departs, from) < min(trip.left, until)
        and trip.waits_in_clear(weather)
    )
    .sorted_by(trip => -trip.delay())
}

spec fn is_held_in_clear(trip: Trip, weather: Weather, from: Minute, until: Minute) -> Bool {
  (any at in from..until { trip.flight.departs <= at < trip.left })
    and every at in trip.flight.departs..=trip.left { not weather.is_stormy(trip.flight.from, at) }
}
