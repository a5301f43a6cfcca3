// What's standing at the gates at one moment of the day.
import ./itinerary { FlightId, Minute }
import ./logbook { Logbook }

// A flight has a gate from when its aircraft gets in, or else from when it should have left.
pub data Gate { flight: FlightId, has_aircraft: Bool, has_crew: Bool }

pub fn in_use(log: Logbook, minute: Minute) -> List<Gate> {
  var found = List<Gate>()
  for flight, entry in log.entries {
    if entry.trip.left <= minute { continue }
    has_aircraft = log.aircraft[entry.aircraft].current_flight(minute) == flight
    has_crew = log.crews[entry.trip.flight.crew].current_flight(minute) == flight
    if has_aircraft or entry.trip.flight.departs <= minute {
      found.push(Gate { flight, has_aircraft, has_crew })
    }
  }

  found
}
