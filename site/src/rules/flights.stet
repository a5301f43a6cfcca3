// What the timetable promises.
import ./airports { Airport }
import ./itinerary { FlightId, Minute }

// The least time that an aircraft and a crew need on the ground between two flights.
pub const turn_minutes = 35
pub const rest_minutes = 30

pub type FlyingTime = Int where it > 0

// A `line` is a chain of flights that's meant for one aircraft, and `crew` is the crew that the
// flight is meant for. The logbook says which aircraft and crew really flew it.
pub data Flight {
  id: FlightId,
  from: Airport,
  to: Airport,
  departs: Minute,
  duration: FlyingTime,
  line: Size,
  crew: Size,
}

pub fn Flight.arrives(self) -> Minute { @departs + @duration }
