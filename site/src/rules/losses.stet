// Where a day's late minutes were spent.
import ./airports { Airport }
import ./logbook { Logbook }
import ./trips { LateMinute }

// A minute of circling is lost at the far end, and any other at the gate. Each list is in order of
// time.
pub fn by_airport(log: Logbook) -> Map<Airport, List<LateMinute>> {
  var lost = Map<Airport, List<LateMinute>>()
  for _, entry in log.entries {
    flight = entry.trip.flight
    for minute in entry.trip.late {
      airport = if minute.reason == :circling { flight.to } else { flight.from }
      lost.get_or_insert(airport, []).push(minute)
    }
  }

  for _, edit minutes in lost { minutes.sort_by(minute => minute.at) }
  lost
}
