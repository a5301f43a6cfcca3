// Where and when a day's late minutes were spent.
import ./airports { Airport }
import ./blame { Blame }
import ./itinerary { Minute }
import ./logbook { Logbook }
import ./trips { LateMinute }

// A minute of circling is lost at the far end, and any other at the gate, since that's where the
// travelers spend it. That includes one that's held back for a storm ahead, though on purpose
// ancestry.stet has its onset at the storm's airport. Each list is in order of time.
pub fn by_airport(log: Logbook) -> Map<Airport, List<LateMinute>> {
  var lost = Map<Airport, List<LateMinute>>()
  for _, entry in log.entries {
    flight = entry.trip.flight
    for minute in entry.trip.late {
      airport = if minute.reason == :circling { flight.to } else { flight.from }
      lost.get_or_insert(airport, []).push(minute)
    }
  }

  for _, edit minutes in lost { minutes.sort_by(minute => minute.at) }
  lost
}

// The minutes that are lost in each of `count` periods, which are `length` minutes long.
pub fn by_period(log: Logbook, start: Minute, length: Int, count: Size) -> List<Blame> {
  var periods = List.filled(count, List<LateMinute>())
  for _, entry in log.entries {
    for minute in entry.trip.late {
      period = (minute.at - start).floor_div(length)
      if 0 <= period < count { periods[period].push(minute) }
    }
  }

  periods.map(minutes => Blame(minutes))
}
