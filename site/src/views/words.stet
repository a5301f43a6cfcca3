// How the page names things.
import ../rules/flights { Flight }
import ../rules/itinerary { FlightId, Minute }
import ../rules/weather { Cause }

pub fn clock(minute: Minute) -> Text {
  "{(minute / 60 % 24).zero_pad(2)}:{(minute % 60).zero_pad(2)}"
}

expect clock(65) == "01:05"
expect clock(25 * 60) == "01:00"

// A length of time, in hours and any minutes that are left over.
pub fn length(minutes: Int, hour_unit: Str = "h", minute_unit: Str = "min") -> Text {
  hours = "{minutes / 60} {hour_unit}"
  if minutes % 60 == 0 { hours } else { "{hours} {minutes % 60} {minute_unit}" }
}

expect length(690) == "11 h 30 min"
expect length(720) == "12 h"

// The class that gives an element a cause's color.
pub table tint(cause: Cause) -> Literal {
  :storm(:ada)   => "ada"
  :storm(:bruno) => "bruno"
  :storm(:cleo)  => "cleo"
  :baggage       => "baggage"
}

pub fn cause(of: Cause) -> Text {
  match of {
    :storm(name) => "storm {name.title}"
    :baggage => "a baggage jam"
  }
}

pub fn title(of: Cause) -> Text {
  match of {
    :storm(name) => "Storm {name.title}"
    :baggage => "Baggage jams"
  }
}

pub fn number(id: FlightId) -> Int { 101 + id }

pub fn route(flight: Flight) -> Text { "{flight.from.city} → {flight.to.city}" }
