// A day that's small enough to work out by hand.
import ./airports { Airport }
import ./flights { Flight }
import ./timetable { Timetable }
import ./weather { Closure, Weather }

fn flight(id: Size, from: Airport, to: Airport, departs: Int, line: Size, crew: Size) -> Flight {
  Flight { id, from, to, departs, duration: 100, line, crew }
}

// Flight 0 brings Denver the aircraft for flight 1, and the crew for flight 2. Flight 3 has its own
// of both, and flight 4 carries on from flight 1.
pub fn small_timetable() -> Timetable {
  Timetable {
    flights: [
      flight(0, :ord, :den, 400, line: 0, crew: 0),
      flight(1, :den, :lax, 540, line: 0, crew: 1),
      flight(2, :den, :sea, 550, line: 1, crew: 0),
      flight(3, :den, :dfw, 660, line: 2, crew: 2),
      flight(4, :lax, :phx, 680, line: 0, crew: 1),
    ],
    lines: [:ord, :den, :den],
    crews: [:ord, :den, :den],
  }
}

// It holds flight 0 for 80 minutes.
pub fn storm_in_chicago() -> Weather {
  Weather { closures: [Closure { storm: :ada, airport: :ord, from: 390, until: 490 }] }
}
