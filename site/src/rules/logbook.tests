import ./flights { Flight }
import ./trips { Needs }
import ./weather { Weather }

fn on_time(id: FlightId, from: Airport, to: Airport, departs: Int, crew: Size) -> Trip {
  trips.fly(Flight { id, from, to, departs, duration: 100, line: 0, crew }, Needs {}, Weather {})
}

test "a flight is refused if its aircraft or its crew is at another airport" {
  var log = Logbook([:ord, :den], [:ord, :den])
  expect log.record(on_time(0, :ord, :den, 400, crew: 0), 1) fails Refusal.no_aircraft
  expect log.record(on_time(0, :ord, :den, 400, crew: 1), 0) fails Refusal.no_crew
  log.record(on_time(0, :ord, :den, 400, crew: 0), 0)
  expect log.trip(0).landed == 500
  expect log.record(on_time(0, :den, :ord, 900, crew: 1), 1) fails Refusal.already_flown
}

test "a crew rests for 30 minutes, and an aircraft is turned in 35" {
  var log = Logbook([:ord, :den], [:ord, :den])
  log.record(on_time(0, :ord, :den, 400, crew: 0), 0)
  expect log.record(on_time(1, :den, :lax, 529, crew: 0), 1) fails Refusal.no_crew
  log.record(on_time(1, :den, :lax, 530, crew: 0), 1)
  expect log.record(on_time(2, :den, :sea, 534, crew: 1), 0) fails Refusal.no_aircraft
  log.record(on_time(2, :den, :sea, 535, crew: 1), 0)
  expect log.entries.size == 3
}
