import ./flights { Flight }
import ./trips { Needs }
import ./weather { Weather }

fn on_time(
  id: FlightId,
  from: Airport,
  to: Airport,
  departs: Int,
  aircraft: Size,
  crew: Size,
) -> Entry {
  flight = Flight { id, from, to, departs, duration: 100, line: 0, crew: 0 }
  Entry { trip: trips.fly(flight, Needs {}, Weather {}), aircraft, crew }
}

test "a flight is refused if its aircraft or its crew is at another airport" {
  var log = Logbook([:ord, :den], [:ord, :den])
  expect log.record(on_time(0, :ord, :den, 400, aircraft: 1, crew: 0)) fails Refusal.no_aircraft
  expect log.record(on_time(0, :ord, :den, 400, aircraft: 0, crew: 1)) fails Refusal.no_crew
  log.record(on_time(0, :ord, :den, 400, aircraft: 0, crew: 0))
  expect log.trip(0).landed == 500
  expect log.record(on_time(0, :den, :ord, 900, aircraft: 1, crew: 1)) fails Refusal.already_flown
}

test "a crew rests for 30 minutes, and an aircraft is turned in 35" {
  var log = Logbook([:ord, :den], [:ord, :den])
  log.record(on_time(0, :ord, :den, 400, aircraft: 0, crew: 0))
  expect log.record(on_time(1, :den, :lax, 529, aircraft: 1, crew: 0)) fails Refusal.no_crew
  log.record(on_time(1, :den, :lax, 530, aircraft: 1, crew: 0))
  expect log.record(on_time(2, :den, :sea, 534, aircraft: 0, crew: 1)) fails Refusal.no_aircraft
  log.record(on_time(2, :den, :sea, 535, aircraft: 0, crew: 1))
  expect log.entries.size == 3
}
