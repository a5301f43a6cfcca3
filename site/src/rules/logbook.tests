import ./duty { usual_limit }
import ./flights { Flight }
import ./trips { Needs }
import ./weather { Weather }

fn on_time(
  id: FlightId,
  from: Airport,
  to: Airport,
  departs: Int,
  aircraft: Size,
  crew: Size,
  duty: Int = 400,
) -> Entry {
  flight = Flight { id, from, to, departs, duration: 100, line: 0, crew: 0 }
  Entry {
    trip: trips.fly(flight, Needs { duty, limit: usual_limit }, Weather {}),
    aircraft,
    assigned: Assignment { crew },
    crew,
  }
}

test "a flight is refused if its aircraft or its crew is at another airport" {
  var log = Logbook([:ord, :den], [:ord, :den], usual_limit)
  expect log.record(on_time(0, :ord, :den, 400, aircraft: 1, crew: 0)) fails Refusal.no_aircraft
  expect log.record(on_time(0, :ord, :den, 400, aircraft: 0, crew: 1)) fails Refusal.no_crew
  log.record(on_time(0, :ord, :den, 400, aircraft: 0, crew: 0))
  expect log.trip(0).landed == 500
  expect log.record(on_time(0, :den, :ord, 900, aircraft: 1, crew: 1)) fails Refusal.already_flown
}

test "a crew rests for 30 minutes, and an aircraft is turned in 35" {
  var log = Logbook([:ord, :den], [:ord, :den], usual_limit)
  log.record(on_time(0, :ord, :den, 400, aircraft: 0, crew: 0))
  expect log.record(on_time(1, :den, :lax, 529, aircraft: 1, crew: 0)) fails Refusal.no_crew
  log.record(on_time(1, :den, :lax, 530, aircraft: 1, crew: 0))
  expect log.record(on_time(2, :den, :sea, 534, aircraft: 0, crew: 1)) fails Refusal.no_aircraft
  log.record(on_time(2, :den, :sea, 535, aircraft: 0, crew: 1))
  expect log.entries.size == 3
}

test "a crew can't start its duty afresh, and a relief is a new crew that starts where it's called" {
  var log = Logbook([:ord], [:ord], usual_limit)
  log.record(on_time(0, :ord, :den, 400, aircraft: 0, crew: 0))
  expect log.record(
    on_time(1, :den, :lax, 1100, aircraft: 0, crew: 0, duty: 1100)
  ) fails Refusal.another_duty
  expect (log.call_relief(:sea), log.call_relief(:den)) == (1, 2)
  expect log.record(
    on_time(1, :den, :lax, 1100, aircraft: 0, crew: 1, duty: 1100)
  ) fails Refusal.no_crew
  log.record(on_time(1, :den, :lax, 1100, aircraft: 0, crew: 2, duty: 1100))
  expect [0, 1, 2].map(crew => log.duty_of(crew)) == [some(400), none, some(1100)]
}
