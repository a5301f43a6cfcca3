// The first causes of delay, which are storms and jammed baggage belts.
import ./airports { Airport }
import ./itinerary { FlightId, Minute }

pub table StormName | title: Str {
  ada               | "Ada"
  bruno             | "Bruno"
  cleo              | "Cleo"
}

pub type Cause = storm(StormName) | baggage

pub const causes: List<Cause> = [:storm(:ada), :storm(:bruno), :storm(:cleo), :baggage]

// A flight gets one chance to slip through a storm in this many minutes. Those that are already
// circling go first, and the queue drains as the storm clears.
pub const gate_gap = 180
pub const circling_gap = 45
const clearing_gap = 30

pub type Gap = Int where it > 0

// A storm over one airport.
pub data Closure { storm: StormName, airport: Airport, from: Minute, until: Minute }

pub fn Closure.covers(self, airport: Airport, minute: Minute) -> Bool {
  @airport == airport and @from <= minute < @until
}

fn Closure.stops(self, flight: FlightId, airport: Airport, minute: Minute, gap: Gap) -> Bool {
  spacing = if @until - minute <= clearing_gap { clearing_gap } else { gap }

  // The prime scatters the flights' chances, so that they don't all go at once.
  @covers(airport, minute) and (minute + flight * 67) % spacing != 0
}

// `jams` says for how many minutes a flight's baggage is stuck.
pub data Weather { closures: List<Closure> = [], jams: Map<FlightId, Size> = Map() }

// The storm that keeps a flight from using an airport's runway at this minute.
pub fn Weather.obstacle(
  self,
  flight: FlightId,
  airport: Airport,
  minute: Minute,
  gap: Gap,
) -> Closure? {
  claim if result is some(closure) { @closures.has(closure) and closure.covers(airport, minute) }
  claim (result is not none) == @is_shut(flight, airport, minute, gap, minute)

  first_to_break(@closures.filter(closure => closure.stops(flight, airport, minute, gap)))
}

// The storm that a flight would meet at `arrival`, of those that have broken by `now`. Nobody is
// held for any other. They take off, and circle when they meet it.
pub fn Weather.obstacle_ahead(
  self,
  flight: FlightId,
  airport: Airport,
  now: Minute,
  arrival: Minute,
) -> Closure? {
  claim if result is some(closure) {
    @closures.has(closure) and closure.covers(airport, arrival) and closure.from <= now
  }

  claim (result is not none) == @is_shut(flight, airport, arrival, gate_gap, now)

  first_to_break(
    @closures.filter(
      closure => closure.from <= now and closure.stops(flight, airport, arrival, gate_gap)
    )
  )
}

// A delay keeps its color when a second storm joins the one that began it.
fn first_to_break(closures: [Closure]) -> Closure? { closures.min_by(closure => closure.from) }

pub fn Weather.is_stormy(self, airport: Airport, minute: Minute) -> Bool {
  claim result == any storm in @closures {
    storm.airport == airport and storm.from <= minute < storm.until
  }

  @closures.any(closure => closure.covers(airport, minute))
}

// Whether a runway is shut to a flight at `minute`, by some storm that has broken by `now`.
pub spec fn Weather.is_shut(
  self,
  flight: FlightId,
  airport: Airport,
  minute: Int,
  gap: Gap,
  now: Int,
) -> Bool {
  any closure in @closures {
    closure.from <= now and closure.shuts(flight, airport, minute, gap)
  }
}

// Whether `cause` is such a storm, and no other that shuts it broke earlier.
pub spec fn Weather.is_shut_by(
  self,
  cause: Cause,
  flight: FlightId,
  airport: Airport,
  minute: Int,
  gap: Gap,
  now: Int,
) -> Bool {
  any closure in @closures {
    cause == :storm(closure.storm)
      and closure.from <= now
      and closure.shuts(flight, airport, minute, gap)
      and not @is_shut(flight, airport, minute, gap, closure.from - 1)
  }
}

spec fn Closure.shuts(self, flight: FlightId, airport: Airport, minute: Int, gap: Gap) -> Bool {
  @airport == airport
    and @from <= minute < @until
    and not is_chance(flight, minute, if @until - minute <= 30 { 30 } else { gap })
}

spec fn is_chance(flight: FlightId, minute: Int, gap: Gap) -> Bool {
  (minute + flight * 67) % gap == 0
}

// A storm never gives a flight two chances to take off in half an hour, or to land in a quarter.
pub proof fn chances_are_spaced_out(
  sky: Weather,
  storm: Closure,
  flight: FlightId,
  a: Minute,
  b: Minute,
) {
  require sky.closures.has(storm) and storm.from <= a < b < storm.until
  claim if b - a < 30 {
    sky.is_shut(flight, storm.airport, a, gate_gap, a)
      or sky.is_shut(flight, storm.airport, b, gate_gap, b)
  }

  claim if b - a < 15 {
    sky.is_shut(flight, storm.airport, a, circling_gap, a)
      or sky.is_shut(flight, storm.airport, b, circling_gap, b)
  }
}
