// The first causes of delay, which are storms and jammed baggage belts.
import ./airports { Airport }
import ./itinerary { FlightId, Minute }

pub table StormName | title: Str {
  ada               | "Ada"
  bruno             | "Bruno"
  cleo              | "Cleo"
}

pub type Cause = storm(StormName) | baggage

pub const causes: List<Cause> = [:storm(:ada), :storm(:bruno), :storm(:cleo), :baggage]

// A flight gets one chance to slip through a storm in this many minutes. Those that are already
// circling go first, and the queue drains as the storm clears.
pub const gate_gap = 180
pub const circling_gap = 45
const clearing_gap = 30

pub type Gap = Int where it > 0

// A storm over one airport.
pub data Closure { storm: StormName, airport: Airport, from: Minute, until: Minute }

pub fn Closure.covers(self, airport: Airport, minute: Minute) -> Bool {
  @airport == airport and @from <= minute < @until
}

fn Closure.stops(self, flight: FlightId, airport: Airport, minute: Minute, gap: Gap) -> Bool {
  spacing = if @until - minute <= clearing_gap { clearing_gap } else { gap }

  // The prime scatters the flights' chances, so that they don't all go at once.
  @covers(airport, minute) and (minute + flight * 67) % spacing != 0
}

// `jams` says for how many minutes a flight's baggage is stuck.
pub data Weather { closures: List<Closure> = [], jams: Map<FlightId, Size> = Map() }

// The storm that keeps a flight from using an airport's runway at this minute.
pub fn Weather.obstacle(
  self,
  flight: FlightId,
  airport: Airport,
  minute: Minute,
  gap: Gap,
) -> Closure? {
  claim if result is some(closure) { @closures.has(closure) and closure.covers(airport, minute) }

  @closures.first_where(closure => closure.stops(flight, airport, minute, gap))
}

// The storm that a flight would meet at `arrival`, of those that have broken by `now`. Nobody is
// held for any other. They take off, and circle when they meet it.
pub fn Weather.obstacle_ahead(
  self,
  flight: FlightId,
  airport: Airport,
  now: Minute,
  arrival: Minute,
) -> Closure? {
  @closures.first_where(
    closure => closure.from <= now and closure.stops(flight, airport, arrival, gate_gap)
  )
}

pub fn Weather.is_stormy(self, airport: Airport, minute: Minute) -> Bool {
  @closures.any(closure => closure.covers(airport, minute))
}
