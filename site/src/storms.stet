// Where and when each storm breaks, and the weather that the airline meets as a result.
import random
import shading { Vec2 }
import ./rules/airports { Airport }
import ./rules/itinerary { Minute }
import ./rules/weather { Closure, StormName, Weather }
import ./scene/geography { place_of }

// The radius is in the map's units.
pub const radius: F32 = 2.5
pub const lifetime = 180
const jams_a_day = 4

// `is_placed` means that the viewer put it there, and `is_timed` that they chose its hours.
pub data Storm {
  key name: StormName,
  place: Vec2,
  from: Minute,
  is_placed: Bool = false,
  is_timed: Bool = false,
}

pub fn Storm.until(self) -> Minute { @from + lifetime }

pub fn Storm.is_raging(self, minute: Minute) -> Bool { @from <= minute < @until() }

pub fn Storm.airports(self) -> List<Airport> {
  Airport.all.filter(airport => (place_of(airport) - @place).length() <= radius)
}

// There's a storm for the morning, the middle of the day and the afternoon, each over a hub.
pub fn forecast(day_number: Int) -> List<Storm> {
  var rng = random.new(day_number)
  hubs: List<Airport> = if day_number == 1 {
    [:ord, :dfw, :jfk]
  } else {
    rng.sample(Airport.all.filter(airport => airport.is_hub), 3)
  }

  StormName.all.map(name => Storm {
    name,
    place: place_of(hubs[Int(name)]),
    from: 7 * 60 + 270 * Int(name),
  })
}

pub fn weather_under(storms: [Storm], day_number: Int, flight_count: Size) -> Weather {
  var rng = random.new(day_number), sky = Weather {}
  for _ in 0..jams_a_day { sky.jams[rng.below(flight_count)] = rng.between(20, 55) }
  for storm in storms {
    for airport in storm.airports() {
      sky.closures.push(Closure {
        storm: storm.name,
        airport,
        from: storm.from,
        until: storm.until(),
      })
    }
  }

  sky
}
