// North America, from memory. A place on the map is measured from the middle of Kansas, in degrees
// of latitude, with y running south.
import math { pi }
import shading { Vec2, cos, sin, vec2 }
import ../rules/airports { Airport }

pub const degree: F32 = pi / 180.0

// The map is a cone that touches the globe at the middle latitude, and is then unrolled.
const middle_latitude: F32 = 38
const middle_longitude: F32 = 96
const apex_distance: F32 = 73.3
const cone_share: F32 = 0.616

pub fn project(latitude: F32, longitude: F32) -> Vec2 {
  radius = apex_distance + middle_latitude - latitude
  angle = (middle_longitude - longitude) * degree * cone_share
  vec2(radius * sin(angle), radius * cos(angle) - apex_distance)
}

pub fn latitude_at(place: Vec2) -> F32 {
  apex_distance + middle_latitude - vec2(place.x, place.y + apex_distance).length()
}

pub fn longitude_at(place: Vec2) -> F32 {
  middle_longitude - place.x.atan2(place.y + apex_distance) / (degree * cone_share)
}

const airport_places: List<Vec2> =
  Airport.all.map(airport => project(airport.latitude, airport.longitude))

pub fn place_of(airport: Airport) -> Vec2 { airport_places[Int(airport)] }

pub data Segment { from: Vec2, to: Vec2 }

pub fn Segment.distance_to(self, place: Vec2) -> F32 {
  span = @to - @from
  along = shading.saturate((place - @from).dot(span) / max(span.length_squared(), 0.000001))
  (place - @from.mix(@to, along)).length()
}

const shore_text: Str = embed "shores.txt"

// Every edge of every coast and lake.
pub const shores: List<Segment> = shore_text.split_text("\n\n").list().flat_map(read_outline)

// An outline is a name, a colon, and then each corner's latitude and longitude.
fn read_outline(text: Str) -> List<Segment> {
  numbers = text.cut(':').1 else panic("an outline has no name")
  corners = numbers.words().list().map(word => read_corner(word) else panic("a corner is mistyped"))
  List.filled_by(corners.size, i => Segment {
    from: corners[i],
    to: corners[(i + 1) % corners.size],
  })
}

fn read_corner(word: Str) -> Vec2? {
  (latitude, some(longitude)) = word.cut(',') else return none
  project(F32(try latitude.to_float()), F32(try longitude.to_float()))
}

pub data Ridge { spine: Segment, width: F32, height: F32 }

fn ridge(from: Vec2, to: Vec2, width: F32, height: F32) -> Ridge {
  Ridge { spine: Segment { from, to }, width, height }
}

pub const ridges: List<Ridge> = [
  ridge(project(60, 128), project(49, 114.5), 1.7, 0.9),        // The Canadian Rockies
  ridge(project(47, 115), project(43.5, 109.5), 1.8, 0.9),      // The northern Rockies
  ridge(project(40.5, 106.5), project(36.5, 106.5), 1.5, 1.0),  // The southern Rockies
  ridge(project(59, 135), project(50.5, 123.5), 1.3, 0.9),      // The Coast Mountains
  ridge(project(49, 121), project(41, 122.5), 0.9, 0.75),       // The Cascades
  ridge(project(40, 121), project(36, 118.2), 0.7, 0.95),       // The Sierra Nevada
  ridge(project(40, 116), project(35.5, 110), 3.2, 0.5),        // The Great Basin
  ridge(project(30.5, 108.7), project(19, 101), 1.6, 0.75),     // The western Sierra Madre
  ridge(project(28, 102.5), project(17.5, 97), 1.2, 0.65),      // The eastern Sierra Madre
  ridge(project(35, 84), project(40.5, 78), 1.1, 0.45),         // The Appalachians
  ridge(project(42, 75.5), project(46, 69.5), 1.1, 0.33),       // New England's hills
]
