// Which part of the map is on the screen. A point on the screen is in CSS pixels from the canvas's
// top left corner.
import shading { Camera2d, Vec2, clamp, vec2 }
import ../rules/airports { Airport }
import ./geography

// The part of the map that holds every airport, with room for their labels.
const network_center: Vec2 = vec2(-1.0, -1.7)
const network_size: Vec2 = vec2(47.0, 31.0)

pub const most_zoom: F32 = 3

pub data Lens { size: Vec2, center: Vec2 = network_center, zoom: F32 = 1 }

// How many pixels one unit of the map takes.
pub fn Lens.scale(self) -> F32 {
  min(@size.x / network_size.x, @size.y / network_size.y) * @zoom
}

// Aircraft and other marks grow with the map, but stay large enough to see.
pub fn Lens.mark_scale(self) -> F32 { clamp(@scale() / 21, 0.5, 2) }

pub fn Lens.to_screen(self, place: Vec2) -> Vec2 { (place - @center) * @scale() + @size / 2 }

pub fn Lens.to_map(self, point: Vec2) -> Vec2 { (point - @size / 2) / @scale() + @center }

pub fn Lens.airport(self, airport: Airport) -> Vec2 { @to_screen(geography.place_of(airport)) }

pub fn Lens.camera(self) -> Camera2d { Camera2d { top_left: Vec2.zero(), size: @size } }

// Zooms about a point of the screen, and then slides the map, but never away from the airports.
pub fn Lens.follow(edit self, point: Vec2, factor: F32, slide: Vec2) {
  held = @to_map(point)
  @zoom = clamp(@zoom * factor, 1, most_zoom)
  wanted = @center + held - @to_map(point + slide)
  leeway = network_size * (0.5 - 0.5 / @zoom)
  @center = wanted.max(network_center - leeway).min(network_center + leeway)
}

// Where a key's step takes something that's at this place on the map. It stops at the edge of the
// unzoomed map. If the window has shrunk and left it beyond that, it isn't pulled back.
pub fn Lens.stepped(self, place: Vec2, step: Vec2) -> Vec2 {
  whole = Lens { size: @size }
  (near, far) = (whole.to_map(Vec2.zero()), whole.to_map(@size))
  (place + step).max(near.min(place)).min(far.max(place))
}
