// The curve that a route takes on the screen. It bows to its left, so the way back is a different
// line.
import shading { Vec2 }
import ../rules/flights { Flight }
import ./lens { Lens }

const bow: F32 = 0.36

pub data Arc { from: Vec2, to: Vec2 }

pub fn Arc.new(flight: Flight, lens: Lens) -> Arc {
  Arc { from: lens.airport(flight.from), to: lens.airport(flight.to) }
}

// `along` runs from 0 to 1.
pub fn Arc.point(self, along: F32) -> Vec2 {
  @from.mix(@to, along) - (@to - @from).perpendicular() * (bow * along * (1 - along))
}

pub fn Arc.heading(self, along: F32) -> Vec2 {
  span = @to - @from
  (span - span.perpendicular() * (bow * (1 - 2 * along))).normalize_or_zero()
}

pub fn Arc.length(self) -> F32 { (@to - @from).length() }

// Roughly how far a point is from the part of the arc before `end`.
pub fn Arc.distance_to(self, point: Vec2, end: F32) -> F32 {
  along = (point - @from).dot(@to - @from) / (@to - @from).length_squared()
  (point - @point(shading.clamp(along, 0, end))).length()
}
