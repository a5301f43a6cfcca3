// How an aircraft looks. A late one glows in the color of its main cause. The dot at its nose is
// its crew, and either is only an outline while the flight is waiting for it.
import shading { Quad, Rgb, Rgba, Vec2, abs, black, exp, mix, saturate, smoothstep, vec2 }
import ../rules/itinerary { FlightId }
import ../rules/weather { Cause }
import ./colors

// `flight` is none for an aircraft that has nothing more to do. `size` is half its length.
pub data Plane {
  flight: FlightId? = none,
  cause: Cause? = none,
  center: Vec2,
  heading: Vec2,
  size: F32,
  is_here: Bool = true,
  has_crew: Bool = false,
}

// A Plane as its shader needs it.
pub data Glyph {
  quad: Quad,
  size: F32,
  color: Rgb,
  opacity: F32,
  is_late: Bool,
  is_here: Bool,
  has_crew: Bool,
}

// The quad reaches this many sizes from the center, which leaves room for the glow.
const margin: F32 = 2.2

pub fn Plane.glyph(self, opacity: F32) -> Glyph {
  across = @heading * (@size * margin)
  Glyph {
    quad: Quad { center: @center, across, down: across.perpendicular() },
    size: @size,
    color: @cause.map(cause => colors.of(cause)) else colors.on_time,
    opacity: opacity * (if @flight is none { 0.45 } else { 1 }),
    is_late: @cause is not none,
    is_here: @is_here,
    has_crew: @has_crew,
  }
}

// The color is premultiplied.
pub fn Glyph.color_at(self, uv: Vec2) -> Rgba {
  at = (uv * 2 - 1) * margin
  (hull, crew) = (distance_to_hull(at) * @size, (at - vec2(1.42, 0)).length() * @size - 1.7)
  aircraft_ink = if @is_here { filled(hull) } else { outlined(hull - 0.7) }
  crew_ink = if @has_crew {
    filled(crew + 0.2)
  } else if @is_late {
    outlined(crew - 0.5)
  } else {
    0
  }

  shadow = colors.ink.opaque() * (smoothstep(2.6, 0.4, hull) * 0.95)
  glow = if @is_late {
    @color * (exp(-at.length_squared() * 1.5) * 0.2 * (1 - shadow.a))
  } else {
    black
  }

  (shadow + glow.with_alpha(0)).mix(@color.opaque(), max(aircraft_ink, crew_ink)) * @opacity
}

fn filled(distance: F32) -> F32 { smoothstep(0.45, -0.55, distance) }

fn outlined(distance: F32) -> F32 { smoothstep(0.8, 0, abs(distance)) }

// The nose is at (1, 0), and the distance is negative inside.
fn distance_to_hull(at: Vec2) -> F32 {
  side = vec2(at.x, abs(at.y))
  body = distance_to_spar(side, vec2(-0.85, 0), vec2(0.85, 0), 0.1, 0.16)
  wing = distance_to_spar(side, vec2(0.2, 0), vec2(-0.3, 0.92), 0.22, 0.06)
  tail = distance_to_spar(side, vec2(-0.72, 0), vec2(-0.95, 0.38), 0.12, 0.05)
  min(body, min(wing, tail))
}

fn distance_to_spar(at: Vec2, root: Vec2, tip: Vec2, root_width: F32, tip_width: F32) -> F32 {
  along = saturate((at - root).dot(tip - root) / (tip - root).length_squared())
  (at - root.mix(tip, along)).length() - mix(root_width, tip_width, along)
}
