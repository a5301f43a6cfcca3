// The minutes that are lost at an airport gather round it like the seeds of a sunflower, so its
// rings tell the story of its day.
import shading { Quad, Rgb, Rgba, Vec2, direction, smoothstep, sqrt }
import ../rules/airports { Airport }
import ../rules/trips { LateMinute }
import ./colors
import ./stage { Stage }

pub const minutes_a_seed = 4
const golden_angle: F32 = 2.399963

pub data Seed { center: Vec2, radius: F32, color: Rgb }

// Each airport's minutes have to be in the order that they were lost.
pub fn seeds_of(losses: Map<Airport, List<LateMinute>>, stage: Stage) -> List<Seed> {
  var seeds = List<Seed>()
  scale = stage.lens.mark_scale()
  for airport, lost in losses {
    middle = stage.lens.airport(airport)
    for index in 0..lost.size / minutes_a_seed {
      minute = lost[index * minutes_a_seed]
      age = stage.now - F32(minute.at)
      if age <= 0 { break }
      seeds.push(Seed {
        center: middle
          + direction(F32(index) * golden_angle) * (sqrt(F32(index) + 22) * 2.25 * scale),
        radius: 1.45 * scale * smoothstep(0, minutes_a_seed, age),
        color: colors.of(minute.cause) * (0.5 + 0.5 * smoothstep(120, 0, age)),
      })
    }
  }

  seeds
}

pub fn Seed.quad(self) -> Quad { Quad.square(@center, @radius * 2.4) }

// The color is premultiplied. Each seed has a soft shadow, which sets the flower off from the land.
pub fn Seed.color_at(self, point: Vec2) -> Rgba {
  reach = (point - @center).length()
  shadow = colors.ink.opaque() * (smoothstep(@radius * 2.4, @radius, reach) * 0.4)
  shadow.mix(@color.opaque(), smoothstep(0.4, -0.6, reach - @radius))
}
