// An airport under a clear sky is drawn as a small sun. It loses its rays at night, and turns gray
// in a storm.
import shading { Quad, Rgb, Rgba, Vec2, cos, saturate, smoothstep, srgb }
import ../rules/airports { Airport }
import ../rules/weather { Weather }
import ./colors
import ./geography
import ./stage { Stage }
import ./terrain

const sunshine: Rgb = srgb(0xfff0b8)
const overcast: Rgb = srgb(0x8793a6)

// `cushion` is the width in pixels of a pale ring, which shows the airport's slack.
pub data Sun { center: Vec2, radius: F32, color: Rgb, rays: F32, cushion: F32 }

pub fn Sun.new(airport: Airport, weather: Weather, slack: Size, stage: Stage) -> Sun {
  is_stormy = weather.is_stormy(airport, stage.minute())
  daylight = smoothstep(-0.05, 0.1, terrain.sun_height(geography.place_of(airport), stage.now))
  Sun {
    center: stage.lens.airport(airport),
    radius: stage.lens.mark_scale() * (if airport.is_hub { 4.2 } else { 3.2 }),
    color: if is_stormy { overcast } else { sunshine },
    rays: if is_stormy { 0 } else { daylight },
    cushion: F32(slack) * 0.14 * stage.lens.mark_scale(),
  }
}

pub fn Sun.quad(self) -> Quad { Quad.square(@center, @radius * 2.6 + @cushion + 1) }

pub fn Sun.color_at(self, point: Vec2) -> Rgba {
  offset = point - @center
  (reach, edge) = (offset.length() / @radius, 0.6 / @radius)
  disc = smoothstep(1 + edge, 1 - edge, reach)
  spokes = smoothstep(0.2, 0.9, cos(offset.y.atan2(offset.x) * 8))
  shine = max(disc, spokes * smoothstep(1.25, 1.5, reach) * smoothstep(2.3, 1.9, reach) * @rays)
  beyond = offset.length() - @radius * 2.6
  if beyond > 0 {
    return sunshine.with_alpha(0.3 * saturate(min(beyond, @cushion - beyond)))
  }

  colors.ink.mix(@color, shine).with_alpha(max(shine, smoothstep(2.6, 1.2, reach) * 0.6))
}
