// A storm is a spiral of cloud with lightning in it. Outside its hours it shrinks to a dashed ring.
import shading {
  Quad, Rgb, Rgba, Vec2, abs, direction, exp, floor, fract, mix, noise, rgb, saturate, sin,
  smoothstep, vec2,
}
import ../storms { Storm }
import ./colors
import ./stage { Stage }
import ./terrain { lumps }

// `fury` runs from 0 when the storm is asleep to 1 while it rages.
pub data Cloud { center: Vec2, radius: F32, color: Rgb, fury: F32, seconds: F32, opacity: F32 }

pub fn Cloud.new(storm: Storm, stage: Stage, opacity: F32) -> Cloud {
  (from, until) = (F32(storm.from), F32(storm.until()))
  Cloud {
    center: stage.lens.to_screen(storm.place),
    radius: storms.radius * stage.lens.scale(),
    color: colors.of(:storm(storm.name)),
    fury: smoothstep(from - 25, from, stage.now) * smoothstep(until + 10, until - 20, stage.now),
    seconds: stage.seconds + F32(Int(storm.name)) * 17.3,
    opacity,
  }
}

pub fn Cloud.quad(self) -> Quad { Quad.square(@center, @radius * 1.8) }

// The color is premultiplied.
pub fn Cloud.color_at(self, point: Vec2) -> Rgba {
  offset = (point - @center) / @radius
  dashes = max(smoothstep(-0.2, 0.2, sin(offset.y.atan2(offset.x) * 22 + @seconds)), @fury)
  ring = smoothstep(1.3, 0.3, abs(offset.length() - 1) * @radius) * dashes * mix(0.55, 0.3, @fury)
  outline = @color.opaque() * (ring + smoothstep(1, 0.98, offset.length()) * 0.025)
  if @fury == 0 { return outline }

  shadow = smoothstep(1.55, 0.5, (offset - vec2(0.1, 0.18)).length()) * 0.75 * @fury
  body = @body_at(offset / mix(0.5, 1, @fury)) * @fury
  over(outline, over(body, colors.ink.opaque() * shadow))
}

fn over(top: Rgba, bottom: Rgba) -> Rgba { top + bottom * (1 - top.a) }

fn Cloud.body_at(self, offset: Vec2) -> Rgba {
  depth = thickness(offset, @seconds)
  sunward = saturate(0.4 + (depth - thickness(offset - vec2(0.05, 0.06), @seconds)) * 3.2)
  shade = rgb(0.012, 0.018, 0.045) + @color * 0.012
  lit = shade.mix(rgb(0.2, 0.23, 0.3) + @color * (0.5 * sunward), sunward * sunward)
  flash = (@color + 0.5) * (lightning(offset, @seconds) * (1.2 - sunward))

  // The middle is dark, so that the aircraft that are stuck there stand out.
  (lit * mix(0.15, 1, smoothstep(0.25, 0.8, offset.length())) + flash).opaque()
    * (smoothstep(0, 0.4, depth) * 0.95)
}

// The middle is wound further round than the edge, which draws the noise out into arms.
fn thickness(offset: Vec2, seconds: F32) -> F32 {
  reach = offset.length()
  wound = offset.rotate(direction(seconds * 0.3 - reach * 1.7))
  arms = sin(wound.y.atan2(wound.x) * 3 - reach * 3) * 0.16 * smoothstep(0.1, 0.8, reach)
  billows = lumps(offset.rotate(direction(seconds * 0.3 - reach * 0.7)) * 3.4 + seconds * 0.05)
  (billows - 0.5) * 0.9 + arms + 0.85 - reach * reach * 0.62
}

// There's at most one flash a second, each in a different place.
fn lightning(offset: Vec2, seconds: F32) -> F32 {
  beat = floor(seconds)
  strength = smoothstep(0.4, 0.7, noise(vec2(beat, 3))) * exp(-fract(seconds) * 6)
  strength * exp(-(offset - direction(beat * 2.4) * 0.55).length() * 5) * 1.6
}
