// The trail that a flight leaves. A late one is as wide as its delay, has a stripe for each cause,
// and stains the map for hours.
import gpu { Buffer }
import graphics { RenderPass }
import shading {
  Rgb, Rgba, Vec2, Vec4, abs, clamp, exp, fract, mix, sin, smoothstep, sqrt, vec2, vec4, white,
}
import ../rules/ancestry { Link }
import ../rules/blame { Blame }
import ../rules/logbook { Logbook }
import ../rules/trips { Trip }
import ./arcs { Arc }
import ./colors
import ./stage { Stage }
import ./traffic

const pieces = 24
const halo: F32 = 7

// It covers its arc as far as `end`, and fades from `head` there to `tail` at the start. `stripes`
// says how far across it each cause's color ends, and `pulse` how brightly light runs along it.
pub data Ribbon {
  arc: Arc,
  end: F32 = 1,
  half_width: F32,
  stripes: Vec4,
  head: F32 = 1,
  tail: F32 = 1,
  is_dashed: Bool = false,
  pulse: F32 = 0,
}

pub fn Ribbon.new(trip: Trip, blame: Blame, stage: Stage) -> Ribbon {
  edges = vec4(
    F32(blame.ada),
    F32(blame.ada + blame.bruno),
    F32(blame.total() - blame.baggage),
    F32(blame.total()),
  )
  Ribbon {
    arc: Arc(trip.flight, stage.lens),
    half_width: 0.4 + sqrt(edges.w) * 0.15 * stage.lens.mark_scale(),
    stripes: edges / max(edges.w, 1),
  }
}

pub fn Ribbon.faded(self, opacity: F32) -> Ribbon {
  Ribbon { ..self, head: @head * opacity, tail: @tail * opacity }
}

pub fn trails(log: Logbook, stage: Stage) -> List<Ribbon> {
  var found = List<Ribbon>()
  for _, entry in log.entries {
    trip = entry.trip
    if stage.now <= F32(trip.left) { continue }
    blame = Blame(trip.late_by(stage.minute()))
    age = stage.now - F32(trip.left)
    found.push(Ribbon {
      ..Ribbon(trip, blame, stage),
      end: traffic.progress(trip, stage.now),
      head: freshness(max(age - F32(trip.flight.duration), 0), blame),
      tail: freshness(age, blame),
    })
  }

  found
}

// How strongly a trail shows, this many minutes after the aircraft went by.
fn freshness(age: F32, blame: Blame) -> F32 {
  if blame.total() == 0 { 0.006 + 0.11 * exp(-age / 15) } else { 0.07 + 0.7 * exp(-age / 90) }
}

// A link is dashed where it was the crew that carried the delay on.
pub fn highlight(link: Link, log: Logbook, stage: Stage) -> Ribbon {
  plain = Ribbon(log.trip(link.flight), Blame(link.minutes), stage)
  Ribbon { ..plain, half_width: plain.half_width + 0.4, is_dashed: link.is_by_crew, pulse: 0.6 }
}

pub fn draw(edit pass: RenderPass, all: [Ribbon], seconds: F32) {
  (buffer, camera) = (Buffer.of(all), pass.camera)
  pass.draw(
    :triangle_strip,
    2 * (pieces + 1),
    all.size,
    :premultiplied,
    (corner, index) => {
      ribbon = try buffer.items().get(index)
      spot = vec2(F32(corner / 2) / pieces, (F32(corner % 2) * 2 - 1) * (ribbon.half_width + halo))
      some((camera.project(ribbon.point(spot)), spot))
    },
    (_, spot, index) => buffer.items().get(index)?.color_at(spot, seconds),
  )
}

// A spot's x runs from 0 to 1 along the ribbon, and its y is in pixels from the middle.
fn Ribbon.point(self, spot: Vec2) -> Vec2 {
  @arc.point(spot.x * @end) + @arc.heading(spot.x * @end).perpendicular() * spot.y
}

fn Ribbon.color_at(self, spot: Vec2, seconds: F32) -> Rgba {
  run = spot.x * @arc.length()
  stripe = @stripe_at(clamp(0.5 + spot.y / @half_width / 2, 0.001, 0.999))
  color = stripe.mix(white, fract(run / 110 - seconds * 0.8).powi(10) * @pulse)
  dash = if @is_dashed { smoothstep(-0.6, -0.2, sin(run * 0.55)) } else { 1 }
  outside = abs(spot.y) - @half_width
  body = smoothstep(0.6, -0.6, outside) * dash
  glow = smoothstep(halo, -2, outside).powi(2) * 0.13 * @stripes.w * (1 - body)
  (color.opaque() * body + (color * glow).with_alpha(0)) * mix(@tail, @head, spot.x * spot.x)
}

fn Ribbon.stripe_at(self, across: F32) -> Rgb {
  if across < @stripes.x { return colors.of(:storm(:ada)) }
  if across < @stripes.y { return colors.of(:storm(:bruno)) }
  if across < @stripes.z { return colors.of(:storm(:cleo)) }
  if across < @stripes.w { colors.of(:baggage) } else { colors.on_time }
}
