// Where the map's labels go, and how much they have room to say.
import math { tau }
import shading { Vec2, direction, vec2 }
import ../rules/airports { Airport }
import ../rules/ancestry { Link }
import ../rules/dispatch { Day }
import ../rules/itinerary { Minute }
import ../scene/arcs { Arc }
import ../scene/lens { Lens }
import ../storms { Storm }
import ./news { Notice }
import ./words { clock }

const label_spacing: F32 = 20
const notice_half_width: F32 = 66
const storm_padding: Vec2 = vec2(8, 0)
const buttons_size: Vec2 = vec2(116, 44)

// The map's size is known only to the pixel, and a storm that's dragged to its edge may come out a
// hair beyond it.
const rounding: F32 = 1

// A storm's label is tried on rings round its cloud, at so many places on each. The first ring is
// `cloud_gap` pixels outside the cloud.
const cloud_gap: F32 = 10
const ring_count = 25
const ring_spacing = 4
const places_on_a_ring = 36

// The part of the screen that a sun or a label takes up.
pub data Patch { center: Vec2, size: Vec2 }

fn Patch.is_clear_of(self, others: [Patch]) -> Bool {
  others.all(other => {
    (gap, reach) = (@center - other.center, (@size + other.size) / 2)
    gap.x.abs() >= reach.x or gap.y.abs() >= reach.y
  })
}

fn Patch.is_on_screen(self, lens: Lens, margin: F32 = 0) -> Bool {
  (near, far) = (@center - @size / 2, lens.size - @center - @size / 2)
  near.x >= margin and near.y >= margin and far.x >= margin and far.y >= margin
}

// This errs on the large side of what labels.css gives, since the font is the viewer's.
fn size_of(text: Str) -> Vec2 { vec2(6.5 * F32(text.char_count()) + 10, 16) }

fn is_roomy(lens: Lens) -> Bool { lens.scale() > 15 }

pub fn city_text(airport: Airport, lens: Lens) -> Text {
  if is_roomy(lens) { airport.city } else { airport.code() }
}

pub fn city_place(airport: Airport, lens: Lens) -> Vec2 {
  lens.airport(airport) + vec2(0, 7 + 14 * lens.mark_scale())
}

// An airport's badges hang under its name, from `row` 0 down.
pub fn badge_patch(airport: Airport, row: Size, text: Str, lens: Lens) -> Patch {
  Patch { center: city_place(airport, lens) + vec2(0, 14 * F32(row + 1)), size: size_of(text) }
}

pub fn storm_text(storm: Storm, lens: Lens) -> Text {
  if not is_roomy(lens) { return storm.name.title }
  "{storm.name.title} {clock(storm.from)}–{clock(storm.until())}"
}

// Each storm's label is placed in turn, so a later one gives way to an earlier.
pub fn storm_places(sky: [Storm], lens: Lens, badges: [Patch] = []) -> List<Vec2> {
  var landmarks: List<Patch> = badges
  for airport in Airport.all {
    landmarks.push(Patch { center: lens.airport(airport), size: vec2(20, 20) * lens.mark_scale() })
    landmarks.push(Patch {
      center: city_place(airport, lens),
      size: size_of(city_text(airport, lens)),
    })
  }

  var labels = List<Patch>()
  for storm in sky {
    label = storm_patch(storm, landmarks, labels, lens)
    labels.push(label)
  }

  labels.map(label => label.center)
}

// On a crowded map a label may hide `landmarks`, which are the airports with their names and
// badges. It still keeps off the `earlier_labels` and the zoom buttons, which couldn't then be
// tapped.
fn storm_patch(storm: Storm, landmarks: [Patch], earlier_labels: [Patch], lens: Lens) -> Patch {
  (middle, reach) = (lens.to_screen(storm.place), storms.radius * lens.scale() + cloud_gap)
  size = size_of(storm_text(storm, lens)) + storm_padding
  above = middle - vec2(0, reach)

  // It isn't brought onto the screen without its storm.
  if not is_in_sight(middle, lens) {
    center = raised(above, at => Patch { center: at, size }.is_clear_of(earlier_labels))
    return Patch { center, size }
  }

  // It hides nothing if it can, and then only landmarks. On a map that's too small even for that,
  // it stays above its storm.
  tappable = earlier_labels + [buttons_patch(lens)]
  nearest_clear_of(tappable + landmarks, middle, reach, size, lens)
    else nearest_clear_of(tappable, middle, reach, size, lens)
    else Patch { center: above, size }
}

fn is_in_sight(point: Vec2, lens: Lens) -> Bool {
  Patch { center: point, size: Vec2.zero() }.is_on_screen(lens, margin: -rounding)
}

// The first place for a label that's all on the screen and hides none of the `obstacles`. The rings
// go outward from `reach`, and each is tried clockwise from the top.
fn nearest_clear_of(
  obstacles: [Patch],
  middle: Vec2,
  reach: F32,
  size: Vec2,
  lens: Lens,
) -> Patch? {
  for ring in 0..ring_count {
    radius = reach + F32(ring * ring_spacing)
    for place in 0..places_on_a_ring {
      turns_from_east = F32(place) / places_on_a_ring - 0.25
      patch = Patch { center: middle + direction(tau * turns_from_east) * radius, size }
      if patch.is_on_screen(lens, margin: rounding) and patch.is_clear_of(obstacles) {
        return patch
      }
    }
  }

  none
}

fn buttons_patch(lens: Lens) -> Patch {
  Patch { center: lens.size - buttons_size / 2, size: buttons_size }
}

// A notice floats up from its airport, and isn't cut off at the side while that's in sight.
pub fn notice_places(shown: [Notice], day: Day, now: Minute, lens: Lens) -> List<Vec2> {
  stacked(shown.map(notice => {
    from = lens.airport(day.log.trip(notice.flight).flight.from)
    inset = max(min(from.x, lens.size.x - notice_half_width), notice_half_width)
    vec2(
      if 0 <= from.x <= lens.size.x { inset } else { from.x },
      from.y - F32(20 + now - notice.at),
    )
  }))
}

pub fn step_places(story: [Link], day: Day, lens: Lens) -> List<Vec2> {
  stacked(story.map(link => beside(Arc(day.log.trip(link.flight).flight, lens))))
}

fn beside(arc: Arc) -> Vec2 { arc.point(0.5) - arc.heading(0.5).perpendicular() * 18 }

// Raises each label until it's clear of those before it. A story's numbers are round, and notices
// pile up over one airport, so these go by the distance between centers. Storms' labels are wide
// and can be anywhere, so they go by their boxes.
fn stacked(wanted: [Vec2]) -> List<Vec2> {
  var placed = List<Vec2>()
  for place in wanted {
    free = raised(place, at => not placed.any(other => (other - at).length() < label_spacing))
    placed.push(free)
  }

  placed
}

// The first place that's clear, going straight up a pixel at a time.
fn raised(from: Vec2, is_clear: fn(Vec2) -> Bool) -> Vec2 {
  var at = from
  while not is_clear(at) { at.y -= 1 }
  at
}
