// What the pointer does on the map.
import shading { Vec2, vec2 }
import extra/gestures
import ../focus { Subject }
import ../scene/lens { Lens }
import ../scene/stage { Stage }
import ../scene/traffic
import ../world

// How far a touch may miss by, in pixels.
const reach: F32 = 22

pub var lens = Lens { size: vec2(900, 600) }
var pointers = gestures.Pointers.new()

pub fn resize(size: Vec2) { @lens.size = size }

fn point_of(event: PointerEvent) -> Vec2 { vec2(F32(event.x), F32(event.y)) }

pub fn press(event: PointerEvent) { @pointers.press(event) }

pub fn move(event: PointerEvent) { _ = @pointers.move(event) }

pub fn lift(event: PointerEvent) {
  is_tap = @pointers.lift(event)
  if is_tap { focus.show(subject_at(point_of(event)) else :whole_day) }
}

pub fn cancel(event: PointerEvent) { @pointers.cancel(event) }

fn subject_at(point: Vec2) -> Subject? {
  var targets = List<(Subject, Vec2)>()
  for plane in traffic.planes_of(world.day.log, Stage { lens: @lens, now: F32(world.now) }) {
    if plane.flight is some(id) { targets.push((:flight(id), plane.center)) }
  }

  (subject, center) = try targets.min_by(target => (target.1 - point).length())
  if (center - point).length() <= reach { subject } else { none }
}
