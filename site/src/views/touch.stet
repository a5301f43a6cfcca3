// What the pointer and the arrow keys do on the map.
import page
import shading { Vec2, vec2 }
import extra/gestures
import ../focus { Subject }
import ../rules/airports { Airport }
import ../rules/itinerary { FlightId, Leg }
import ../rules/weather { StormName }
import ../scene/arcs { Arc }
import ../scene/lens { Lens }
import ../scene/stage { Stage }
import ../scene/traffic
import ../storms { Storm }
import ../world
import ./words { tint }

// How far a touch may miss by, in pixels.
const reach: F32 = 22
const trail_reach: F32 = 6

pub var lens = Lens { size: vec2(900, 600) }
var pointers = gestures.Pointers.new()

// What's under the pointer. A mark is an airport or an aircraft.
pub type Target = label(StormName) | mark(Subject) | cloud(StormName) | trail(FlightId)

// What a tap on it opens.
fn Target.subject(self) -> Subject {
  match self {
    :label(name) | :cloud(name) => :cause(:storm(name))
    :mark(subject) => subject
    :trail(id) => :flight(id)
  }
}

// The storm that's been pressed, and the way from the pointer to its middle, in pixels.
data Grip { storm: StormName, offset: Vec2, has_moved: Bool = false }

var grip: Grip? = none
pub var hovered: Target? = none

pub live is_dragging = @grip?.has_moved == true

pub fn resize(size: Vec2) { @lens.size = size }

fn point_on_canvas(event: PointerEvent) -> Vec2 { vec2(F32(event.x), F32(event.y)) }

pub fn press(event: PointerEvent) {
  if event.button != 0 { return }
  @pointers.press(event)
  let_go()
  point = point_on_canvas(event)
  if @pointers.count() == 1 and storm_at(point) is some(storm) {
    @grip = Grip { storm: storm.name, offset: @lens.to_screen(storm.place) - point }
  }
}

pub fn move(event: PointerEvent) {
  motion = @pointers.move(event) else {
    @hovered = target_of(event)
    return
  }

  if @grip is some(held) { drag(held, point_on_canvas(event)) } else { follow(motion) }
}

pub fn turn_wheel(event: PointerEvent) { follow(gestures.wheel(event, always_zooms: true)) }

pub fn press_key(event: KeyEvent) {
  motion = gestures.key(event, F64(@lens.size.x), F64(@lens.size.y)) else return
  event.prevent_default()
  if event.shift and motion.scale == 1.0 and focus.subject is :cause(:storm(name)) {
    // The map slides against an arrow, but a storm goes with it, by one of the map's units.
    step = -vec2(F32(motion.dx), F32(motion.dy)).normalize_or_zero()
    world.move_storm(name, @lens.stepped(world.sky[Int(name)].place, step))
  } else {
    follow(motion)
  }
}

pub fn zoom(factor: F64) { @lens.follow(@lens.size / 2, F32(factor), Vec2.zero()) }

fn follow(motion: gestures.Motion) {
  slide = vec2(F32(motion.dx), F32(motion.dy))
  @lens.follow(vec2(F32(motion.x), F32(motion.y)) - slide, F32(motion.scale), slide)
}

// A dragged storm stays on the screen, so that it can't be lost.
fn drag(held: Grip, point: Vec2) {
  middle = (point + held.offset).max(Vec2.zero()).min(@lens.size)
  world.move_storm(held.storm, @lens.to_map(middle))
  focus.show(:cause(:storm(held.storm)))
  @grip = Grip { ..held, has_moved: true }
}

pub fn lift(event: PointerEvent) {
  is_tap = @pointers.lift(event)
  let_go()
  if is_tap { tap(event) }
}

fn tap(event: PointerEvent) {
  kind = focus.placing else return focus.show(target_of(event)?.subject() else :whole_day)
  focus.toggle_placing(kind)
  point = point_on_canvas(event)
  nearest = Airport.all.min_by(airport => (@lens.airport(airport) - point).length()) else return
  if (@lens.airport(nearest) - point).length() <= 2 * reach { world.add_backup(kind, nearest) }
}

pub fn cancel(event: PointerEvent) {
  @pointers.cancel(event)
  let_go()
}

fn let_go() {
  if @is_dragging { focus.show(:whole_day) }
  @grip = none
}

fn storm_at(point: Vec2) -> Storm? {
  place = @lens.to_map(point)
  nearest = try world.sky.min_by(storm => (storm.place - place).length())
  if (nearest.place - place).length() <= storms.radius + reach / @lens.scale() {
    nearest
  } else {
    none
  }
}

// Marks come before a cloud, or they couldn't be touched inside a storm. A storm's label comes
// before them, since on a small map they may fill its whole cloud.
fn target_of(event: PointerEvent) -> Target? {
  if storm_labeled_at(event.client_x, event.client_y) is some(name) { return :label(name) }
  point = point_on_canvas(event)
  if mark_at(point) is some(mark) { return :mark(mark) }
  if storm_at(point) is some(storm) { return :cloud(storm.name) }
  :trail(try trail_at(point))
}

// The storm whose label is drawn at this point of the window. It measures the page, since the
// layout only estimates a label's size. A later label covers an earlier one.
fn storm_labeled_at(x: F64, y: F64) -> StormName? {
  StormName.all.last_where(name => {
    box = page.rect(".labels .storm.{tint(:storm(name))}") else return false
    box.x <= x <= box.x + box.width and box.y <= y <= box.y + box.height
  })
}

fn mark_at(point: Vec2) -> Subject? {
  var marks = Airport.all.map(airport => (Subject.airport(airport), @lens.airport(airport)))
  for plane in traffic.planes_of(world.day.log, Stage { lens: @lens, now: F32(world.now) }) {
    if plane.flight is some(id) { marks.push((:flight(id), plane.center)) }
  }

  (subject, center) = try marks.min_by(mark => (mark.1 - point).length())
  if (center - point).length() <= reach { subject } else { none }
}

// Where the trails of several late flights cross, this is the brightest: a lit one, and then the
// newest. A lit route is drawn whole, however little of it has been flown.
fn trail_at(point: Vec2) -> FlightId? {
  lit = Set.of(focus.lit.map(link => link.flight))
  var touched = List<Leg>()
  for flight, entry in world.day.log.entries {
    flown: F32 = if lit.has(flight) { 1 } else { traffic.progress(entry.trip, F32(world.now)) }
    if entry.trip.delay() == 0 or flown == 0 { continue }
    if Arc(entry.trip.flight, @lens).distance_to(point, flown) <= trail_reach {
      touched.push(entry.trip.leg())
    }
  }

  touched.max_by(leg => (lit.has(leg.flight), leg.left))?.flight
}
