// What the GPU draws, read back pixel by pixel.
import shading { direction, vec2 }
import test_tabs { BrowserTab, TestColor, css, wait }
import ../rules/losses
import ../rules/samples { untouched_day }
import ../scene/arcs { Arc }
import ../scene/blooms
import ../scene/geography { project }
import ../scene/lens { Lens }
import ../scene/planes { Plane }
import ../scene/stage { Stage }
import ../scene/traffic
import ../storms
import ./helpers { color, is_pinkish, lens_of, look, open_world, sunshine, touch }

with test_tabs

const pink = TestColor { r: 255, g: 92, b: 158, a: 255 }
const cyan = TestColor { r: 56, g: 217, b: 255, a: 255 }
const silver = TestColor { r: 221, g: 229, b: 238, a: 255 }

// The aircraft of the first screen that no other overlaps.
fn lone_planes(view: Lens) -> List<Plane> {
  all = traffic.planes_of(untouched_day(1).log, Stage { lens: view, now: 760 })
  all.filter(plane => all.count(other => (other.center - plane.center).length() < 24) == 1)
}

// It's read where the wings meet, since the rest is too thin to be sure of filling a pixel.
fn paint_of(tab: BrowserTab, plane: Plane) -> TestColor {
  color(tab, plane.center + plane.heading * (plane.size * 0.2))
}

// How many of the 12 pixels after an arc's middle are bright.
fn lit_pixels(tab: BrowserTab, arc: Arc) -> Size {
  List
    .filled_by(12, i => color(tab, arc.point(0.5 + F32(i) / arc.length())))
    .count(seen => seen.r > 170)
}

test "the continent stands out from the sea and the lakes" {
  set_time_limit(10m)
  tab = open_world()
  view = lens_of(tab)
  plains = color(tab, view.to_screen(project(51, 104)))
  for water in [project(26, 120), project(25, 92), project(47.8, 87)] {
    expect color(tab, view.to_screen(water)).r + 10 < plains.r
  }
}

test "a raging storm is a cloud of its own color, and puts out its airport's sun" {
  set_time_limit(10m)
  tab = open_world()
  view = lens_of(tab)
  expect tab.texts(css(".storm.raging")) == ["Bruno 11:30–14:30"]
  expect tab.is_visible("Dallas") and tab.count(css(".city")) == 26
  expect color(tab, view.airport(:mia)) == sunshine
  expect color(tab, view.airport(:dfw)) == TestColor { r: 135, g: 147, b: 166, a: 255 }
  cloud = color(tab, view.airport(:dfw) + vec2(-1.5, -1.5) * view.scale())
  expect cloud.b > 110 and cloud.b > cloud.r + 25

  // Ada has blown over, and left a dashed ring.
  ring = List.filled_by(8, i => {
    color(tab, view.airport(:ord) + direction(-1 + F32(i) * 0.04) * (storms.radius * view.scale()))
  })

  expect ring.any(seen => seen.r > 150) and ring.any(seen => seen.r < 90)
}

test "an aircraft has the color of the storm that made it late, and is silver if it's on time" {
  set_time_limit(10m)
  tab = open_world()

  shown = lone_planes(lens_of(tab)).filter(plane => plane.is_here)
  expect paint_of(tab, shown.filter(plane => plane.cause == :storm(:ada))[0]) == pink
  expect paint_of(tab, shown.filter(plane => plane.cause == :storm(:bruno))[0]) == cyan
  expect paint_of(tab, shown.filter(plane => plane.cause is none)[0]) == silver
}

test "a late flight leaves a trail of its color, and lost minutes gather round their airport" {
  set_time_limit(10m)
  tab = open_world()
  view = lens_of(tab)
  latest = lone_planes(view)
    .filter(plane => plane.cause == :storm(:ada))
    .sorted_by(plane => -plane.size)[0]
  expect is_pinkish(color(tab, latest.center - latest.heading * 18))
  expect not is_pinkish(color(tab, latest.center + latest.heading * 22))

  from_miami = color(tab, Arc { from: view.airport(:mia), to: view.airport(:dfw) }.point(0.25))
  expect from_miami.b > 170 and from_miami.r < 80

  seeds = blooms.seeds_of(losses.by_airport(untouched_day(1).log), Stage { lens: view, now: 760 })
  north_of_chicago = view.airport(:ord) - vec2(0, 20)
  expect is_pinkish(
    color(tab, seeds.sorted_by(seed => (seed.center - north_of_chicago).length())[0].center)
  )
}

test "a crew rides at its aircraft's nose, and a delay that it carries on is dashed" {
  set_time_limit(10m)
  tab = open_world()
  view = lens_of(tab)
  plane = lone_planes(view).sorted_by(shown => -shown.size)[0]
  expect is_pinkish(color(tab, plane.center + plane.heading * (plane.size * 1.42)))

  tab.click("Phoenix → Los Angeles 60 min")
  wait(300ms)
  look(tab)
  expect lit_pixels(tab, Arc { from: view.airport(:ord), to: view.airport(:phx) }) == 12
  expect lit_pixels(tab, Arc { from: view.airport(:dca), to: view.airport(:ord) }) is 6..=9
}

test "a spare is parked where it's placed, and slack shows as a ring" {
  set_time_limit(10m)
  tab = open_world()
  view = lens_of(tab)
  ring = view.airport(:yul) + vec2(-11.5 * view.mark_scale(), 0)
  stand = view.airport(:yul) + vec2(3.3, -19) * view.mark_scale()
  expect color(tab, ring).r < 70 and color(tab, stand).r < 70
  tab.click("Place a spare aircraft (6 left)")
  touch(tab, view.airport(:yul))
  expect tab.texts(css(".spares")) == ["+1 spare"]
  touch(tab, view.airport(:yul))
  expect tab.texts(css("h2")) == ["Montréal"]
  tab.type("Slack between flights here", "45")
  tab.click("Back to the whole day")
  wait(300ms)
  look(tab)
  expect color(tab, ring).r > 130 and color(tab, stand).r > 130
}

test "the map comes back after the GPU is lost, even before dawn, when nothing is flying" {
  set_time_limit(10m)
  tab = open_world()
  tab.type("Time of day", "240")

  // The terrain is painted once when the GPU returns, so drawing has to be on by then.
  tab.set_frame_rate(1)
  tab.set_gpu_drawing(true)
  tab.lose_gpu(missing_for: 1s)
  wait(5s)
  view = lens_of(tab)
  expect color(tab, view.airport(:dfw)) == sunshine
  expect color(tab, view.to_screen(project(51, 104))).g
    > color(tab, view.to_screen(project(26, 120))).g + 10
}
