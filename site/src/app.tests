// These open the page in a tab that has a GPU, and look at the picture.
import shading { Vec2, direction, vec2 }
import test_tabs {
  BoundingBox, BrowserTab, TestColor, css, in_row, open_blank_tab, open_tab, role, wait,
}
import ./page_tests/helpers {
  color, holds, is_announced_at, is_pinkish, lens_of, look, look_at, open_story, open_window,
  open_world, point_at, sunshine, touch,
}
import ./rules/airports { Airport }
import ./rules/ancestry
import ./rules/losses
import ./rules/samples { number_of, numbered, untouched_day }
import ./rules/weather { Weather }
import ./scene/arcs { Arc }
import ./scene/blooms
import ./scene/geography { project }
import ./scene/lens { Lens }
import ./scene/planes { Plane }
import ./scene/stage { Stage }
import ./scene/suns { Sun }
import ./scene/traffic
import ./storms
import ./world

with test_tabs

const pink = TestColor { r: 255, g: 92, b: 158, a: 255 }
const cyan = TestColor { r: 56, g: 217, b: 255, a: 255 }
const silver = TestColor { r: 221, g: 229, b: 238, a: 255 }

// The aircraft of the first screen that no other overlaps.
fn lone_planes(view: Lens) -> List<Plane> {
  all = traffic.planes_of(untouched_day(1).log, Stage { lens: view, now: 760 })
  all.filter(plane => all.count(other => (other.center - plane.center).length() < 24) == 1)
}

test "the continent stands out from the sea and the lakes" {
  set_time_limit(10m)
  tab = open_world()
  view = lens_of(tab)
  plains = color(tab, view.to_screen(project(51, 104)))
  for water in [project(26, 120), project(25, 92), project(47.8, 87)] {
    expect color(tab, view.to_screen(water)).r + 10 < plains.r
  }
}

test "a browser without WebGPU is told what's missing" {
  expect open_tab("/").is_visible("The map needs a browser that has WebGPU.")
}

test "a raging storm is a cloud of its own color, and puts out its airport's sun" {
  set_time_limit(10m)
  tab = open_world()
  view = lens_of(tab)
  expect tab.texts(css(".storm.raging")) == ["Bruno 11:30–14:30"]
  expect tab.is_visible("Dallas") and tab.count(css(".city")) == 26
  expect color(tab, view.airport(:mia)) == sunshine
  expect color(tab, view.airport(:dfw)) == TestColor { r: 135, g: 147, b: 166, a: 255 }
  cloud = color(tab, view.airport(:dfw) + vec2(-1.5, -1.5) * view.scale())
  expect cloud.b > 110 and cloud.b > cloud.r + 25

  // Ada has blown over, and left a dashed ring.
  ring = List.filled_by(8, i => {
    color(tab, view.airport(:ord) + direction(-1 + F32(i) * 0.04) * (storms.radius * view.scale()))
  })

  expect ring.any(seen => seen.r > 150) and ring.any(seen => seen.r < 90)
}

test "an aircraft has the color of the storm that made it late, and is silver if it's on time" {
  set_time_limit(10m)
  tab = open_world()

  shown = lone_planes(lens_of(tab)).filter(plane => plane.is_here)
  expect paint_of(tab, shown.filter(plane => plane.cause == :storm(:ada))[0]) == pink
  expect paint_of(tab, shown.filter(plane => plane.cause == :storm(:bruno))[0]) == cyan
  expect paint_of(tab, shown.filter(plane => plane.cause is none)[0]) == silver
}

// It's read where the wings meet, since the rest is too thin to be sure of filling a pixel.
fn paint_of(tab: BrowserTab, plane: Plane) -> TestColor {
  color(tab, plane.center + plane.heading * (plane.size * 0.2))
}

test "a late flight leaves a trail of its color, and lost minutes gather round their airport" {
  set_time_limit(10m)
  tab = open_world()
  view = lens_of(tab)
  latest = lone_planes(view)
    .filter(plane => plane.cause == :storm(:ada))
    .sorted_by(plane => -plane.size)[0]
  expect is_pinkish(color(tab, latest.center - latest.heading * 18))
  expect not is_pinkish(color(tab, latest.center + latest.heading * 22))

  from_miami = color(tab, Arc { from: view.airport(:mia), to: view.airport(:dfw) }.point(0.25))
  expect from_miami.b > 170 and from_miami.r < 80

  seeds = blooms.seeds_of(losses.by_airport(untouched_day(1).log), Stage { lens: view, now: 760 })
  north_of_chicago = view.airport(:ord) - vec2(0, 20)
  expect is_pinkish(
    color(tab, seeds.sorted_by(seed => (seed.center - north_of_chicago).length())[0].center)
  )
}

test "touching a late flight lights its ancestry, and tells its story" {
  set_time_limit(10m)
  tab = open_world()
  view = lens_of(tab)
  on_route = [
    Arc { from: view.airport(:ord), to: view.airport(:phx) }.point(0.6),
    Arc { from: view.airport(:ord), to: view.airport(:yyc) }.point(0.8),
  ]

  expect is_pinkish(color(tab, on_route[1]))
  all = traffic.planes_of(untouched_day(1).log, Stage { lens: view, now: 760 })
  waiting = all.filter(plane => plane.flight == numbered(263))[0]
  expect not waiting.is_here and not is_pinkish(color(tab, waiting.center))
  touch(tab, waiting.center)
  look(tab)
  expect color(tab, on_route[0]).r == 255 and not is_pinkish(color(tab, on_route[1]))
  expect tab.texts(css(".verdict")) == ["60 minutes late"]
  expect tab.texts(css(".origin")) == [
    "The sky over Phoenix is clear. It goes back to storm Ada in Chicago at 08:20, 2,312 km away.",
  ]
  expect tab.texts(css("ol li > button"))
    == ["Washington → Chicago", "Chicago → Phoenix", "Phoenix → Los Angeles"]
  expect tab.texts(css(".reason")) == [
    "1 min circling storm Ada over Chicago",
    "1 min waiting for its crew to come off flight 113 and rest, which goes back to storm Ada",
    "59 min grounded by storm Ada in Chicago",
    "60 min waiting for an aircraft, as flight 171 was late, which goes back to storm Ada",
  ]

  expect tab.texts(css(".labels .step")) == ["1", "2", "3"]
  touch(tab, view.to_screen(project(26, 120)))
  expect tab.count(css(".step")) == 0
  touch(tab, on_route[1])
  expect tab.texts(css("h2")) == ["Chicago → Calgary"]
}

test "a right click on the map isn't a touch" {
  set_time_limit(10m)
  tab = open_world(is_drawn: false)
  tab.click("Phoenix → Los Angeles 60 min")
  tab.right_click(css("canvas"))
  expect tab.texts(css("h2")) == ["Phoenix → Los Angeles"]
}

test "touching a lit route picks its own flight, before it's flown and under newer trails" {
  set_time_limit(10m)
  tab = open_world(is_drawn: false)
  view = lens_of(tab)
  tab.click("Phoenix → Los Angeles 60 min")
  tab.type("Time of day", each("1000", "500"))
  touch(tab, Arc { from: view.airport(:ord), to: view.airport(:phx) }.point(0.45))
  expect tab.texts(css("h2")) == ["Chicago → Phoenix"]
}

test "a touch on any route that a cause has lit picks one of its flights, at any hour" {
  set_time_limit(40m)
  tab = open_world(is_drawn: false)
  tab.set_frame_rate(4)
  (view, log) = (lens_of(tab), untouched_day(1).log)
  lit = ancestry.descendants(log, :storm(:bruno)).map(link => log.trip(link.flight).flight)
  for minute in [240, 800, 1400] {
    tab.type("Time of day", "{minute}")
    stage = Stage { lens: view, now: F32(minute) }
    points = lit.map(flight => Arc(flight, view).point(0.5)).filter(point => is_open(point, stage))
    expect points.size >= 5
    for point in points {
      tab.click(css(".causes .bruno"))
      touch(tab, point)
      heading = tab.texts(css("hgroup p")).join("")
      expect lit.any(flight => heading.starts_with("Flight {number_of(flight.id)},"))
      tab.click("Back to the whole day")
    }
  }
}

// Whether there's no airport, aircraft or storm to take a touch here.
fn is_open(point: Vec2, stage: Stage) -> Bool {
  marks = Airport.all.map(airport => stage.lens.airport(airport))
    + traffic.planes_of(untouched_day(1).log, stage).map(plane => plane.center)
  marks.all(mark => (mark - point).length() > 24)
    and storms.forecast(1).all(storm => (stage.lens.to_screen(storm.place) - point).length() > 70)
}

test "a storm that's dragged onto an airport breaks there, and one out at sea delays nobody" {
  set_time_limit(10m)
  tab = open_world()
  view = lens_of(tab)
  point_at(tab, view.airport(:ord))
  tab.pointer_down()
  point_at(tab, view.to_screen(project(26, 120)))
  expect tab.is_visible("Over no airport, 12:40–15:40") and tab.is_visible("0 late minutes")
  point_at(tab, view.airport(:den))
  expect tab.is_visible("Over Denver, 12:40–15:40") and not tab.is_visible("0 late minutes")
  expect tab.texts(css("aside li span"))[0] == "Denver"
  tab.pointer_up()
  wait(300ms)
  look(tab)
  expect tab.texts(css(".storm.raging")) == ["Ada 12:40–15:40", "Bruno 11:30–14:30"]
  cloud = color(tab, view.airport(:den) + vec2(-1, -1.5) * view.scale())
  expect cloud.r > cloud.g + 15
}

test "a story names the right one of two cities that a storm covers" {
  set_time_limit(10m)
  tab = open_world(is_drawn: false)
  view = lens_of(tab)
  tab.type("Time of day", "960")
  point_at(tab, view.airport(:jfk))
  tab.pointer_down()
  point_at(tab, (view.airport(:dfw) + view.airport(:sat)) / 2)
  expect tab.is_visible("Over Dallas and San Antonio, 16:00–19:00")
  tab.pointer_up()
  for (number, told) in [
    (
      436,
      "The sky over Denver is clear. 29 of the 30 late minutes go back to storm Cleo in Dallas at 17:40, 1,038 km away.",
    ),
    (399, "83 of the 112 late minutes go back to storm Cleo in San Antonio at 17:19, 404 km away."),
  ] {
    open_story(tab, number)
    expect tab.texts(css(".origin")) == [told]
    tab.click("Back to the whole day")
  }
}

test "the arrow keys pan a zoomed map" {
  set_time_limit(10m)
  tab = open_world(is_drawn: false)
  tab.click("Zoom in")
  expect tab.bounding_box(css(".city", text: "Boston")).x > 1200.0
  for _ in 0..5 { tab.press_in(css("canvas"), "right") }
  expect tab.bounding_box(css(".city", text: "Boston")).x < 1100.0
}

test "the keys can put a storm over two airports, or out to sea" {
  set_time_limit(10m)
  tab = open_world(is_drawn: false)
  tab.click(css(".causes .cleo"))
  tab.press_in(css("canvas"), "shift+right")
  expect tab.is_visible("Over Boston and New York, 12:40–15:40")
  for _ in 0..3 { tab.press_in(css("canvas"), "shift+down") }
  expect tab.is_visible("Over no airport, 12:40–15:40") and tab.is_visible("0 late minutes")
  for key in ["up", "left", "left"] { tab.press_in(css("canvas"), "shift+{key}") }
  expect tab.is_visible("Over New York and Washington, 12:40–15:40")
}

test "on a zoomed map, Shift and an arrow move a storm that's out of sight by one step" {
  set_time_limit(10m)
  tab = open_world(is_drawn: false)
  for _ in 0..2 { tab.click("Zoom in") }
  tab.click(css(".causes .cleo"))
  expect tab.bounding_box(css(".city", text: "New York")).x > 1200.0
  tab.press_in(css("canvas"), each("shift+right", "shift+up"))
  expect tab.is_visible("Over Boston and New York, 12:40–15:40")
  expect tab.texts(css(".verdict")) == ["1,438 late minutes"]
}

test "a spare is parked where it's placed, and slack shows as a ring" {
  set_time_limit(10m)
  tab = open_world()
  view = lens_of(tab)
  ring = view.airport(:yul) + vec2(-11.5 * view.mark_scale(), 0)
  stand = view.airport(:yul) + vec2(3.3, -19) * view.mark_scale()
  expect color(tab, ring).r < 70 and color(tab, stand).r < 70
  tab.click("Place a spare aircraft (6 left)")
  touch(tab, view.airport(:yul))
  expect tab.texts(css(".spares")) == ["+1 spare"]
  touch(tab, view.airport(:yul))
  expect tab.texts(css("h2")) == ["Montréal"]
  tab.type("Slack between flights here", "45")
  tab.click("Back to the whole day")
  wait(300ms)
  look(tab)
  expect color(tab, ring).r > 130 and color(tab, stand).r > 130
}

test "a touch doesn't place a spare once the panel has stopped asking for one" {
  set_time_limit(10m)
  tab = open_world(is_drawn: false)
  tab.click("Place a spare aircraft (6 left)")
  tab.click("Phoenix → Los Angeles 60 min")
  touch(tab, lens_of(tab).airport(:yul))
  expect tab.count(css(".spares")) == 0 and tab.texts(css("h2")) == ["Montréal"]
}

test "the clock runs, night falls, and a new day brings new storms but keeps the viewer's" {
  set_time_limit(20m)
  tab = open_world()
  plains = lens_of(tab).to_screen(project(53, 104))
  by_day = color(tab, plains)
  tab.click("Play")
  wait(1100ms)
  expect tab.texts(css(".clock")) == ["12:46"]

  look_at(tab, "Miami")
  tab.click("Cleo")
  tab.click("Back to the whole day")
  tab.type("Time of day", "1440")
  wait(300ms)
  look(tab)
  expect color(tab, plains).g * 3 < by_day.g * 2

  tab.type("Time of day", "1679")
  wait(200ms)
  expect tab.has_text(css("aside"), "Day 2")
  tab.click(css(".causes .cleo"))
  expect tab.is_visible("Over Miami, 16:00–19:00")
  tab.click("Back to the whole day")
  tab.click(css(".causes .ada"))
  expect tab.is_visible("Over {storms.forecast(2)[0].airports()[0].city}, 07:00–10:00")
}

test "scrubbing to the end of the day and back doesn't lose the day" {
  set_time_limit(10m)
  tab = open_world(is_drawn: false)
  tab.click("Play")
  width = tab.bounding_box("Time of day").width
  tab.point_at("Time of day", width / 2.0, 20.0)
  tab.pointer_down()
  tab.point_at("Time of day", width + 5.0, 20.0)
  wait(200ms)
  tab.point_at("Time of day", width / 2.0, 20.0)
  tab.pointer_up()
  expect tab.has_text(css("aside"), "Day 1,")
}

test "the clock stands still while any slider is held, and runs once it's let go anywhere" {
  set_time_limit(10m)
  tab = open_world(is_drawn: false)
  tab.set_frame_rate(10)
  tab.click("Play")
  sliders = tab.bounding_boxes(css("input[type=range]"))
  expect sliders.size == 6
  for slider in sliders {
    tab.point_at(css("main"), slider.x + slider.width / 2.0, slider.y + slider.height / 2.0)
    tab.pointer_down()
    held = tab.texts(css(".clock"))
    wait(400ms)
    expect tab.texts(css(".clock")) == held
    tab.point_at(css("main"), slider.x + slider.width / 2.0, 5.0)
    tab.pointer_up()
    wait(400ms)
    expect tab.texts(css(".clock")) > held
  }
}

test "the keys take the duty limit from 9 hours to 14, by half hours" {
  set_time_limit(10m)
  tab = open_tab("/")
  for (key, shown) in [
    ("right", "12 h"), ("end", "14 h"), ("right", "14 h"), ("home", "9 h"), ("right", "9 h 30 min"),
  ] {
    tab.press_in("Duty limit", key)
    expect tab.is_visible(shown)
  }
}

test "the duty limit's slider stays put while a finger drags it through every limit" {
  set_time_limit(20m)
  (width, height, scrolled, minute) = each(
    (1200, 720, 0.0, 990),
    (1200, 720, 300.0, 990),   // The clear-sky list, whose order changes, is at the top.
    (1200, 720, 2000.0, 990),  // The list of time-outs shrinks, at the end of the panel.
    (1200, 1200, 0.0, 1260),   // The totals change their widths, and the clear-sky list its length.
    (390, 800, 0.0, 990),
    (390, 800, 2000.0, 990),
  )

  tab = open_window(width, height, has_touch_screen: true)
  tab.type("Duty limit", "660")
  tab.type("Time of day", "{minute}")
  tab.scroll_by(css(".subject"), 0.0, scrolled)
  tab.finger_down("Duty limit", tab.bounding_box("Duty limit").width * 0.4, 8.0)
  (held, slack) = (tab.bounding_box("Duty limit"), tab.bounding_box("Slack everywhere"))
  expect slack.y < held.y
  for step in [3, 2, 1, 0, 5, 6, 7, 8, 9, 10] {
    tab.finger_move("Duty limit", 8.0 + (held.width - 16.0) * F64(step) / 10.0, 8.0)
    expect tab.value("Duty limit") == "{540 + 30 * step}"
    expect tab.bounding_box("Duty limit") == held
  }

  tab.finger_up()
}

test "on a phone, a pinch zooms the map and its labels together" {
  set_time_limit(10m)
  tab = open_window(390, 800, has_gpu: true, has_touch_screen: true, is_paused: false)
  look(tab)
  expect tab.is_visible("DEN") and not tab.overflows_horizontally(css("html"))

  denver = lens_of(tab).airport(:den)
  (x, y) = (F64(denver.x), F64(denver.y))
  tab.finger_down(css("canvas"), x, y)
  tab.finger_down(css("canvas"), x + 50.0, y, finger: 2)
  tab.finger_move(css("canvas"), x + 125.0, y, finger: 2)
  tab.finger_up(finger: 2)
  tab.finger_up()
  look(tab)
  label = tab.bounding_box(css(".city", text: "Denver"))
  expect (label.x + label.width / 2.0 - x).abs() < 2.0
  expect color(tab, denver) == sunshine
}

// Taps a point of the window with a finger.
fn tap(tab: BrowserTab, x: F64, y: F64) {
  tab.finger_down(css("main"), x, y)
  tab.finger_up()
}

test "on a phone, a tap on a storm's label opens it, and one on the airport under it opens that" {
  set_time_limit(10m)
  tab = open_world(is_drawn: false, has_touch_screen: true)
  for (width, height) in [(844, 390), (390, 800)] {
    tab.resize(width, height)
    wait(100ms)
    for name in ["Ada", "Bruno", "Cleo"] {
      label = tab.bounding_box(css(".storm", text: name))
      tap(tab, label.x + label.width / 2.0, label.y + label.height / 2.0)
      expect tab.texts(css("h2")) == ["Storm {name}"]
    }
  }

  dallas = lens_of(tab).airport(:dfw)
  tap(tab, F64(dallas.x), F64(dallas.y))
  expect tab.texts(css("h2")) == ["Dallas"]
}

// The middle of a box, and a point just inside each of its corners.
fn spots_in(box: BoundingBox) -> List<(F64, F64)> {
  (left, right) = (box.x + 1.0, box.x + box.width - 1.0)
  (top, bottom) = (box.y + 1.0, box.y + box.height - 1.0)
  [
    ((left + right) / 2.0, (top + bottom) / 2.0),
    (left, top),
    (right, top),
    (left, bottom),
    (right, bottom),
  ]
}

test "at any size and zoom, a tap or a click on any part of a storm's label opens that storm" {
  set_time_limit(20m)
  (width, height, is_finger) =
    each((320, 568, true), (390, 800, true), (844, 390, true), (1200, 720, false))
  tab = open_world(is_drawn: false, has_touch_screen: is_finger)
  tab.set_frame_rate(10)
  tab.resize(width, height)

  // Ada joins Bruno, so that each one's label is near the other's cloud.
  look_at(tab, "Dallas")
  tab.click(css("aside button", text: "Ada"))
  var tried = 0
  for zooms in 0..3 {
    if zooms > 0 { tab.click("Zoom in") }
    wait(200ms)
    for name in ["Ada", "Bruno", "Cleo"] {
      for (x, y) in spots_in(tab.bounding_box(css(".storm.{name.lower_ascii()}"))) {
        if not holds(tab.bounding_box(css("canvas")), x, y) { continue }
        tab.press("escape")
        if is_finger {
          tap(tab, x, y)
        } else {
          tab.point_at(css("main"), x, y)
          tab.pointer_down()
          tab.pointer_up()
        }

        expect tab.texts(css("h2")) == ["Storm {name}"]
        tried += 1
      }
    }
  }

  expect tried >= 35
}

test "a storm's label takes no tap from beside it, and no drag or placing from on it" {
  set_time_limit(10m)
  tab = open_world(is_drawn: false, has_touch_screen: true)
  tab.resize(390, 800)
  wait(100ms)
  label = tab.bounding_box(css(".storm.bruno"))
  (x, y) = (label.x + label.width / 2.0, label.y + label.height / 2.0)
  for beside in [label.x - 2.0, label.x + label.width + 2.0] {
    tap(tab, beside, y)
    expect tab.count(css("h2")) == 1 and not tab.has_text(css("h2"), "Storm")
    tab.click("Back to the whole day")
  }

  tab.click("Place a spare aircraft (6 left)")
  tap(tab, x, y)
  expect tab.texts(css(".spares")) == ["+1 spare"] and tab.count(css("h2")) == 0

  // Cleo's label is within reach of its cloud, so this drags the storm out to sea.
  cleo = tab.bounding_box(css(".storm.cleo"))
  tab.finger_down(css("main"), cleo.x + cleo.width / 2.0, cleo.y + cleo.height / 2.0)
  tab.finger_move(css("main"), cleo.x + cleo.width / 2.0, cleo.y + 90.0)
  expect tab.is_visible("Over no airport, 12:40–15:40")
}

test "a crew rides at its aircraft's nose, and a delay that it carries on is dashed" {
  set_time_limit(10m)
  tab = open_world()
  view = lens_of(tab)
  plane = lone_planes(view).sorted_by(shown => -shown.size)[0]
  expect is_pinkish(color(tab, plane.center + plane.heading * (plane.size * 1.42)))

  tab.click("Phoenix → Los Angeles 60 min")
  wait(300ms)
  look(tab)
  expect lit_pixels(tab, Arc { from: view.airport(:ord), to: view.airport(:phx) }) == 12
  expect lit_pixels(tab, Arc { from: view.airport(:dca), to: view.airport(:ord) }) is 6..=9
}

// How many of the 12 pixels after an arc's middle are bright.
fn lit_pixels(tab: BrowserTab, arc: Arc) -> Size {
  List
    .filled_by(12, i => color(tab, arc.point(0.5 + F32(i) / arc.length())))
    .count(seen => seen.r > 170)
}

test "a swap is announced on the map as its flight leaves" {
  set_time_limit(10m)
  tab = open_world()
  day = untouched_day(1)
  first = day.rescues.min_by(rescue => day.log.trip(rescue.flight).left) else panic("no swaps")
  left = day.log.trip(first.flight).left
  tab.type("Time of day", "{left - 1}")
  expect tab.count(css(".labels .rescue")) == 0
  tab.type("Time of day", "{left}")
  expect tab.texts(css(".labels .rescue")) == ["Swap saves {first.saved} min"]
}

test "a time-out is announced at its airport for half an hour" {
  set_time_limit(10m)
  tab = open_world(is_drawn: false)

  // One is at 16:31, and the next at 17:01.
  tab.type("Time of day", "990")
  expect tab.count(css(".labels .timeout")) == 0
  for (minute, airport) in [(991, Airport.jfk), (1020, Airport.jfk), (1021, Airport.lax)] {
    tab.type("Time of day", "{minute}")
    expect tab.texts(css(".labels .timeout")) == ["Crew times out"]
    expect is_announced_at(tab, "timeout", airport)
  }
}

test "the map's notices follow the duty limit" {
  set_time_limit(10m)
  tab = open_world(is_drawn: false)

  // At 11 hours, flight 286's crew times out at 13:51.
  tab.type("Time of day", "831")
  expect tab.count(css(".labels .timeout")) == 0
  tab.type("Duty limit", "660")
  expect tab.texts(css(".labels .timeout")) == ["Crew times out"]
  expect is_announced_at(tab, "timeout", world.published.flights[numbered(286)].from)
}

test "a reserve is marked where it's placed, beside any spare, and announced there as it leaves" {
  set_time_limit(10m)
  tab = open_world(is_drawn: false)
  view = lens_of(tab)
  tab.click("Place a spare aircraft (6 left)")
  tab.click("Place a reserve crew (6 left)")
  touch(tab, view.airport(:jfk))
  expect tab.texts(css(".spares, .reserves")) == ["+1 reserve"]
  tab.type("Time of day", "998")
  expect tab.count(css(".labels .reserve")) == 0
  tab.type("Time of day", "999")
  expect tab.texts(css(".labels .reserve")) == ["Reserve saves 120 min"]
  expect is_announced_at(tab, "reserve", :jfk)
  expect are_apart(tab.bounding_boxes(css(".reserves, .storm")))

  tab.resize(390, 800)
  wait(300ms)
  notice = tab.bounding_box(css(".labels .reserve"))
  expect notice.x + notice.width <= 390.0
  tab.click("Place a spare aircraft (6 left)")
  touch(tab, lens_of(tab).airport(:jfk))
  expect tab.texts(css(".spares, .reserves")) == ["+1 spare", "+1 reserve"]
  expect are_apart(tab.bounding_boxes(css(".spares, .reserves, .storm")))
}

fn are_apart(boxes: [BoundingBox]) -> Bool {
  boxes.all(box => boxes.count(other => other.overlaps(box)) == 1)
}

test "two flights of a story that share a route both show their numbers" {
  set_time_limit(10m)
  tab = open_world(is_drawn: false)
  look_at(tab, "Chicago")
  tab.click(in_row("08:10", "Minneapolis"))
  expect tab.texts(css("ol li > button"))[..2] == ["Boston → Chicago", "Boston → Chicago"]
  expect tab.count(css(".labels .step")) == 3
  expect are_apart(tab.bounding_boxes(css(".labels .step")))
}

// An airport's sun, out to the tips of its rays.
fn sun_box(airport: Airport, map: BoundingBox) -> BoundingBox {
  view = Lens { size: vec2(F32(map.width), F32(map.height)) }
  sun = Sun(airport, Weather {}, 0, Stage { lens: view, now: 760 })
  (x, y, reach) = (map.x + F64(sun.center.x), map.y + F64(sun.center.y), F64(sun.radius) * 2.3)
  BoundingBox { x: x - reach, y: y - reach, width: 2.0 * reach, height: 2.0 * reach }
}

test "on a phone, Montréal's sun and name can be seen as the page opens, and so can Cleo's" {
  set_time_limit(10m)
  tab = open_world(is_drawn: false)
  tab.resize(390, 800)
  look(tab)
  cleo = tab.bounding_box(css(".storm", text: "Cleo"))
  expect are_apart([cleo, tab.bounding_box(css(".city", text: "YUL"))])
  expect are_apart([cleo, sun_box(:yul, tab.bounding_box(css("canvas")))])
  expect cleo.x + cleo.width <= 390.0 and color(tab, lens_of(tab).airport(:yul)) == sunshine
}

test "at any size, storms on a hub hide no airport or name, and their labels can all be seen" {
  set_time_limit(30m)
  tab = open_world(is_drawn: false)
  tab.set_frame_rate(2)
  for hub in Airport.all.filter(airport => airport.is_hub) {
    tab.click("Look at an airport")
    tab.click(role(:option, hub.city))
    for name in ["Ada", "Bruno", "Cleo"] { tab.click(css("aside button", text: name)) }
    tab.click("Back to the whole day")
    for (width, height) in [
      (390, 800), (320, 568), (844, 390), (744, 1133), (1920, 1080), (1200, 720),
    ] {
      tab.resize(width, height)
      wait(600ms)
      expect_clear_labels(tab)
    }
  }
}

fn is_within(box: BoundingBox, map: BoundingBox) -> Bool {
  holds(map, box.x, box.y) and holds(map, box.x + box.width, box.y + box.height)
}

// All three storms' labels are on the unzoomed map, and hide nothing.
fn expect_clear_labels(tab: BrowserTab) {
  (map, labels) = (tab.bounding_box(css("canvas")), tab.bounding_boxes(css(".storm")))
  others = tab.bounding_boxes(css(".city, .map button"))
    + Airport.all.map(airport => sun_box(airport, map))
  expect labels.size == 3 and are_apart(labels)
  for label in labels {
    expect not others.any(other => other.overlaps(label))
    expect is_within(label, map)
  }
}

test "in a wide window, a storm on Calgary has all of its label on the map" {
  set_time_limit(10m)
  tab = open_world(is_drawn: false)
  look_at(tab, "Calgary")
  tab.click(css("aside button", text: "Ada"))
  for (width, height) in [(1366, 650), (1440, 760), (1920, 950)] {
    tab.resize(width, height)
    wait(100ms)
    expect tab.texts(css(".storm.ada")) == ["Ada 12:40–15:40"]
    expect_clear_labels(tab)
  }
}

test "a storm that's dragged to any edge or corner of the map keeps its whole label on it" {
  set_time_limit(20m)
  tab = open_world(is_drawn: false)
  (width, height) = each((320, 568), (844, 390), (1366, 650))
  tab.resize(width, height)
  wait(100ms)
  (map, view) = (tab.bounding_box(css("canvas")), lens_of(tab))

  // It's held off its middle, toward the map's, so that the middle is stopped by the very edge.
  for corner in [
    vec2(0, 0), vec2(0.5, 0), vec2(1, 0), vec2(1, 0.5), vec2(1, 1), vec2(0.5, 1), vec2(0, 1),
    vec2(0, 0.5),
  ] {
    look_at(tab, "Denver")
    tab.click(css("aside button", text: "Bruno"))
    point_at(tab, view.airport(:den) + (vec2(0.5, 0.5) - corner) * 20)
    tab.pointer_down()
    point_at(tab, vec2(corner.x * (view.size.x - 2) + 1, corner.y * (view.size.y - 2) + 1))
    expect tab.has_text(css("hgroup"), "Storm Bruno")
    tab.pointer_up()
    expect is_within(tab.bounding_box(css(".storm.bruno")), map)
  }
}

test "the map comes back after the GPU is lost, even before dawn, when nothing is flying" {
  set_time_limit(10m)
  tab = open_world()
  tab.type("Time of day", "240")

  // The terrain is painted once when the GPU returns, so drawing has to be on by then.
  tab.set_frame_rate(1)
  tab.set_gpu_drawing(true)
  tab.lose_gpu(missing_for: 1s)
  wait(5s)
  view = lens_of(tab)
  expect color(tab, view.airport(:dfw)) == sunshine
  expect color(tab, view.to_screen(project(51, 104))).g
    > color(tab, view.to_screen(project(26, 120))).g + 10
}
