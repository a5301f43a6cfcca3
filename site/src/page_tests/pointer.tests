// What a mouse or a finger opens, or zooms, on the map.
import shading { Vec2, vec2 }
import test_tabs { BoundingBox, BrowserTab, css, wait }
import ../rules/airports { Airport }
import ../rules/ancestry
import ../rules/samples { number_of, numbered, untouched_day }
import ../scene/arcs { Arc }
import ../scene/geography { project }
import ../scene/stage { Stage }
import ../scene/traffic
import ../storms
import ./helpers {
  color, holds, is_pinkish, lens_of, look, look_at, open_window, open_world, point_at, sunshine,
  touch,
}

with test_tabs

// Whether there's no airport, aircraft or storm to take a touch here.
fn is_open(point: Vec2, stage: Stage) -> Bool {
  marks = Airport.all.map(airport => stage.lens.airport(airport))
    + traffic.planes_of(untouched_day(1).log, stage).map(plane => plane.center)
  marks.all(mark => (mark - point).length() > 24)
    and storms.forecast(1).all(storm => (stage.lens.to_screen(storm.place) - point).length() > 70)
}

// Taps a point of the window with a finger.
fn tap(tab: BrowserTab, x: F64, y: F64) {
  tab.finger_down(css("main"), x, y)
  tab.finger_up()
}

// The middle of a box, and a point just inside each of its corners.
fn spots_in(box: BoundingBox) -> List<(F64, F64)> {
  (left, right) = (box.x + 1.0, box.x + box.width - 1.0)
  (top, bottom) = (box.y + 1.0, box.y + box.height - 1.0)
  [
    ((left + right) / 2.0, (top + bottom) / 2.0),
    (left, top),
    (right, top),
    (left, bottom),
    (right, bottom),
  ]
}

test "touching a late flight lights its ancestry, and tells its story" {
  set_time_limit(10m)
  tab = open_world()
  view = lens_of(tab)
  on_route = [
    Arc { from: view.airport(:ord), to: view.airport(:phx) }.point(0.6),
    Arc { from: view.airport(:ord), to: view.airport(:yyc) }.point(0.8),
  ]

  expect is_pinkish(color(tab, on_route[1]))
  all = traffic.planes_of(untouched_day(1).log, Stage { lens: view, now: 760 })
  waiting = all.filter(plane => plane.flight == numbered(263))[0]
  expect not waiting.is_here and not is_pinkish(color(tab, waiting.center))
  touch(tab, waiting.center)
  look(tab)
  expect color(tab, on_route[0]).r == 255 and not is_pinkish(color(tab, on_route[1]))
  expect tab.texts(css(".verdict")) == ["60 minutes late"]
  expect tab.texts(css(".origin")) == [
    "The sky over Phoenix is clear. It goes back to storm Ada in Chicago at 08:20, 2,312 km away.",
  ]
  expect tab.texts(css("ol li > button"))
    == ["Washington → Chicago", "Chicago → Phoenix", "Phoenix → Los Angeles"]
  expect tab.texts(css(".reason")) == [
    "1 min circling storm Ada over Chicago",
    "1 min waiting for its crew to come off flight 113 and rest, which goes back to storm Ada",
    "59 min grounded by storm Ada in Chicago",
    "60 min waiting for an aircraft, as flight 171 was late, which goes back to storm Ada",
  ]

  expect tab.texts(css(".labels .step")) == ["1", "2", "3"]
  touch(tab, view.to_screen(project(26, 120)))
  expect tab.count(css(".step")) == 0
  touch(tab, on_route[1])
  expect tab.texts(css("h2")) == ["Chicago → Calgary"]
}

test "a right click on the map isn't a touch" {
  set_time_limit(10m)
  tab = open_world(is_drawn: false)
  tab.click("Phoenix → Los Angeles 60 min")
  tab.right_click(css("canvas"))
  expect tab.texts(css("h2")) == ["Phoenix → Los Angeles"]
}

test "touching a lit route picks its own flight, before it's flown and under newer trails" {
  set_time_limit(10m)
  tab = open_world(is_drawn: false)
  view = lens_of(tab)
  tab.click("Phoenix → Los Angeles 60 min")
  tab.type("Time of day", each("1000", "500"))
  touch(tab, Arc { from: view.airport(:ord), to: view.airport(:phx) }.point(0.45))
  expect tab.texts(css("h2")) == ["Chicago → Phoenix"]
}

test "a touch on any route that a cause has lit picks one of its flights, at any hour" {
  set_time_limit(40m)
  tab = open_world(is_drawn: false)
  tab.set_frame_rate(4)
  (view, log) = (lens_of(tab), untouched_day(1).log)
  lit = ancestry.descendants(log, :storm(:bruno)).map(link => log.trip(link.flight).flight)
  for minute in [240, 800, 1400] {
    tab.type("Time of day", "{minute}")
    stage = Stage { lens: view, now: F32(minute) }
    points = lit.map(flight => Arc(flight, view).point(0.5)).filter(point => is_open(point, stage))
    expect points.size >= 5
    for point in points {
      tab.click(css(".causes .bruno"))
      touch(tab, point)
      heading = tab.texts(css("hgroup p")).join("")
      expect lit.any(flight => heading.starts_with("Flight {number_of(flight.id)},"))
      tab.click("Back to the whole day")
    }
  }
}

test "on a phone, a tap on a storm's label opens it, and one on the airport under it opens that" {
  set_time_limit(10m)
  tab = open_world(is_drawn: false, has_touch_screen: true)
  for (width, height) in [(844, 390), (390, 800)] {
    tab.resize(width, height)
    wait(100ms)
    for name in ["Ada", "Bruno", "Cleo"] {
      label = tab.bounding_box(css(".storm", text: name))
      tap(tab, label.x + label.width / 2.0, label.y + label.height / 2.0)
      expect tab.texts(css("h2")) == ["Storm {name}"]
    }
  }

  dallas = lens_of(tab).airport(:dfw)
  tap(tab, F64(dallas.x), F64(dallas.y))
  expect tab.texts(css("h2")) == ["Dallas"]
}

test "at any size and zoom, a tap or a click on any part of a storm's label opens that storm" {
  set_time_limit(20m)
  (width, height, is_finger) =
    each((320, 568, true), (390, 800, true), (844, 390, true), (1200, 720, false))
  tab = open_world(is_drawn: false, has_touch_screen: is_finger)
  tab.set_frame_rate(10)
  tab.resize(width, height)

  // Ada joins Bruno, so that each one's label is near the other's cloud.
  look_at(tab, "Dallas")
  tab.click(css("aside button", text: "Ada"))
  var tried = 0
  for zooms in 0..3 {
    if zooms > 0 { tab.click("Zoom in") }
    wait(200ms)
    for name in ["Ada", "Bruno", "Cleo"] {
      for (x, y) in spots_in(tab.bounding_box(css(".storm.{name.lower_ascii()}"))) {
        if not holds(tab.bounding_box(css("canvas")), x, y) { continue }
        tab.press("escape")
        if is_finger {
          tap(tab, x, y)
        } else {
          tab.point_at(css("main"), x, y)
          tab.pointer_down()
          tab.pointer_up()
        }

        expect tab.texts(css("h2")) == ["Storm {name}"]
        tried += 1
      }
    }
  }

  expect tried >= 35
}

test "a storm's label takes no tap from beside it, and no drag or placing from on it" {
  set_time_limit(10m)
  tab = open_world(is_drawn: false, has_touch_screen: true)
  tab.resize(390, 800)
  wait(100ms)
  label = tab.bounding_box(css(".storm.bruno"))
  (x, y) = (label.x + label.width / 2.0, label.y + label.height / 2.0)
  for beside in [label.x - 2.0, label.x + label.width + 2.0] {
    tap(tab, beside, y)
    expect tab.count(css("h2")) == 1 and not tab.has_text(css("h2"), "Storm")
    tab.click("Back to the whole day")
  }

  tab.click("Place a spare aircraft (6 left)")
  tap(tab, x, y)
  expect tab.texts(css(".spares")) == ["+1 spare"] and tab.count(css("h2")) == 0

  // Cleo's label is within reach of its cloud, so this drags the storm out to sea.
  cleo = tab.bounding_box(css(".storm.cleo"))
  tab.finger_down(css("main"), cleo.x + cleo.width / 2.0, cleo.y + cleo.height / 2.0)
  tab.finger_move(css("main"), cleo.x + cleo.width / 2.0, cleo.y + 90.0)
  expect tab.is_visible("Over no airport, 12:40–15:40")
}

test "on a phone, a pinch zooms the map and its labels together" {
  set_time_limit(10m)
  tab = open_window(390, 800, has_gpu: true, has_touch_screen: true, is_paused: false)
  look(tab)
  expect tab.is_visible("DEN") and not tab.overflows_horizontally(css("html"))

  denver = lens_of(tab).airport(:den)
  (x, y) = (F64(denver.x), F64(denver.y))
  tab.finger_down(css("canvas"), x, y)
  tab.finger_down(css("canvas"), x + 50.0, y, finger: 2)
  tab.finger_move(css("canvas"), x + 125.0, y, finger: 2)
  tab.finger_up(finger: 2)
  tab.finger_up()
  look(tab)
  label = tab.bounding_box(css(".city", text: "Denver"))
  expect (label.x + label.width / 2.0 - x).abs() < 2.0
  expect color(tab, denver) == sunshine
}

test "the cursor offers to open a label or an airport, to drag a cloud, and to place a spare" {
  set_time_limit(10m)
  tab = open_world(is_drawn: false)
  (view, map) = (lens_of(tab), tab.bounding_box(css("canvas")))
  label = tab.bounding_box(css(".storm.cleo"))
  on_label =
    vec2(F32(label.x + label.width / 2.0 - map.x), F32(label.y + label.height / 2.0 - map.y))
  on_cloud = view.airport(:jfk) + vec2(2, 1.5) * view.scale()
  for (point, cursor) in [
    (on_label, "pointer"),
    (on_cloud, "grab"),
    (view.airport(:jfk), "pointer"),
    (view.to_screen(project(26, 120)), "default"),
  ] {
    point_at(tab, point)
    expect tab.attribute(css("canvas"), "style") == "cursor: {cursor};"
  }

  tab.click("Place a spare aircraft (6 left)")
  point_at(tab, on_label)
  expect tab.attribute(css("canvas"), "style") == "cursor: copy;"
  tab.pointer_down()
  point_at(tab, on_label + vec2(0, 90))
  expect tab.attribute(css("canvas"), "style") == "cursor: grabbing;"
}
