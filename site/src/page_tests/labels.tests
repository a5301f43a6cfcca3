// The words over the map: what they say, and where they go.
import shading { vec2 }
import test_tabs { BoundingBox, BrowserTab, css, in_row, role, wait }
import ../rules/airports { Airport }
import ../rules/samples { untouched_day }
import ../rules/weather { Weather }
import ../scene/lens { Lens }
import ../scene/stage { Stage }
import ../scene/suns { Sun }
import ./helpers {
  color, holds, is_announced_at, lens_of, look, look_at, open_world, point_at, sunshine, touch,
}

with test_tabs

fn are_apart(boxes: [BoundingBox]) -> Bool {
  boxes.all(box => boxes.count(other => other.overlaps(box)) == 1)
}

// An airport's sun, out to the tips of its rays.
fn sun_box(airport: Airport, map: BoundingBox) -> BoundingBox {
  view = Lens { size: vec2(F32(map.width), F32(map.height)) }
  sun = Sun(airport, Weather {}, 0, Stage { lens: view, now: 760 })
  (x, y, reach) = (map.x + F64(sun.center.x), map.y + F64(sun.center.y), F64(sun.radius) * 2.3)
  BoundingBox { x: x - reach, y: y - reach, width: 2.0 * reach, height: 2.0 * reach }
}

fn is_within(box: BoundingBox, map: BoundingBox) -> Bool {
  holds(map, box.x, box.y) and holds(map, box.x + box.width, box.y + box.height)
}

// All three storms' labels are on the unzoomed map, and hide nothing.
fn expect_clear_labels(tab: BrowserTab) {
  (map, labels) = (tab.bounding_box(css("canvas")), tab.bounding_boxes(css(".storm")))
  others = tab.bounding_boxes(css(".city, .map button"))
    + Airport.all.map(airport => sun_box(airport, map))
  expect labels.size == 3 and are_apart(labels)
  for label in labels {
    expect not others.any(other => other.overlaps(label))
    expect is_within(label, map)
  }
}

test "a swap is announced on the map as its flight leaves" {
  set_time_limit(10m)
  tab = open_world()
  day = untouched_day(1)
  first = day.rescues.min_by(rescue => day.log.trip(rescue.flight).left) else panic("no swaps")
  left = day.log.trip(first.flight).left
  tab.type("Time of day", "{left - 1}")
  expect tab.count(css(".labels .rescue")) == 0
  tab.type("Time of day", "{left}")
  expect tab.texts(css(".labels .rescue")) == ["Swap saves {first.saved} min"]
}

test "a time-out is announced at its airport for half an hour" {
  set_time_limit(10m)
  tab = open_world(is_drawn: false)

  // One is at 16:31, and the next at 17:01.
  tab.type("Time of day", "990")
  expect tab.count(css(".labels .timeout")) == 0
  for (minute, airport) in [(991, Airport.jfk), (1020, Airport.jfk), (1021, Airport.lax)] {
    tab.type("Time of day", "{minute}")
    expect tab.texts(css(".labels .timeout")) == ["Crew times out"]
    expect is_announced_at(tab, "timeout", airport)
  }
}

test "a reserve is marked where it's placed, beside any spare, and announced there as it leaves" {
  set_time_limit(10m)
  tab = open_world(is_drawn: false)
  view = lens_of(tab)
  tab.click("Place a spare aircraft (6 left)")
  tab.click("Place a reserve crew (6 left)")
  touch(tab, view.airport(:jfk))
  expect tab.texts(css(".spares, .reserves")) == ["+1 reserve"]
  tab.type("Time of day", "998")
  expect tab.count(css(".labels .reserve")) == 0
  tab.type("Time of day", "999")
  expect tab.texts(css(".labels .reserve")) == ["Reserve saves 120 min"]
  expect is_announced_at(tab, "reserve", :jfk)
  expect are_apart(tab.bounding_boxes(css(".reserves, .storm")))

  tab.resize(390, 800)
  wait(300ms)
  notice = tab.bounding_box(css(".labels .reserve"))
  expect notice.x + notice.width <= 390.0
  tab.click("Place a spare aircraft (6 left)")
  touch(tab, lens_of(tab).airport(:jfk))
  expect tab.texts(css(".spares, .reserves")) == ["+1 spare", "+1 reserve"]
  expect are_apart(tab.bounding_boxes(css(".spares, .reserves, .storm")))
}

test "two flights of a story that share a route both show their numbers" {
  set_time_limit(10m)
  tab = open_world(is_drawn: false)
  look_at(tab, "Chicago")
  tab.click(in_row("08:10", "Minneapolis"))
  expect tab.texts(css("ol li > button"))[..2] == ["Boston → Chicago", "Boston → Chicago"]
  expect tab.count(css(".labels .step")) == 3
  expect are_apart(tab.bounding_boxes(css(".labels .step")))
}

test "on a phone, Montréal's sun and name can be seen as the page opens, and so can Cleo's" {
  set_time_limit(10m)
  tab = open_world(is_drawn: false)
  tab.resize(390, 800)
  look(tab)
  cleo = tab.bounding_box(css(".storm", text: "Cleo"))
  expect are_apart([cleo, tab.bounding_box(css(".city", text: "YUL"))])
  expect are_apart([cleo, sun_box(:yul, tab.bounding_box(css("canvas")))])
  expect cleo.x + cleo.width <= 390.0 and color(tab, lens_of(tab).airport(:yul)) == sunshine
}

test "at any size, storms on a hub hide no airport or name, and their labels can all be seen" {
  set_time_limit(30m)
  tab = open_world(is_drawn: false)
  tab.set_frame_rate(2)
  for hub in Airport.all.filter(airport => airport.is_hub) {
    tab.click("Look at an airport")
    tab.click(role(:option, hub.city))
    for name in ["Ada", "Bruno", "Cleo"] { tab.click(css("aside button", text: name)) }
    tab.click("Back to the whole day")
    for (width, height) in [
      (390, 800), (320, 568), (844, 390), (744, 1133), (1920, 1080), (1200, 720),
    ] {
      tab.resize(width, height)
      wait(600ms)
      expect_clear_labels(tab)
    }
  }
}

test "in a wide window, a storm on Calgary has all of its label on the map" {
  set_time_limit(10m)
  tab = open_world(is_drawn: false)
  look_at(tab, "Calgary")
  tab.click(css("aside button", text: "Ada"))
  for (width, height) in [(1366, 650), (1440, 760), (1920, 950)] {
    tab.resize(width, height)
    wait(100ms)
    expect tab.texts(css(".storm.ada")) == ["Ada 12:40–15:40"]
    expect_clear_labels(tab)
  }
}

test "a storm that's dragged to any edge or corner of the map keeps its whole label on it" {
  set_time_limit(20m)
  tab = open_world(is_drawn: false)
  (width, height) = each((320, 568), (844, 390), (1366, 650))
  tab.resize(width, height)
  wait(100ms)
  (map, view) = (tab.bounding_box(css("canvas")), lens_of(tab))

  // It's held off its middle, toward the map's, so that the middle is stopped by the very edge.
  for corner in [
    vec2(0, 0), vec2(0.5, 0), vec2(1, 0), vec2(1, 0.5), vec2(1, 1), vec2(0.5, 1), vec2(0, 1),
    vec2(0, 0.5),
  ] {
    look_at(tab, "Denver")
    tab.click(css("aside button", text: "Bruno"))
    point_at(tab, view.airport(:den) + (vec2(0.5, 0.5) - corner) * 20)
    tab.pointer_down()
    point_at(tab, vec2(corner.x * (view.size.x - 2) + 1, corner.y * (view.size.y - 2) + 1))
    expect tab.has_text(css("hgroup"), "Storm Bruno")
    tab.pointer_up()
    expect is_within(tab.bounding_box(css(".storm.bruno")), map)
  }
}
