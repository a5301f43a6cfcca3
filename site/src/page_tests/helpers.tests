// What the page's tests share: ways to open the page, to act on it, and to read it back.
import shading { Vec2, vec2 }
import test_tabs { BoundingBox, BrowserTab, TestColor, css, in_row, open_blank_tab, wait }
import ../app  // Without this, `stet test` lists the page's views as not tested.
import ../rules/airports { Airport }
import ../rules/samples { numbered }
import ../scene/lens { Lens }
import ../world { published }

pub const sunshine = TestColor { r: 255, g: 240, b: 184, a: 255 }

// Reduced motion leaves the clock paused, at 12:40.
pub fn open_window(
  width: Int,
  height: Int,
  has_gpu: Bool = false,
  has_touch_screen: Bool = false,
  is_paused: Bool = true,
) -> BrowserTab {
  tab = open_blank_tab()
  if has_gpu { tab.add_gpu() }
  if has_touch_screen { tab.add_touch_screen() }
  tab.resize(width, height)
  tab.set_reduced_motion(is_paused)
  tab.visit("/")
  tab
}

// The map and the clock need a GPU. Drawing is slow without a real one, so it's off until a test
// asks to `look`.
pub fn open_world(is_drawn: Bool = true, has_touch_screen: Bool = false) -> BrowserTab {
  tab = open_window(1200, 720, has_gpu: true, has_touch_screen: has_touch_screen)
  tab.set_gpu_drawing(is_drawn)
  wait(40ms)
  tab.set_gpu_drawing(false)
  tab
}

pub fn look(tab: BrowserTab) {
  tab.set_gpu_drawing(true)
  wait(40ms)
  tab.set_gpu_drawing(false)
}

pub fn point_at(tab: BrowserTab, point: Vec2) {
  tab.point_at(css("canvas"), F64(point.x), F64(point.y))
}

pub fn touch(tab: BrowserTab, point: Vec2) {
  point_at(tab, point)
  tab.pointer_down()
  tab.pointer_up()
  wait(300ms)
}

pub fn look_at(tab: BrowserTab, city: Str) {
  tab.type("Look at an airport", city)
  tab.press("enter")
}

pub fn open_story(tab: BrowserTab, number: Int) {
  flight = published.flights[numbered(number)]
  look_at(tab, flight.from.city)
  tab.click(in_row("{number}", flight.to.city))
}

pub fn lens_of(tab: BrowserTab) -> Lens {
  box = tab.bounding_box(css("canvas"))
  Lens { size: vec2(F32(box.width), F32(box.height)) }
}

pub fn color(tab: BrowserTab, point: Vec2) -> TestColor {
  tab.color_at(css("canvas"), F64(point.x), F64(point.y))
}

pub fn is_pinkish(seen: TestColor) -> Bool {
  seen.r > 170 and seen.r > seen.g + 70 and seen.b > seen.g
}

pub fn holds(box: BoundingBox, x: F64, y: F64) -> Bool {
  box.x <= x <= box.x + box.width and box.y <= y <= box.y + box.height
}

// Whether the one notice of this kind floats just above the airport.
pub fn is_announced_at(tab: BrowserTab, kind: Str, airport: Airport) -> Bool {
  (box, map) = (tab.bounding_box(css(".labels .{kind}")), tab.bounding_box(css("canvas")))
  place = lens_of(tab).airport(airport)
  (box.x + box.width / 2.0 - map.x - F64(place.x)).abs() < 2.0
    and 0.0 < map.y + F64(place.y) - box.y < 80.0
}

pub fn first_number(text: Str) -> Int {
  text.replace(",", "").words().list().filter_map(word => word.to_int())[0]
}

pub fn late_minutes(tab: BrowserTab) -> Int { first_number(tab.texts(css(".verdict"))[0]) }

pub fn minutes_saved(tab: BrowserTab) -> Int { first_number(tab.texts(css(".outcome b"))[0]) }

pub fn limit_shown(tab: BrowserTab) -> Text {
  tab.texts(css("label:has([aria-label='Duty limit']) b"))[0]
}

// What the last step of a story, or that of a flight that's on time, says of a swap or a spare.
pub fn rescue_told(tab: BrowserTab) -> Text {
  tab.texts(css("li:last-child .rescue, .subject > .rescue")).join(" | ")
}
