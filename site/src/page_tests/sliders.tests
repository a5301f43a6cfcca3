// How the sliders answer a finger, a mouse and the keys, the duty limit's among them.
import random
import test_tabs { BrowserTab, css, open_tab, wait }
import ./helpers { late_minutes, limit_shown, look_at, open_window, open_world }

with test_tabs

const everywhere = "Slack everywhere"
const here = "Slack between flights here"

// Chicago has 20 minutes of slack, and the panel shows the whole day.
fn open_phone() -> BrowserTab {
  tab = open_window(390, 800, has_touch_screen: true)
  look_at(tab, "Chicago")
  tab.type(here, "20")
  tab.click("Back to the whole day")
  tab
}

// Puts a finger on a slider, `along` of the way from its left end, and moves it by (`x`, `y`).
fn swipe(tab: BrowserTab, slider: Str, along: F64, x: F64, y: F64) {
  box = tab.bounding_box(slider)
  (from_x, from_y) = (box.x + box.width * along, box.y + box.height / 2.0)
  tab.finger_down(css("main"), from_x, from_y)
  tab.finger_move(css("main"), from_x + x, from_y + y)
  tab.finger_up()
}

// Scrolls the panel until a slider is in its middle.
fn bring_up(tab: BrowserTab, slider: Str) {
  panel = tab.bounding_box(css(".subject"))
  tab.scroll_by(css(".subject"), 0.0, tab.bounding_box(slider).y - panel.y - panel.height / 2.0)
}

// A swipe starts `along` percent of the way across, and drifts by `lean` percent of its length.
data Swipe { along: Int, lean: Int, length: Int, is_up: Bool }

// What the panel says of the settings and the day, and where its thumbs are.
fn state(tab: BrowserTab, sliders: [Text]) -> List<Text> {
  tab.texts(css("aside label, .verdict, .outcome, hgroup"))
    + sliders.map(slider => tab.value(slider))
}

// These have to be all the panel's sliders. The state is read before the finger lifts too, so a
// change that's undone is still caught.
fn expect_only_scrolls(tab: BrowserTab, sliders: [Text], swipes: [Swipe]) {
  expect tab.count(css("aside input[type=range]")) == sliders.size
  before = state(tab, sliders)
  for slider in sliders {
    for swipe in swipes {
      bring_up(tab, slider)
      box = tab.bounding_box(slider)
      x = box.x + 1.0 + (box.width - 2.0) * F64(swipe.along) / 100.0
      y = box.y + box.height / 2.0
      tab.finger_down(css("main"), x, y)
      expect state(tab, sliders) == before

      // A finger stops at the edge of the screen.
      down = if swipe.is_up { F64(-swipe.length) } else { min(F64(swipe.length), 799.0 - y) }
      across = down.abs() * F64(swipe.lean) / 100.0
      tab.finger_move(css("main"), (x + across).clamp(0.0, 389.0), y + down)
      expect state(tab, sliders) == before
      tab.finger_up()
      expect state(tab, sliders) == before
    }
  }
}

test "a swipe up the panel from a slider only scrolls it, but a tap or a sideways drag sets it" {
  set_time_limit(10m)
  tab = open_phone()
  expect late_minutes(tab) == 4560
  for (slider, along) in [(everywhere, 0.5), ("Duty limit", 0.95)] {
    bring_up(tab, slider)
    top = tab.bounding_box(slider).y
    swipe(tab, slider, along, 0.0, -80.0)
    expect tab.bounding_box(slider).y < top - 40.0
    expect late_minutes(tab) == 4560 and limit_shown(tab) == "11 h 30 min"
    expect tab.value(everywhere) == "0" and tab.value("Duty limit") == "690"
  }

  look_at(tab, "Chicago")
  for along in [0.5, 0.95] {
    bring_up(tab, here)
    swipe(tab, here, along, 0.0, -80.0)
    expect tab.value(here) == "20"
  }

  tab.click("Back to the whole day")
  expect late_minutes(tab) == 4560
  bring_up(tab, everywhere)
  tab.tap(everywhere)
  expect tab.value(everywhere) == "25" and late_minutes(tab) == 2111
  swipe(tab, everywhere, 0.5, tab.bounding_box(everywhere).width / 2.0, 0.0)
  expect tab.value(everywhere) == "45" and late_minutes(tab) == 1342
}

// Opening the page is slow, so one tab takes them all.
test "no swipe up or down from any of the panel's sliders changes anything" {
  set_time_limit(20m)
  var rng = random.new(1)
  swipes = List.filled_by(24, _ => Swipe {
    along: rng.between(0, 100),
    lean: rng.between(-100, 100),
    length: rng.between(20, 200),
    is_up: rng.below(2) == 0,
  })

  tab = open_phone()
  expect_only_scrolls(tab, [everywhere, "Duty limit"], swipes)
  look_at(tab, "Chicago")
  expect_only_scrolls(tab, [here], swipes)
}

test "a swipe at 45 degrees, which Chromium takes for both a scroll and a slide, changes nothing" {
  set_time_limit(10m)
  expect_only_scrolls(
    open_phone(),
    [everywhere, "Duty limit"],
    [
      Swipe { along: 30, lean: 100, length: 80, is_up: true },
      Swipe { along: 1, lean: 100, length: 20, is_up: false },
      Swipe { along: 90, lean: -100, length: 80, is_up: false },
    ],
  )
}

test "a second finger that lands on a slider while the first scrolls changes nothing" {
  set_time_limit(10m)
  tab = open_phone()
  bring_up(tab, everywhere)
  y = tab.bounding_box(everywhere).y
  tab.finger_down(css("main"), 10.0, y)
  tab.finger_move(css("main"), 10.0, y - 40.0)
  tab.finger_down(everywhere, 200.0, 8.0, finger: 2)
  tab.finger_up(finger: 2)
  tab.finger_up()
  expect late_minutes(tab) == 4560
}

test "a touch on a slider that stops the panel as it coasts changes nothing" {
  set_time_limit(10m)
  tab = open_phone()
  bring_up(tab, everywhere)
  swipe(tab, everywhere, 0.5, 0.0, -40.0)

  // A test's panel doesn't coast, so this stands for a scroll that hasn't ended.
  tab.fire_event(css(".subject"), "scroll")
  tab.tap(everywhere)
  expect late_minutes(tab) == 4560 and tab.value(everywhere) == "0"
  wait(200ms)
  tab.tap(everywhere)
  expect late_minutes(tab) == 2111
}

test "a touch that stops the panel as it coasts can still drag a slider sideways" {
  set_time_limit(10m)
  tab = open_phone()
  bring_up(tab, everywhere)
  swipe(tab, everywhere, 0.5, 0.0, -40.0)
  tab.fire_event(css(".subject"), "scroll")
  swipe(tab, everywhere, 0.5, tab.bounding_box(everywhere).width / 2.0, 0.0)
  expect tab.value(everywhere) == "45" and late_minutes(tab) == 1342
}

test "a finger, a mouse and the keys all still set a slider after a swipe from it" {
  set_time_limit(10m)
  tab = open_phone()
  width = tab.bounding_box(everywhere).width
  bring_up(tab, everywhere)
  swipe(tab, everywhere, 0.5, 0.0, -40.0)
  tab.press_in(everywhere, "right")
  expect tab.value(everywhere) == "5"

  swipe(tab, everywhere, 0.5, 0.0, 40.0)
  tab.tap(everywhere)
  expect tab.value(everywhere) == "25"

  // A drag flies the day again as it goes, and may end where the slider already was.
  tab.finger_down(everywhere, width * 0.55, 8.0)
  tab.finger_move(everywhere, width, 8.0)
  expect late_minutes(tab) == 1342
  tab.finger_up()
  swipe(tab, everywhere, 0.85, width * 0.15, 0.0)
  expect tab.value(everywhere) == "45"

  // A mouse can't scroll by dragging, so it may wander off the slider.
  tab.point_at(everywhere, width * 0.55, 8.0)
  tab.pointer_down()
  expect tab.value(everywhere) == "25"
  tab.point_at(everywhere, 0.0, -60.0)
  tab.pointer_up()
  expect tab.value(everywhere) == "0" and late_minutes(tab) == 4685
}

test "the clock stands still while any slider is held, and runs once it's let go anywhere" {
  set_time_limit(10m)
  tab = open_world(is_drawn: false)
  tab.set_frame_rate(10)
  tab.click("Play")
  sliders = tab.bounding_boxes(css("input[type=range]"))
  expect sliders.size == 6
  for slider in sliders {
    tab.point_at(css("main"), slider.x + slider.width / 2.0, slider.y + slider.height / 2.0)
    tab.pointer_down()
    held = tab.texts(css(".clock"))
    wait(400ms)
    expect tab.texts(css(".clock")) == held
    tab.point_at(css("main"), slider.x + slider.width / 2.0, 5.0)
    tab.pointer_up()
    wait(400ms)
    expect tab.texts(css(".clock")) > held
  }
}

test "the keys take the duty limit from 9 hours to 14, by half hours" {
  set_time_limit(10m)
  tab = open_tab("/")
  for (key, shown) in [
    ("right", "12 h"), ("end", "14 h"), ("right", "14 h"), ("home", "9 h"), ("right", "9 h 30 min"),
  ] {
    tab.press_in("Duty limit", key)
    expect tab.is_visible(shown)
  }
}

test "the duty limit's slider stays put while a finger drags it through every limit" {
  set_time_limit(20m)
  (width, height, scrolled, minute) = each(
    (1200, 720, 0.0, 990),
    (1200, 720, 300.0, 990),   // The clear-sky list, whose order changes, is at the top.
    (1200, 720, 2000.0, 990),  // The list of time-outs shrinks, at the end of the panel.
    (1200, 1200, 0.0, 1260),   // The totals change their widths, and the clear-sky list its length.
    (390, 800, 0.0, 990),
    (390, 800, 2000.0, 990),
  )

  tab = open_window(width, height, has_touch_screen: true)
  tab.type("Duty limit", "660")
  tab.type("Time of day", "{minute}")
  tab.scroll_by(css(".subject"), 0.0, scrolled)
  tab.finger_down("Duty limit", tab.bounding_box("Duty limit").width * 0.4, 8.0)
  (held, slack) = (tab.bounding_box("Duty limit"), tab.bounding_box("Slack everywhere"))
  expect slack.y < held.y
  for step in [3, 2, 1, 0, 5, 6, 7, 8, 9, 10] {
    tab.finger_move("Duty limit", 8.0 + (held.width - 16.0) * F64(step) / 10.0, 8.0)
    expect tab.value("Duty limit") == "{540 + 30 * step}"
    expect tab.bounding_box("Duty limit") == held
  }

  tab.finger_up()
}
