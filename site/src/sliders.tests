// These scroll the panel and set its sliders with a finger.
import test_tabs { BrowserTab, css, open_blank_tab, wait }
import ./panels { late_minutes, limit_shown, look_at }

with test_tabs

const everywhere = "Slack everywhere"
const here = "Slack between flights here"

// Chicago has 20 minutes of slack, and the panel shows the whole day.
fn open_phone() -> BrowserTab {
  tab = open_blank_tab()
  tab.add_touch_screen()
  tab.set_reduced_motion(true)
  tab.resize(390, 800)
  tab.visit("/")
  look_at(tab, "Chicago")
  tab.type(here, "20")
  tab.click("Back to the whole day")
  tab
}

// Puts a finger on a slider, `along` of the way from its left end, and moves it by (`x`, `y`).
fn swipe(tab: BrowserTab, slider: Str, along: F64, x: F64, y: F64) {
  box = tab.bounding_box(slider)
  (from_x, from_y) = (box.x + box.width * along, box.y + box.height / 2.0)
  tab.finger_down(css("main"), from_x, from_y)
  tab.finger_move(css("main"), from_x + x, from_y + y)
  tab.finger_up()
  wait(500ms)
}

// Scrolls the panel until a slider is in its middle.
fn bring_up(tab: BrowserTab, slider: Str) {
  panel = tab.bounding_box(css(".subject"))
  tab.scroll_by(css(".subject"), 0.0, tab.bounding_box(slider).y - panel.y - panel.height / 2.0)
}

test "a swipe up the panel from a slider only scrolls it, but a tap or a sideways drag sets it" {
  set_time_limit(10m)
  tab = open_phone()
  expect late_minutes(tab) == 4560
  for (slider, along) in [(everywhere, 0.5), ("Duty limit", 0.95)] {
    bring_up(tab, slider)
    top = tab.bounding_box(slider).y
    swipe(tab, slider, along, 0.0, -80.0)
    expect tab.bounding_box(slider).y < top - 40.0
    expect late_minutes(tab) == 4560 and limit_shown(tab) == "11 h 30 min"
    expect tab.value(everywhere) == "0" and tab.value("Duty limit") == "690"
  }

  look_at(tab, "Chicago")
  for along in [0.5, 0.95] {
    bring_up(tab, here)
    swipe(tab, here, along, 0.0, -80.0)
    expect tab.value(here) == "20"
  }

  tab.click("Back to the whole day")
  expect late_minutes(tab) == 4560
  bring_up(tab, everywhere)
  tab.tap(everywhere)
  expect tab.value(everywhere) == "25" and late_minutes(tab) == 2111
  swipe(tab, everywhere, 0.5, tab.bounding_box(everywhere).width / 2.0, 0.0)
  expect tab.value(everywhere) == "45" and late_minutes(tab) == 1342
}
