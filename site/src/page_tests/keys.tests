// The shortcuts, and the arrow keys on the map.
import test_tabs { css, open_tab }
import ./helpers { open_world }

with test_tabs

test "the arrow keys pan a zoomed map" {
  set_time_limit(10m)
  tab = open_world(is_drawn: false)
  tab.click("Zoom in")
  expect tab.bounding_box(css(".city", text: "Boston")).x > 1200.0
  for _ in 0..5 { tab.press_in(css("canvas"), "right") }
  expect tab.bounding_box(css(".city", text: "Boston")).x < 1100.0
}

test "the keys can put a storm over two airports, or out to sea" {
  set_time_limit(10m)
  tab = open_world(is_drawn: false)
  tab.click(css(".causes .cleo"))
  tab.press_in(css("canvas"), "shift+right")
  expect tab.is_visible("Over Boston and New York, 12:40–15:40")
  for _ in 0..3 { tab.press_in(css("canvas"), "shift+down") }
  expect tab.is_visible("Over no airport, 12:40–15:40") and tab.is_visible("0 late minutes")
  for key in ["up", "left", "left"] { tab.press_in(css("canvas"), "shift+{key}") }
  expect tab.is_visible("Over New York and Washington, 12:40–15:40")
}

test "on a zoomed map, Shift and an arrow move a storm that's out of sight by one step" {
  set_time_limit(10m)
  tab = open_world(is_drawn: false)
  for _ in 0..2 { tab.click("Zoom in") }
  tab.click(css(".causes .cleo"))
  expect tab.bounding_box(css(".city", text: "New York")).x > 1200.0
  tab.press_in(css("canvas"), each("shift+right", "shift+up"))
  expect tab.is_visible("Over Boston and New York, 12:40–15:40")
  expect tab.texts(css(".verdict")) == ["1,438 late minutes"]
}

test "the keys move the clock within the day, and leave a story" {
  tab = open_tab("/")
  tab.press(".")
  expect tab.texts(css(".clock")) == ["13:10"]
  tab.click(css(".causes .ada"))
  tab.press("escape")
  tab.press("n")
  tab.press(",")
  expect tab.texts(css(".clock")) == ["04:00"] and tab.is_visible("Nobody, for now.")
}
