// Moving a storm, and changing its hours.
import shading { vec2 }
import test_tabs { css, open_tab, wait }
import ../scene/geography { project }
import ./helpers { color, late_minutes, lens_of, look, look_at, open_world, point_at }

with test_tabs

test "a storm that's dragged onto an airport breaks there, and one out at sea delays nobody" {
  set_time_limit(10m)
  tab = open_world()
  view = lens_of(tab)
  point_at(tab, view.airport(:ord))
  tab.pointer_down()
  point_at(tab, view.to_screen(project(26, 120)))
  expect tab.is_visible("Over no airport, 12:40–15:40") and tab.is_visible("0 late minutes")
  point_at(tab, view.airport(:den))
  expect tab.is_visible("Over Denver, 12:40–15:40") and not tab.is_visible("0 late minutes")
  expect tab.texts(css("aside li span"))[0] == "Denver"
  tab.pointer_up()
  wait(300ms)
  look(tab)
  expect tab.texts(css(".storm.raging")) == ["Ada 12:40–15:40", "Bruno 11:30–14:30"]
  cloud = color(tab, view.airport(:den) + vec2(-1, -1.5) * view.scale())
  expect cloud.r > cloud.g + 15
}

test "a storm that's moved breaks at once, unless it's raging with over an hour to run" {
  set_time_limit(5m)
  tab = open_tab("/")
  tab.click("Pause")
  look_at(tab, "Denver")

  // Bruno rages from minute 690 until 870.
  for (now, breaks) in [(809, 690), (810, 810)] {
    tab.type("Time of day", "{now}")
    tab.click(css("aside button", text: "Bruno"))
    expect tab.value("When Bruno breaks") == "{breaks}"
  }
}

test "a storm that's slid into the small hours only catches the night's last arrival" {
  tab = open_tab("/")

  // The chart's 25th period is at nine in the morning, and 100 is its floor.
  expect not (tab.attribute(css("polygon.ada"), "points") else "").contains(" 25.5,100 ")
  tab.type("When Ada breaks", "1500")
  expect (tab.attribute(css("polygon.ada"), "points") else "").contains(" 25.5,100 ")
  tab.click(css(".causes .ada"))
  expect tab.is_visible("Over Chicago, 01:00–04:00")
  expect tab.texts(css(".spread")) == ["Over the whole day, that's 1 flight in 1 city."]
}

test "of two storms that break together on one airport, the first by name takes the blame" {
  set_time_limit(5m)
  tab = open_tab("/")
  look_at(tab, "Denver")
  for name in ["Cleo", "Ada"] { tab.click(css("aside button", text: name)) }
  tab.click("Back to the whole day")
  expect late_minutes(tab) == 2378
  expect tab.texts(css(".causes button"))
    == ["Storm Ada 1,114", "Storm Bruno 1,052", "Storm Cleo 0", "Baggage jams 212"]
}
