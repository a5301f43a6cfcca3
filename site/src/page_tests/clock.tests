// The clock, the timeline, and the change from one day to the next.
import test_tabs { css, wait }
import ../scene/geography { project }
import ../storms
import ./helpers { color, lens_of, look, look_at, open_world }

with test_tabs

test "the clock runs, night falls, and a new day brings new storms but keeps the viewer's" {
  set_time_limit(20m)
  tab = open_world()
  plains = lens_of(tab).to_screen(project(53, 104))
  by_day = color(tab, plains)
  tab.click("Play")
  wait(1100ms)
  expect tab.texts(css(".clock")) == ["12:46"]

  look_at(tab, "Miami")
  tab.click("Cleo")
  tab.click("Back to the whole day")
  tab.type("Time of day", "1440")
  wait(300ms)
  look(tab)
  expect color(tab, plains).g * 3 < by_day.g * 2

  tab.type("Time of day", "1679")
  wait(200ms)
  expect tab.has_text(css("aside"), "Day 2")
  tab.click(css(".causes .cleo"))
  expect tab.is_visible("Over Miami, 16:00–19:00")
  tab.click("Back to the whole day")
  tab.click(css(".causes .ada"))
  expect tab.is_visible("Over {storms.forecast(2)[0].airports()[0].city}, 07:00–10:00")
}

test "scrubbing to the end of the day and back doesn't lose the day" {
  set_time_limit(10m)
  tab = open_world(is_drawn: false)
  tab.click("Play")
  width = tab.bounding_box("Time of day").width
  tab.point_at("Time of day", width / 2.0, 20.0)
  tab.pointer_down()
  tab.point_at("Time of day", width + 5.0, 20.0)
  wait(200ms)
  tab.point_at("Time of day", width / 2.0, 20.0)
  tab.pointer_up()
  expect tab.has_text(css("aside"), "Day 1,")
}
