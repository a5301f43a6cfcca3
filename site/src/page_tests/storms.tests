// Moving a storm, and changing its hours.
import shading { vec2 }
import test_tabs { css, wait }
import ../scene/geography { project }
import ./helpers { color, lens_of, look, open_world, point_at }

with test_tabs

test "a storm that's dragged onto an airport breaks there, and one out at sea delays nobody" {
  set_time_limit(10m)
  tab = open_world()
  view = lens_of(tab)
  point_at(tab, view.airport(:ord))
  tab.pointer_down()
  point_at(tab, view.to_screen(project(26, 120)))
  expect tab.is_visible("Over no airport, 12:40–15:40") and tab.is_visible("0 late minutes")
  point_at(tab, view.airport(:den))
  expect tab.is_visible("Over Denver, 12:40–15:40") and not tab.is_visible("0 late minutes")
  expect tab.texts(css("aside li span"))[0] == "Denver"
  tab.pointer_up()
  wait(300ms)
  look(tab)
  expect tab.texts(css(".storm.raging")) == ["Ada 12:40–15:40", "Bruno 11:30–14:30"]
  cloud = color(tab, view.airport(:den) + vec2(-1, -1.5) * view.scale())
  expect cloud.r > cloud.g + 15
}
