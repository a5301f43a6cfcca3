// What a change of duty limit does to the page. sliders.tests works the slider itself.
import test_tabs { css }
import ../rules/samples { numbered }
import ../world { published }
import ./helpers { is_announced_at, open_world }

with test_tabs

test "the map's notices follow the duty limit" {
  set_time_limit(10m)
  tab = open_world(is_drawn: false)

  // At 11 hours, flight 286's crew times out at 13:51.
  tab.type("Time of day", "831")
  expect tab.count(css(".labels .timeout")) == 0
  tab.type("Duty limit", "660")
  expect tab.texts(css(".labels .timeout")) == ["Crew times out"]
  expect is_announced_at(tab, "timeout", published.flights[numbered(286)].from)
}
