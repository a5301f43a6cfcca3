// What a flight's story says.
import test_tabs { css }
import ./helpers { lens_of, open_story, open_world, point_at }

with test_tabs

test "a story names the right one of two cities that a storm covers" {
  set_time_limit(10m)
  tab = open_world(is_drawn: false)
  view = lens_of(tab)
  tab.type("Time of day", "960")
  point_at(tab, view.airport(:jfk))
  tab.pointer_down()
  point_at(tab, (view.airport(:dfw) + view.airport(:sat)) / 2)
  expect tab.is_visible("Over Dallas and San Antonio, 16:00–19:00")
  tab.pointer_up()
  for (number, told) in [
    (
      436,
      "The sky over Denver is clear. 29 of the 30 late minutes go back to storm Cleo in Dallas at 17:40, 1,038 km away.",
    ),
    (399, "83 of the 112 late minutes go back to storm Cleo in San Antonio at 17:19, 404 km away."),
  ] {
    open_story(tab, number)
    expect tab.texts(css(".origin")) == [told]
    tab.click("Back to the whole day")
  }
}
