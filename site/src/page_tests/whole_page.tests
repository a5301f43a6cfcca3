// README.md's example, the guide, a browser without WebGPU, and random use.
import test_tabs { css, in_row, open_tab }
import ./helpers { look_at }

with test_tabs

test "README.md's example works as shown" {
  set_time_limit(5m)
  tab = open_tab("/")
  tab.press("p")
  expect tab.is_visible("Play") and tab.texts(css(".clock")) == ["12:40"]
  look_at(tab, "Phoenix")
  expect tab.texts(in_row("263", css("td")))[0] == "12:35"
  tab.click(in_row("263", "Los Angeles"))
  expect tab.texts(css(".verdict, .origin")) == [
    "60 minutes late",
    "The sky over Phoenix is clear. It goes back to storm Ada in Chicago at 08:20, 2,312 km away.",
  ]

  expect tab.texts(css("ol li > button"))
    == ["Washington → Chicago", "Chicago → Phoenix", "Phoenix → Los Angeles"]
  tab.press("escape")
  expect tab.has_text(css("aside"), "Day 1,")
}

test "a browser without WebGPU is told what's missing" {
  expect open_tab("/").is_visible("The map needs a browser that has WebGPU.")
}

test "the guide opens and closes" {
  tab = open_tab("/")
  tab.click("How to read the map")
  expect tab.has_text(css("dialog"), "with 66 aircraft")
  for rule in [
    "within 11 hours 30 minutes",
    "relief crew is ready 90 minutes later",
    "reserve crew",
  ] {
    expect tab.has_text(css("dialog"), rule)
  }

  tab.click("Close")
  expect tab.count(css("dialog")) == 0
}

test "the page survives random use" {
  set_time_limit(5m)
  open_tab("/").run_random_steps(60)
}
