// The guide, a browser without WebGPU, and random use.
import test_tabs { css, open_tab }

with test_tabs

test "a browser without WebGPU is told what's missing" {
  expect open_tab("/").is_visible("The map needs a browser that has WebGPU.")
}

test "the guide opens and closes" {
  tab = open_tab("/")
  tab.click("How to read the map")
  expect tab.has_text(css("dialog"), "with 66 aircraft")
  for rule in [
    "within 11 hours 30 minutes",
    "relief crew is ready 90 minutes later",
    "reserve crew",
  ] {
    expect tab.has_text(css("dialog"), rule)
  }

  tab.click("Close")
  expect tab.count(css("dialog")) == 0
}

test "the page survives random use" {
  set_time_limit(5m)
  open_tab("/").run_random_steps(60)
}
