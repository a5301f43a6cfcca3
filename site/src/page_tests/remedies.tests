// Spares, reserves, slack and swaps, and what the page says they save.
import test_tabs { css, open_tab }
import ./helpers { late_minutes, lens_of, look_at, minutes_saved, open_story, open_world, touch }

with test_tabs

test "a touch doesn't place a spare once the panel has stopped asking for one" {
  set_time_limit(10m)
  tab = open_world(is_drawn: false)
  tab.click("Place a spare aircraft (6 left)")
  tab.click("Phoenix → Los Angeles 60 min")
  touch(tab, lens_of(tab).airport(:yul))
  expect tab.count(css(".spares")) == 0 and tab.texts(css("h2")) == ["Montréal"]
}

test "spares, slack and swaps each cut the day's late minutes, by as much as the page says" {
  set_time_limit(5m)
  tab = open_tab("/")
  before = late_minutes(tab)
  tab.click(css("[role=switch]"))
  expect late_minutes(tab) > before and tab.has_text(css("aside"), "(0 today)")
  tab.click(css("[role=switch]"))
  tab.type("Slack everywhere", "30")
  expect minutes_saved(tab) > 0 and minutes_saved(tab) == before - late_minutes(tab)
  tab.type("Slack everywhere", "0")
  expect late_minutes(tab) == before

  look_at(tab, "Chicago")
  for _ in 0..6 { tab.click("Add a spare") }
  expect tab.is_disabled("Add a spare")
  tab.click("Remove a spare")
  tab.click("Back to the whole day")
  expect tab.is_visible("Place a spare aircraft (1 left)")
  expect minutes_saved(tab) > 0 and minutes_saved(tab) == before - late_minutes(tab)
}

test "reserves count in what the remedies save, and their stories say what each saved" {
  set_time_limit(5m)
  tab = open_tab("/")
  for (late, saved, entry, number, told) in [
    (4445, 240, "1 reserve crew", 344, 120), (4309, 376, "2 reserve crews", 377, 68),
  ] {
    look_at(tab, "New York")
    tab.click("Add a reserve")
    expect tab.is_visible(entry) and minutes_saved(tab) == saved
    tab.click("Back to the whole day")
    expect late_minutes(tab) == late
    open_story(tab, number)
    expect tab.texts(css("li:last-child .reserve"))
      == ["A reserve crew took it over, which saved {told} min."]
    expect tab.count(css("li:last-child .timeout")) == 0
    tab.click("Back to the whole day")
  }
}

test "there are six reserves besides the spares, which can be removed, and are kept overnight" {
  set_time_limit(5m)
  tab = open_tab("/")
  look_at(tab, "Chicago")
  tab.click("Add a spare")
  expect tab.is_disabled("Remove a reserve")
  for _ in 0..6 { tab.click("Add a reserve") }
  expect tab.is_disabled("Add a reserve") and not tab.is_disabled("Add a spare")
  tab.click("Remove a reserve")
  tab.click("Next day")
  expect tab.is_visible("5 reserve crews") and tab.is_visible("1 spare aircraft")
  tab.click("Back to the whole day")
  expect tab.is_visible("Place a reserve crew (1 left)")
  expect tab.is_visible("Place a spare aircraft (5 left)")
}

test "the page says how many extra crews the slack needs" {
  set_time_limit(5m)
  tab = open_tab("/")
  for (slack, crews) in [(15, 17), (45, 46)] {
    tab.type("Slack everywhere", "{slack}")
    expect tab.has_text(css(".outcome"), "in all, and needs {crews} extra crews.")
  }
}

test "placing a spare or a reserve ends when any other panel is opened" {
  set_time_limit(5m)
  tab = open_tab("/")
  button = each("Place a spare aircraft (6 left)", "Place a reserve crew (6 left)")
  tab.click(button)
  expect tab.is_visible("Now touch an airport")
  each(
    tab.click(css(".causes .ada")),
    tab.click("Phoenix → Los Angeles 60 min"),
    look_at(tab, "Boise"),
  )

  tab.click("Back to the whole day")
  expect tab.is_visible(button)
}

test "slack can add late minutes, and the page says so" {
  set_time_limit(5m)
  tab = open_tab("/")
  for _ in 1..3 { tab.click("Next day") }
  expect late_minutes(tab) == 5960
  tab.type("Slack everywhere", "5")
  expect late_minutes(tab) == 6111
  expect tab.texts(css(".outcome")) == [
    "Your spares, reserves and slack add 151 late minutes. "
      + "The slack puts departures back by 615 minutes in all, and needs 0 extra crews.",
  ]
}

test "the slider for slack everywhere shows the least that any airport has, and sets them all" {
  set_time_limit(5m)
  tab = open_tab("/")
  look_at(tab, "Chicago")
  tab.type("Slack between flights here", "20")
  tab.click("Back to the whole day")
  expect late_minutes(tab) == 4560 and tab.value("Slack everywhere") == "0"
  expect tab.has_text(
    css(".outcome"),
    "puts departures back by 360 minutes in all, and needs 2 extra crews.",
  )

  tab.type("Slack everywhere", "10")
  expect late_minutes(tab) == 4113
  look_at(tab, "Chicago")
  expect tab.value("Slack between flights here") == "10"
}
