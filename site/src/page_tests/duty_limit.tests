// What a change of duty limit does to the page. sliders.tests works the slider itself.
import test_tabs { css, open_tab }
import ../rules/samples { numbered }
import ../world { published }
import ./helpers {
  is_announced_at, late_minutes, limit_shown, look_at, minutes_saved, open_story, open_world,
  rescue_told,
}

with test_tabs

test "the map's notices follow the duty limit" {
  set_time_limit(10m)
  tab = open_world(is_drawn: false)

  // At 11 hours, flight 286's crew times out at 13:51.
  tab.type("Time of day", "831")
  expect tab.count(css(".labels .timeout")) == 0
  tab.type("Duty limit", "660")
  expect tab.texts(css(".labels .timeout")) == ["Crew times out"]
  expect is_announced_at(tab, "timeout", published.flights[numbered(286)].from)
}

test "moving the duty limit flies the day again, and reports no saving" {
  set_time_limit(5m)
  tab = open_tab("/")
  expect limit_shown(tab) == "11 h 30 min" and late_minutes(tab) == 4685
  tab.type("Duty limit", "720")
  expect limit_shown(tab) == "12 h" and tab.attribute("Duty limit", "aria-valuetext") == "12 h"
  expect late_minutes(tab) == 4020 and tab.is_visible("Dispatchers swap aircraft (15 today)")
  expect tab.texts(css(".causes b")) == ["2,313", "712", "741", "254"]
  expect tab.is_visible("No crew times out") and tab.count(css(".outcome b")) == 0
  open_story(tab, 353)
  expect tab.texts(css(".verdict")) == ["30 minutes late"]
  expect rescue_told(tab).starts_with("It got flight 362's aircraft")
  tab.click("Back to the whole day")
  tab.type("Duty limit", "690")
  expect late_minutes(tab) == 4685
}

test "the guide gives the chosen limit, and says that it can be changed" {
  set_time_limit(5m)
  tab = open_tab("/")
  for (limit, told) in [(720, "12 hours"), (570, "9 hours 30 minutes")] {
    tab.type("Duty limit", "{limit}")
    tab.click("How to read the map")
    expect tab.has_text(css("dialog"), "would land within {told} of when")
    expect tab.has_text(css("dialog"), "You can change the limit")
    tab.click("Close")
  }
}

test "a new day keeps the duty limit, and a reload doesn't" {
  set_time_limit(5m)
  tab = open_tab("/")
  tab.type("Duty limit", "720")
  tab.click("Next day")
  expect limit_shown(tab) == "12 h" and late_minutes(tab) == 4284
  expect tab.texts(css(".timeouts button")) == ["Flight 348, Dallas 17:56"]
  tab.type("Duty limit", "840")
  expect late_minutes(tab) == 4101 and tab.is_visible("No crew times out")
  tab.reload()
  expect limit_shown(tab) == "11 h 30 min" and late_minutes(tab) == 4685
}

test "the list of time-outs and their stories follow the duty limit" {
  set_time_limit(5m)
  tab = open_tab("/")
  tab.type("Duty limit", "660")
  expect late_minutes(tab) == 5453 and tab.is_visible("7 crews time out")
  expect tab.texts(css(".timeouts b"))
    == ["13:51", "14:41", "15:46", "16:01", "16:21", "16:31", "17:56"]
  tab.click("Flight 344, New York 16:01")
  expect tab.texts(css(".reason, aside .timeout")) == [
    "16 min waiting for a baggage jam to clear",
    "90 min waiting for a relief crew, which goes back to a baggage jam",
    "68 min grounded by storm Cleo in New York",
    "Its crew's duty began at 06:35, so it had to leave by 16:00. "
      + "The crew timed out, and a relief was ready at 17:31.",
  ]
}

test "what the remedies save is measured under the same limit" {
  set_time_limit(5m)
  tab = open_tab("/")
  look_at(tab, "New York")
  tab.click("Add a reserve")
  tab.click("Back to the whole day")
  for (limit, late, saved) in [(660, 5213, 240), (720, 4020, 0)] {
    tab.type("Duty limit", "{limit}")
    expect late_minutes(tab) == late and minutes_saved(tab) == saved
  }

  tab.reload()
  tab.type("Duty limit", "840")
  tab.type("Slack everywhere", "15")
  expect late_minutes(tab) == 2977 and minutes_saved(tab) == 1043
  expect tab.has_text(css(".outcome"), "and needs 17 extra crews.")
  expect tab.is_visible("No crew times out")
}

test "a limit under 11 hours needs extra crews, which aren't put down to the viewer's remedies" {
  set_time_limit(5m)
  tab = open_tab("/")
  tab.type("Duty limit", "660")
  expect tab.count(css(".staffing")) == 0
  tab.type("Duty limit", "540")
  expect tab.texts(css(".staffing"))
    == ["To fly the timetable within this limit takes 50 extra crews."]
  expect late_minutes(tab) == 4485 and tab.count(css(".outcome b")) == 0
  tab.type("Slack everywhere", "15")
  expect minutes_saved(tab) == 4485 - late_minutes(tab)
  expect tab.has_text(css(".outcome"), "and needs 6 extra crews more than the limit alone.")

  tab.type("Slack everywhere", "0")
  tab.type("Duty limit", "600")
  look_at(tab, "Atlanta")
  tab.type("Slack between flights here", "20")
  expect tab.has_text(css(".outcome"), "and needs 1 extra crew fewer than the limit alone.")
}

test "a longer limit can add late minutes, since the relief is called later" {
  set_time_limit(5m)
  tab = open_tab("/")
  for _ in 1..6 { tab.click("Next day") }
  for (limit, late, time) in [(720, 3347, "17:31"), (750, 3407, "18:01"), (780, 3467, "18:31")] {
    tab.type("Duty limit", "{limit}")
    expect late_minutes(tab) == late
    expect tab.texts(css(".timeouts button")) == ["Flight 358, Chicago {time}"]
  }
}
