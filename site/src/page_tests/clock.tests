// The clock, the timeline, and the change from one day to the next.
import test_tabs { BrowserTab, css, open_tab, wait }
import ../rules/samples { Scenario, at, untouched }
import ../rules/weather { StormName }
import ../scene/geography { project }
import ../storms
import ../views/words { clock }
import ../world { published }
import ./helpers {
  color, first_number, late_minutes, lens_of, look, look_at, open_story, open_world,
}

with test_tabs

type Setting = hours(StormName, u8) | slack(u8) | limit(u8) | swaps
type Settings = List<Setting> where it.size <= 4

fn controls(tab: BrowserTab) -> (List<Text>, Text, Text, Bool) {
  hours = StormName.all.map(name => tab.value("When {name.title} breaks"))
  (
    hours,
    tab.value("Slack everywhere"),
    tab.value("Duty limit"),
    tab.is_checked(css("[role=switch]")),
  )
}

fn minute_shown(tab: BrowserTab) -> Int { first_number(tab.value("Time of day")) }

test "the clock runs, night falls, and a new day brings new storms but keeps the viewer's" {
  set_time_limit(20m)
  tab = open_world()
  plains = lens_of(tab).to_screen(project(53, 104))
  by_day = color(tab, plains)
  tab.click("Play")
  wait(1100ms)
  expect tab.texts(css(".clock")) == ["12:46"]

  look_at(tab, "Miami")
  tab.click("Cleo")
  tab.click("Back to the whole day")
  tab.type("Time of day", "1440")
  wait(300ms)
  look(tab)
  expect color(tab, plains).g * 3 < by_day.g * 2

  tab.type("Time of day", "1679")
  wait(200ms)
  expect tab.has_text(css("aside"), "Day 2")
  tab.click(css(".causes .cleo"))
  expect tab.is_visible("Over Miami, 16:00–19:00")
  tab.click("Back to the whole day")
  tab.click(css(".causes .ada"))
  expect tab.is_visible("Over {storms.forecast(2)[0].airports()[0].city}, 07:00–10:00")
}

test "scrubbing to the end of the day and back doesn't lose the day" {
  set_time_limit(10m)
  tab = open_world(is_drawn: false)
  tab.click("Play")
  width = tab.bounding_box("Time of day").width
  tab.point_at("Time of day", width / 2.0, 20.0)
  tab.pointer_down()
  tab.point_at("Time of day", width + 5.0, 20.0)
  wait(200ms)
  tab.point_at("Time of day", width / 2.0, 20.0)
  tab.pointer_up()
  expect tab.has_text(css("aside"), "Day 1,")
}

test "a day that slack has lengthened can be scrubbed to its end, and a storm still breaks there" {
  set_time_limit(5m)
  tab = open_tab("/")

  // The last flight now lands at 05:05.
  tab.type("Slack everywhere", "45")
  tab.type("Time of day", "1740")
  expect tab.texts(css(".clock")) == ["05:00"]
  look_at(tab, "Billings")
  tab.click(css("aside button", text: "Ada"))
  expect tab.value("When Ada breaks") == "1740"
}

test "the timeline reaches the last landing, whatever the slack and the storms' hours" (
  tightness: u8,
  earliness: [u8; 3],
) {
  set_time_limit(5m)
  tab = open_tab("/")
  slack = Size(45 - tightness % 10 * 5)
  tab.type("Slack everywhere", "{slack}")
  var sky = storms.forecast(1)
  for edit storm in sky {
    storm.from = 1500 - Int(earliness[Int(storm.name)]) % 253 * 5
    tab.type("When {storm.name.title} breaks", "{storm.from}")
  }

  weather = storms.weather_under(sky, 1, published.flights.size)
  day = Scenario { ..untouched(1).with_slack(slack), weather }.fly()
  scrubbed_until = first_number(tab.attribute("Time of day", "max") else "") + 1
  expect day.log.entries.all((_, entry) => entry.trip.landed <= scrubbed_until)
  expect tab.attribute(css(".chart svg"), "viewBox") == "0 0 {(scrubbed_until - 240) / 12} 100"
}

test "a storm's bar stays where it was slid when the next day comes" {
  tab = open_tab("/")
  tab.type("When Ada breaks", "900")
  tab.click("Next day")
  expect tab.value("When Ada breaks") == "900"
}

test "a new day moves no control that the viewer has set" (settings: Settings) {
  set_time_limit(5m)
  tab = open_tab("/")
  for setting in settings {
    match setting {
      :hours(name, step) => tab.type("When {name.title} breaks", "{240 + Int(step) % 253 * 5}")
      :slack(step) => tab.type("Slack everywhere", "{step % 10 * 5}")
      :limit(step) => tab.type("Duty limit", "{540 + Int(step) % 11 * 30}")
      :swaps => tab.click(css("[role=switch]"))
    }

    before = controls(tab)
    tab.click("Next day")
    expect controls(tab) == before
  }
}

// At this rate a frame is less than a minute of the day, even in a hurry.
test "the clock runs six minutes a second, and three times as fast in a hurry or before dawn" {
  set_time_limit(10m)
  tab = open_world(is_drawn: false)
  tab.set_frame_rate(20)
  tab.press("p")
  wait(5s)
  unhurried = minute_shown(tab)
  expect (unhurried - at(13, 10)).abs() <= 1
  tab.press("h")
  wait(5s)
  hurried = minute_shown(tab)
  expect (hurried - unhurried - 90).abs() <= 1
  tab.press("p")
  wait(1s)
  expect tab.texts(css(".clock")) == [clock(hurried)]

  // The first flight is at 05:15.
  tab.press("h")
  tab.type("Time of day", "{at(4, 0)}")
  tab.press("p")
  wait(2s)
  expect (minute_shown(tab) - at(4, 36)).abs() <= 1
}

test "a day doesn't end while a story is open, and does once it's closed" {
  set_time_limit(10m)
  tab = open_world(is_drawn: false)
  tab.set_frame_rate(10)
  open_story(tab, 263)
  tab.type("Time of day", "{at(24 + 3, 59)}")
  tab.click("Play")
  wait(1s)
  expect tab.texts(css(".clock")) == ["04:00"]
  expect tab.texts(css("h2, .verdict")) == ["Phoenix → Los Angeles", "60 minutes late"]
  tab.click("Back to the whole day")
  wait(200ms)
  expect tab.has_text(css("aside"), "Day 2,") and late_minutes(tab) == 4667
}

test "a change that makes a playing day shorter than its clock ends that day" {
  set_time_limit(10m)
  tab = open_world(is_drawn: false)
  tab.set_frame_rate(10)
  tab.type("Slack everywhere", "45")
  tab.type("Time of day", "{at(24 + 4, 20)}")
  tab.click("Play")
  wait(500ms)
  expect tab.has_text(css("aside"), "Day 1,") and minute_shown(tab) > at(24 + 4, 20)
  tab.type("Slack everywhere", "0")
  wait(200ms)
  expect tab.has_text(css("aside"), "Day 2,") and late_minutes(tab) == 4667
}
