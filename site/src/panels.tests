// These read the panels, which need no GPU.
import test_tabs { BrowserTab, css, in_row, open_tab, role, wait }
import ./page_tests/helpers {
  first_number, late_minutes, limit_shown, look_at, minutes_saved, open_story, rescue_told,
}
import ./rules/airports { Airport }
import ./rules/dispatch
import ./rules/samples { delay_if_undone, needs_if_undone, number_of, untouched, untouched_day }
import ./rules/weather { StormName }
import ./storms
import ./views/words { clock }
import ./world { published }

with test_tabs

test "the causes add up to the day's late minutes, and each cause's cities add up to its own" {
  tab = open_tab("/")
  shares = tab.texts(css(".causes b")).map(text => first_number(text))
  expect shares.size == 4 and shares.all(share => share > 0) and shares.sum() == late_minutes(tab)
  for i, name in ["ada", "bruno", "cleo", "baggage"] {
    tab.click(css(".causes .{name}"))
    expect late_minutes(tab) == shares[i]
    expect tab.texts(css("li .number")).sum(text => first_number(text)) == shares[i]
    tab.click("Back to the whole day")
  }
}

test "someone who's late under a clear sky can ask why" {
  tab = open_tab("/")
  tab.click("Phoenix → Los Angeles 60 min")
  expect tab.texts(css("h2")) == ["Phoenix → Los Angeles"]
  expect tab.has_text(css(".origin"), "storm Ada in Chicago")
}

test "someone is late under a clear sky even if the trouble began in their own city" {
  set_time_limit(5m)
  (day, minute, entry, city) = each(
    (3, 540, "Denver → Albuquerque 45 min", "Denver"),     // A baggage jam
    (6, 600, "Los Angeles → Boise 5 min", "Los Angeles"),  // A storm that has blown over
  )

  tab = open_tab("/")
  for _ in 1..day { tab.click("Next day") }
  tab.type("Time of day", "{minute}")
  expect not tab.is_visible("Nobody, for now.")
  tab.click(entry)
  expect tab.has_text(css(".origin"), "The sky over {city} is clear.")
}

test "spares, slack and swaps each cut the day's late minutes, by as much as the page says" {
  set_time_limit(5m)
  tab = open_tab("/")
  before = late_minutes(tab)
  tab.click(css("[role=switch]"))
  expect late_minutes(tab) > before and tab.has_text(css("aside"), "(0 today)")
  tab.click(css("[role=switch]"))
  tab.type("Slack everywhere", "30")
  expect minutes_saved(tab) > 0 and minutes_saved(tab) == before - late_minutes(tab)
  tab.type("Slack everywhere", "0")
  expect late_minutes(tab) == before

  look_at(tab, "Chicago")
  for _ in 0..6 { tab.click("Add a spare") }
  expect tab.is_disabled("Add a spare")
  tab.click("Remove a spare")
  tab.click("Back to the whole day")
  expect tab.is_visible("Place a spare aircraft (1 left)")
  expect minutes_saved(tab) > 0 and minutes_saved(tab) == before - late_minutes(tab)
}

test "reserves count in what the remedies save, and their stories say what each saved" {
  set_time_limit(5m)
  tab = open_tab("/")
  for (late, saved, entry, number, told) in [
    (4445, 240, "1 reserve crew", 344, 120), (4309, 376, "2 reserve crews", 377, 68),
  ] {
    look_at(tab, "New York")
    tab.click("Add a reserve")
    expect tab.is_visible(entry) and minutes_saved(tab) == saved
    tab.click("Back to the whole day")
    expect late_minutes(tab) == late
    open_story(tab, number)
    expect tab.texts(css("li:last-child .reserve"))
      == ["A reserve crew took it over, which saved {told} min."]
    expect tab.count(css("li:last-child .timeout")) == 0
    tab.click("Back to the whole day")
  }
}

test "a flight that a reserve and a spare put on time is told of both" {
  set_time_limit(5m)
  tab = open_tab("/")
  look_at(tab, "Salt Lake City")
  tab.click("Add a reserve")
  expect minutes_saved(tab) == 0
  tab.click("Add a spare")
  tab.click(in_row("211", "Denver"))
  expect tab.texts(css(".verdict, .reserve, .rescue")) == [
    "On time",
    "A reserve crew took it over, which saved 137 min.",
    "It got a spare aircraft, which saved it 137 min.",
  ]
}

test "there are six reserves besides the spares, which can be removed, and are kept overnight" {
  set_time_limit(5m)
  tab = open_tab("/")
  look_at(tab, "Chicago")
  tab.click("Add a spare")
  expect tab.is_disabled("Remove a reserve")
  for _ in 0..6 { tab.click("Add a reserve") }
  expect tab.is_disabled("Add a reserve") and not tab.is_disabled("Add a spare")
  tab.click("Remove a reserve")
  tab.click("Next day")
  expect tab.is_visible("5 reserve crews") and tab.is_visible("1 spare aircraft")
  tab.click("Back to the whole day")
  expect tab.is_visible("Place a reserve crew (1 left)")
  expect tab.is_visible("Place a spare aircraft (5 left)")
}

test "the page says how many extra crews the slack needs" {
  set_time_limit(5m)
  tab = open_tab("/")
  for (slack, crews) in [(15, 17), (45, 46)] {
    tab.type("Slack everywhere", "{slack}")
    expect tab.has_text(css(".outcome"), "in all, and needs {crews} extra crews.")
  }
}

test "an airport's board lists its departures, and slack there shortens their delays" {
  set_time_limit(5m)
  tab = open_tab("/")
  look_at(tab, "Phoenix")
  expect tab.texts(in_row("12:35", css("td"))) == ["12:35", "263", "Los Angeles", "60 min"]

  // That flight had 5 minutes to spare already, so it's put back by 20.
  tab.type("Slack between flights here", "25")
  expect tab.texts(in_row("12:55", css("td"))) == ["12:55", "263", "Los Angeles", "40 min"]
  tab.click(in_row("12:55", "Los Angeles"))
  expect tab.texts(css(".verdict")) == ["40 minutes late"]
}

test "the airport picker opens nothing for Down or a letter, and Denver for Enter" {
  set_time_limit(5m)
  tab = open_tab("/")
  pause = each(0s, 2s)
  tab.focus("Look at an airport")
  for key in ["down", "D", "e", "n", "v", "e", "r"] {
    tab.press(key)
    wait(pause)
    expect tab.count(css("h2")) == 0
  }

  tab.press("enter")
  expect tab.texts(css("h2")) == ["Denver"]
}

test "a pointer opens the airport that it chooses at once" {
  set_time_limit(5m)
  tab = open_tab("/")
  tab.click("Look at an airport")
  expect tab.count(role(:option)) == 26
  tab.click(role(:option, "Seattle"))
  expect tab.texts(css("h2")) == ["Seattle"]
}

test "keys reach any airport, and do nothing else to the page until Enter" {
  set_time_limit(10m)
  tab = open_tab("/")
  is_by_name = each(true, false)
  before = tab.texts(css("h3, .clock"))
  for i, airport in Airport.all {
    letters = airport.city.lower_ascii()
      .replace("é", "e").chars
      .list()
      .map(letter => "{letter}".replace(" ", "space"))
    tab.focus("Look at an airport")
    keys: List<Text> = if is_by_name { letters } else { List.filled(i + 1, "down") }
    for key in keys { tab.press(key) }
    expect tab.texts(css("h3, .clock")) == before and tab.is_visible("Pause")
    tab.press("enter")
    expect tab.texts(css("h2")) == [airport.city]
    tab.click("Back to the whole day")
  }
}

test "every row of every airport's board has its own flight's number" {
  set_time_limit(10m)
  tab = open_tab("/")
  for airport in Airport.all {
    look_at(tab, airport.city)
    rows = tab.texts(css("tbody td")).chunks(4).map(cells => cells[..3].join(" "))
    expect rows == published.flights
      .filter(flight => flight.from == airport)
      .map(flight => "{clock(flight.departs)} {number_of(flight.id)} {flight.to.city}")
    tab.click("Back to the whole day")
  }
}

test "Boston's two departures to Chicago at 05:35 show their flight numbers" {
  set_time_limit(5m)
  tab = open_tab("/")
  look_at(tab, "Boston")
  expect tab.texts(in_row("103", css("td"))) == ["05:35", "103", "Chicago", "41 min"]
  expect tab.texts(in_row("104", css("td"))) == ["05:35", "104", "Chicago", "19 min"]
}

test "one lost minute is a minute" {
  set_time_limit(5m)
  tab = open_tab("/")
  tab.type("When Bruno breaks", "1020")
  look_at(tab, "Nashville")
  expect tab.texts(css("hgroup p")) == ["BNA, 1 minute lost here today"]
}

test "a story names the city where most of its color's minutes began, and how many did" {
  set_time_limit(10m)
  tab = open_tab("/")
  var today = 1
  for (day, number, told) in [
    (1, 344, "149 of the 174 late minutes go back to storm Cleo in New York at 16:10."),
    (
      1,
      260,
      "The sky over Calgary is clear. It goes back to storm Ada in Chicago at 08:10, 2,227 km away.",
    ),
    (
      8,
      309,
      "The sky over Los Angeles is clear. 110 of the 131 late minutes go back to a baggage jam in Los Angeles at 14:51.",
    ),
    (
      8,
      391,
      "The sky over Dallas is clear. 110 of the 126 late minutes go back to a baggage jam in Los Angeles at 14:51, 1,976 km away.",
    ),
    (
      32,
      391,
      "The sky over Dallas is clear. 26 of the 28 late minutes go back to a baggage jam in Dallas at 15:12.",
    ),
    // A later jam in Denver has nine minutes too.
    (
      106,
      278,
      "The sky over New Orleans is clear. 9 of the 26 late minutes go back to a baggage jam in Salt Lake City at 08:30, 2,294 km away.",
    ),
  ] {
    for _ in today..day { tab.click("Next day") }
    today = day
    open_story(tab, number)
    expect tab.texts(css(".origin")) == [told]
    tab.click("Back to the whole day")
  }
}

test "a lender is told who got its aircraft, what that cost it and what it saved them" {
  set_time_limit(5m)
  (day, number, told) = each(
    (1, 253, "to flight 248, which cost it 5 min and saved that flight 122 min."),
    (1, 326, "to flight 323, which cost it 5 min and saved that flight 55 min."),
    (2, 349, "to flight 347, which cost it nothing and saved that flight 150 min."),
  )

  tab = open_tab("/")
  for _ in 1..day { tab.click("Next day") }
  open_story(tab, number)
  expect rescue_told(tab) == "It lent its aircraft {told}"
}

test "a rescued flight is told of the stand-in that it waited for, which isn't its ancestor" {
  set_time_limit(5m)
  tab = open_tab("/")
  open_story(tab, 182)
  expect rescue_told(tab)
    == "It got flight 194's aircraft, which saved it 18 min. "
      + "That aircraft came in on flight 126, 40 min late, and was ready at 10:10."
  expect tab.texts(css("li > .muted")).map(text => first_number(text)) == [132, 182]
  expect tab.texts(css("li:last-child .reason.ada b")) == ["60 min"]

  number = each(126, 194)
  tab.click("flight {number}")
  expect first_number(tab.texts(css("hgroup p"))[0]) == number
}

test "a flight is told that it got a spare" {
  set_time_limit(5m)
  tab = open_tab("/")
  look_at(tab, "Chicago")
  tab.click("Add a spare")
  tab.click(in_row("09:10", "New York"))
  expect tab.texts(css("ol .rescue")) == ["It got a spare aircraft, which saved it 55 min."]
}

// The flight numbers, minutes and times in a text. A story spells out a zero, as "nothing".
fn figures(text: Str) -> List<Text> {
  bare = text.replace("'s", "").replace(",", "").replace(".", "")
  bare.words().list().filter(word => word[0].is_digit()).map(word => "{word}")
}

fn unless_zero(minutes: Int) -> List<Text> {
  if minutes == 0 { [] } else { ["{minutes}"] }
}

test "each swap of a day is told in both stories, with the figures that undoing it gives" {
  set_time_limit(10m)
  tab = open_tab("/")
  scenario = untouched(1)
  day = scenario.fly()
  for rescue in day.rescues {
    (log, lender) = (day.log, rescue.lender else panic("there are no spares"))
    gain = Int(delay_if_undone(log, scenario, rescue.flight)) - log.trip(rescue.flight).delay()
    cost = Int(log.trip(lender).delay()) - delay_if_undone(log, scenario, lender)
    expect gain - cost == rescue.saved

    var expected: List<Text> = ["{number_of(lender)}", "{gain}"]
    if needs_if_undone(log, scenario, lender).aircraft is some(lent)
        and lent.ready > log.trip(rescue.flight).flight.departs {
      expected += ["{number_of(lent.flight)}"] + unless_zero(lent.causes.size) + [clock(lent.ready)]
    }

    open_story(tab, number_of(rescue.flight))
    expect figures(rescue_told(tab)) == expected
    tab.click(
      css(
        "li:last-child .rescue button, .subject > .rescue button",
        text: "flight {number_of(lender)}",
      )
    )
    expect figures(rescue_told(tab))
      == ["{number_of(rescue.flight)}"] + unless_zero(cost) + ["{gain}"]
    tab.click("Back to the whole day")
  }
}

test "a step says how many of its late minutes lead on, and each line names its first cause" {
  set_time_limit(5m)
  tab = open_tab("/")
  open_story(tab, 253)
  expect tab.texts(css("li > .muted")).map(text => first_number(text)) == [125, 211, 253]
  expect tab.texts(css(".share"))
    == List.filled(2, "112 of its 137 late minutes lead to flight 253.")
  expect tab.texts(css("li:last-child .reason")) == [
    "8 min waiting for its crew to come off flight 211 and rest, which goes back to a baggage jam",
    "104 min waiting for its crew to come off flight 211 and rest, which goes back to storm Ada",
    "5 min waiting for an aircraft, as flight 211 was late, which goes back to storm Ada",
  ]
}

test "a step's lines add up to its delay, or else it says how much of that they are" {
  set_time_limit(10m)
  tab = open_tab("/")
  var whole = 0, partial = 0
  for id, entry in untouched_day(1).log.entries {
    if entry.trip.flight.from != :den or entry.trip.delay() == 0 { continue }
    open_story(tab, number_of(id))
    for i, heading in tab.texts(css("li > .muted")) {
      late = first_number(figures(heading)[2])
      listed = tab.texts(css("li:nth-child({i + 1}) .reason b")).sum(text => first_number(text))
      said = figures(tab.texts(css("li:nth-child({i + 1}) .share")).join(" "))
      if listed == late {
        expect said.is_empty()
        whole += 1
      } else {
        expect said == ["{listed}", "{late}", "{number_of(id)}"]
        partial += 1
      }
    }

    tab.click("Back to the whole day")
  }

  expect whole >= 5 and partial >= 5
}

test "the overview lists the crews that time out, earliest first, and each opens its story" {
  set_time_limit(5m)
  tab = open_tab("/")
  expect tab.texts(css(".timeouts h3")) == ["3 crews time out"]
  expect tab.texts(css(".timeouts button"))
    == ["Flight 344, New York 16:31", "Flight 362, Los Angeles 17:01", "Flight 377, New York 18:26"]
  tab.click("Flight 362, Los Angeles 17:01")
  expect tab.texts(css("h2")) == ["Los Angeles → Boise"]
  tab.click("Back to the whole day")
  for (slack, heading, rows) in [(15, "1 crew times out", 1), (45, "No crew times out", 0)] {
    tab.type("Slack everywhere", "{slack}")
    expect tab.texts(css(".timeouts h3")) == [heading]
      and tab.count(css(".timeouts button")) == rows
  }
}

test "a story tells of a time-out, and gives the wait for the relief its own line" {
  set_time_limit(5m)
  tab = open_tab("/")
  open_story(tab, 344)
  expect tab.texts(css(".verdict")) == ["174 minutes late"]
  expect tab.texts(css(".reason")) == [
    "25 min waiting for a baggage jam to clear",
    "59 min grounded by storm Cleo in New York",
    "90 min waiting for a relief crew, which goes back to storm Cleo",
  ]

  expect tab.texts(css("aside .timeout")) == [
    "Its crew's duty began at 06:35, so it had to leave by 16:30. "
      + "The crew timed out, and a relief was ready at 18:01.",
  ]
}

test "a flight that inherits the wait for a relief is told of the time-out" {
  set_time_limit(5m)
  tab = open_tab("/")
  open_story(tab, 416)
  expect tab.texts(css("li:nth-last-child(2) .reason b")) == ["5 min", "16 min", "90 min"]
  expect figures(tab.texts(css("li:nth-last-child(2) .timeout"))[0])[1..] == ["17:00", "18:31"]
}

test "a story ends with its own flight, even if a swap got that away before the one it waited for" {
  set_time_limit(5m)
  tab = open_tab("/")
  look_at(tab, "Denver")
  tab.click(in_row("12:00", "San Antonio"))
  expect tab.texts(css("ol li > button"))
    == ["Chicago → Salt Lake City", "Salt Lake City → Denver", "Denver → San Antonio"]
}

test "a storm that's moved breaks at once, unless it's raging with over an hour to run" {
  set_time_limit(5m)
  tab = open_tab("/")
  tab.click("Pause")
  look_at(tab, "Denver")

  // Bruno rages from minute 690 until 870.
  for (now, breaks) in [(809, 690), (810, 810)] {
    tab.type("Time of day", "{now}")
    tab.click(css("aside button", text: "Bruno"))
    expect tab.value("When Bruno breaks") == "{breaks}"
  }
}

test "a storm that's slid into the small hours only catches the night's last arrival" {
  tab = open_tab("/")

  // The chart's 25th period is at nine in the morning, and 100 is its floor.
  expect not (tab.attribute(css("polygon.ada"), "points") else "").contains(" 25.5,100 ")
  tab.type("When Ada breaks", "1500")
  expect (tab.attribute(css("polygon.ada"), "points") else "").contains(" 25.5,100 ")
  tab.click(css(".causes .ada"))
  expect tab.is_visible("Over Chicago, 01:00–04:00")
  expect tab.texts(css(".spread")) == ["Over the whole day, that's 1 flight in 1 city."]
}

test "a day that slack has lengthened can be scrubbed to its end, and a storm still breaks there" {
  set_time_limit(5m)
  tab = open_tab("/")

  // The last flight now lands at 05:05.
  tab.type("Slack everywhere", "45")
  tab.type("Time of day", "1740")
  expect tab.texts(css(".clock")) == ["05:00"]
  look_at(tab, "Billings")
  tab.click(css("aside button", text: "Ada"))
  expect tab.value("When Ada breaks") == "1740"
}

test "the timeline reaches the last landing, whatever the slack and the storms' hours" (
  tightness: u8,
  earliness: [u8; 3],
) {
  set_time_limit(5m)
  tab = open_tab("/")
  slack = Size(45 - tightness % 10 * 5)
  tab.type("Slack everywhere", "{slack}")
  var sky = storms.forecast(1)
  for edit storm in sky {
    storm.from = 1500 - Int(earliness[Int(storm.name)]) % 253 * 5
    tab.type("When {storm.name.title} breaks", "{storm.from}")
  }

  day = dispatch.fly_day(
    published.with_slack(Map.of(Airport.all, airport => (airport, slack))),
    storms.weather_under(sky, 1, published.flights.size),
  )

  scrubbed_until = first_number(tab.attribute("Time of day", "max") else "") + 1
  expect day.log.entries.all((_, entry) => entry.trip.landed <= scrubbed_until)
  expect tab.attribute(css(".chart svg"), "viewBox") == "0 0 {(scrubbed_until - 240) / 12} 100"
}

test "a storm's bar stays where it was slid when the next day comes" {
  tab = open_tab("/")
  tab.type("When Ada breaks", "900")
  tab.click("Next day")
  expect tab.value("When Ada breaks") == "900"
}

type Setting = hours(StormName, u8) | slack(u8) | limit(u8) | swaps
type Settings = List<Setting> where it.size <= 4

fn controls(tab: BrowserTab) -> (List<Text>, Text, Text, Bool) {
  hours = StormName.all.map(name => tab.value("When {name.title} breaks"))
  (
    hours,
    tab.value("Slack everywhere"),
    tab.value("Duty limit"),
    tab.is_checked(css("[role=switch]")),
  )
}

test "a new day moves no control that the viewer has set" (settings: Settings) {
  set_time_limit(5m)
  tab = open_tab("/")
  for setting in settings {
    match setting {
      :hours(name, step) => tab.type("When {name.title} breaks", "{240 + Int(step) % 253 * 5}")
      :slack(step) => tab.type("Slack everywhere", "{step % 10 * 5}")
      :limit(step) => tab.type("Duty limit", "{540 + Int(step) % 11 * 30}")
      :swaps => tab.click(css("[role=switch]"))
    }

    before = controls(tab)
    tab.click("Next day")
    expect controls(tab) == before
  }
}

test "the keys move the clock within the day, and leave a story" {
  tab = open_tab("/")
  tab.press(".")
  expect tab.texts(css(".clock")) == ["13:10"]
  tab.click(css(".causes .ada"))
  tab.press("escape")
  tab.press("n")
  tab.press(",")
  expect tab.texts(css(".clock")) == ["04:00"] and tab.is_visible("Nobody, for now.")
}

test "placing a spare or a reserve ends when any other panel is opened" {
  set_time_limit(5m)
  tab = open_tab("/")
  button = each("Place a spare aircraft (6 left)", "Place a reserve crew (6 left)")
  tab.click(button)
  expect tab.is_visible("Now touch an airport")
  each(
    tab.click(css(".causes .ada")),
    tab.click("Phoenix → Los Angeles 60 min"),
    look_at(tab, "Boise"),
  )

  tab.click("Back to the whole day")
  expect tab.is_visible(button)
}

test "the guide opens and closes" {
  tab = open_tab("/")
  tab.click("How to read the map")
  expect tab.has_text(css("dialog"), "with 66 aircraft")
  for rule in [
    "within 11 hours 30 minutes",
    "relief crew is ready 90 minutes later",
    "reserve crew",
  ] {
    expect tab.has_text(css("dialog"), rule)
  }

  tab.click("Close")
  expect tab.count(css("dialog")) == 0
}

test "moving the duty limit flies the day again, and reports no saving" {
  set_time_limit(5m)
  tab = open_tab("/")
  expect limit_shown(tab) == "11 h 30 min" and late_minutes(tab) == 4685
  tab.type("Duty limit", "720")
  expect limit_shown(tab) == "12 h" and tab.attribute("Duty limit", "aria-valuetext") == "12 h"
  expect late_minutes(tab) == 4020 and tab.is_visible("Dispatchers swap aircraft (15 today)")
  expect tab.texts(css(".causes b")) == ["2,313", "712", "741", "254"]
  expect tab.is_visible("No crew times out") and tab.count(css(".outcome b")) == 0
  open_story(tab, 353)
  expect tab.texts(css(".verdict")) == ["30 minutes late"]
  expect rescue_told(tab).starts_with("It got flight 362's aircraft")
  tab.click("Back to the whole day")
  tab.type("Duty limit", "690")
  expect late_minutes(tab) == 4685
}

test "the guide gives the chosen limit, and says that it can be changed" {
  set_time_limit(5m)
  tab = open_tab("/")
  for (limit, told) in [(720, "12 hours"), (570, "9 hours 30 minutes")] {
    tab.type("Duty limit", "{limit}")
    tab.click("How to read the map")
    expect tab.has_text(css("dialog"), "would land within {told} of when")
    expect tab.has_text(css("dialog"), "You can change the limit")
    tab.click("Close")
  }
}

test "a new day keeps the duty limit, and a reload doesn't" {
  set_time_limit(5m)
  tab = open_tab("/")
  tab.type("Duty limit", "720")
  tab.click("Next day")
  expect limit_shown(tab) == "12 h" and late_minutes(tab) == 4284
  expect tab.texts(css(".timeouts button")) == ["Flight 348, Dallas 17:56"]
  tab.type("Duty limit", "840")
  expect late_minutes(tab) == 4101 and tab.is_visible("No crew times out")
  tab.reload()
  expect limit_shown(tab) == "11 h 30 min" and late_minutes(tab) == 4685
}

test "the list of time-outs and their stories follow the duty limit" {
  set_time_limit(5m)
  tab = open_tab("/")
  tab.type("Duty limit", "660")
  expect late_minutes(tab) == 5453 and tab.is_visible("7 crews time out")
  expect tab.texts(css(".timeouts b"))
    == ["13:51", "14:41", "15:46", "16:01", "16:21", "16:31", "17:56"]
  tab.click("Flight 344, New York 16:01")
  expect tab.texts(css(".reason, aside .timeout")) == [
    "16 min waiting for a baggage jam to clear",
    "90 min waiting for a relief crew, which goes back to a baggage jam",
    "68 min grounded by storm Cleo in New York",
    "Its crew's duty began at 06:35, so it had to leave by 16:00. "
      + "The crew timed out, and a relief was ready at 17:31.",
  ]
}

test "what the remedies save is measured under the same limit" {
  set_time_limit(5m)
  tab = open_tab("/")
  look_at(tab, "New York")
  tab.click("Add a reserve")
  tab.click("Back to the whole day")
  for (limit, late, saved) in [(660, 5213, 240), (720, 4020, 0)] {
    tab.type("Duty limit", "{limit}")
    expect late_minutes(tab) == late and minutes_saved(tab) == saved
  }

  tab.reload()
  tab.type("Duty limit", "840")
  tab.type("Slack everywhere", "15")
  expect late_minutes(tab) == 2977 and minutes_saved(tab) == 1043
  expect tab.has_text(css(".outcome"), "and needs 17 extra crews.")
  expect tab.is_visible("No crew times out")
}

test "a limit under 11 hours needs extra crews, which aren't put down to the viewer's remedies" {
  set_time_limit(5m)
  tab = open_tab("/")
  tab.type("Duty limit", "660")
  expect tab.count(css(".staffing")) == 0
  tab.type("Duty limit", "540")
  expect tab.texts(css(".staffing"))
    == ["To fly the timetable within this limit takes 50 extra crews."]
  expect late_minutes(tab) == 4485 and tab.count(css(".outcome b")) == 0
  tab.type("Slack everywhere", "15")
  expect minutes_saved(tab) == 4485 - late_minutes(tab)
  expect tab.has_text(css(".outcome"), "and needs 6 extra crews more than the limit alone.")

  tab.type("Slack everywhere", "0")
  tab.type("Duty limit", "600")
  look_at(tab, "Atlanta")
  tab.type("Slack between flights here", "20")
  expect tab.has_text(css(".outcome"), "and needs 1 extra crew fewer than the limit alone.")
}

test "the page survives random use" {
  set_time_limit(5m)
  open_tab("/").run_random_steps(60)
}
