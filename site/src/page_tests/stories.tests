// What a flight's story says.
import test_tabs { css, in_row, open_tab }
import ../rules/samples { delay_if_undone, needs_if_undone, number_of, untouched, untouched_day }
import ../views/words { clock }
import ./helpers {
  first_number, lens_of, look_at, minutes_saved, open_story, open_world, point_at, rescue_told,
}

with test_tabs

// The flight numbers, minutes and times in a text. A story spells out a zero, as "nothing".
fn figures(text: Str) -> List<Text> {
  bare = text.replace("'s", "").replace(",", "").replace(".", "")
  bare.words().list().filter(word => word[0].is_digit()).map(word => "{word}")
}

fn unless_zero(minutes: Int) -> List<Text> {
  if minutes == 0 { [] } else { ["{minutes}"] }
}

test "a story names the right one of two cities that a storm covers" {
  set_time_limit(10m)
  tab = open_world(is_drawn: false)
  view = lens_of(tab)
  tab.type("Time of day", "960")
  point_at(tab, view.airport(:jfk))
  tab.pointer_down()
  point_at(tab, (view.airport(:dfw) + view.airport(:sat)) / 2)
  expect tab.is_visible("Over Dallas and San Antonio, 16:00–19:00")
  tab.pointer_up()
  for (number, told) in [
    (
      436,
      "The sky over Denver is clear. 29 of the 30 late minutes go back to storm Cleo in Dallas at 17:40, 1,038 km away.",
    ),
    (399, "83 of the 112 late minutes go back to storm Cleo in San Antonio at 17:19, 404 km away."),
  ] {
    open_story(tab, number)
    expect tab.texts(css(".origin")) == [told]
    tab.click("Back to the whole day")
  }
}

test "a story names the city where most of its color's minutes began, and how many did" {
  set_time_limit(10m)
  tab = open_tab("/")
  var today = 1
  for (day, number, told) in [
    (1, 344, "149 of the 174 late minutes go back to storm Cleo in New York at 16:10."),
    (
      1,
      260,
      "The sky over Calgary is clear. It goes back to storm Ada in Chicago at 08:10, 2,227 km away.",
    ),
    (
      8,
      309,
      "The sky over Los Angeles is clear. 110 of the 131 late minutes go back to a baggage jam in Los Angeles at 14:51.",
    ),
    (
      8,
      391,
      "The sky over Dallas is clear. 110 of the 126 late minutes go back to a baggage jam in Los Angeles at 14:51, 1,976 km away.",
    ),
    (
      32,
      391,
      "The sky over Dallas is clear. 26 of the 28 late minutes go back to a baggage jam in Dallas at 15:12.",
    ),
    // A later jam in Denver has nine minutes too.
    (
      106,
      278,
      "The sky over New Orleans is clear. 9 of the 26 late minutes go back to a baggage jam in Salt Lake City at 08:30, 2,294 km away.",
    ),
  ] {
    for _ in today..day { tab.click("Next day") }
    today = day
    open_story(tab, number)
    expect tab.texts(css(".origin")) == [told]
    tab.click("Back to the whole day")
  }
}

test "a step says how many of its late minutes lead on, and each line names its first cause" {
  set_time_limit(5m)
  tab = open_tab("/")
  open_story(tab, 253)
  expect tab.texts(css("li > .muted")).map(text => first_number(text)) == [125, 211, 253]
  expect tab.texts(css(".share"))
    == List.filled(2, "112 of its 137 late minutes lead to flight 253.")
  expect tab.texts(css("li:last-child .reason")) == [
    "8 min waiting for its crew to come off flight 211 and rest, which goes back to a baggage jam",
    "104 min waiting for its crew to come off flight 211 and rest, which goes back to storm Ada",
    "5 min waiting for an aircraft, as flight 211 was late, which goes back to storm Ada",
  ]
}

test "a step's lines add up to its delay, or else it says how much of that they are" {
  set_time_limit(10m)
  tab = open_tab("/")
  var whole = 0, partial = 0
  for id, entry in untouched_day(1).log.entries {
    if entry.trip.flight.from != :den or entry.trip.delay() == 0 { continue }
    open_story(tab, number_of(id))
    for i, heading in tab.texts(css("li > .muted")) {
      late = first_number(figures(heading)[2])
      listed = tab.texts(css("li:nth-child({i + 1}) .reason b")).sum(text => first_number(text))
      said = figures(tab.texts(css("li:nth-child({i + 1}) .share")).join(" "))
      if listed == late {
        expect said.is_empty()
        whole += 1
      } else {
        expect said == ["{listed}", "{late}", "{number_of(id)}"]
        partial += 1
      }
    }

    tab.click("Back to the whole day")
  }

  expect whole >= 5 and partial >= 5
}

test "a story ends with its own flight, even if a swap got that away before the one it waited for" {
  set_time_limit(5m)
  tab = open_tab("/")
  look_at(tab, "Denver")
  tab.click(in_row("12:00", "San Antonio"))
  expect tab.texts(css("ol li > button"))
    == ["Chicago → Salt Lake City", "Salt Lake City → Denver", "Denver → San Antonio"]
}

test "a lender is told who got its aircraft, what that cost it and what it saved them" {
  set_time_limit(5m)
  (day, number, told) = each(
    (1, 253, "to flight 248, which cost it 5 min and saved that flight 122 min."),
    (1, 326, "to flight 323, which cost it 5 min and saved that flight 55 min."),
    (2, 349, "to flight 347, which cost it nothing and saved that flight 150 min."),
  )

  tab = open_tab("/")
  for _ in 1..day { tab.click("Next day") }
  open_story(tab, number)
  expect rescue_told(tab) == "It lent its aircraft {told}"
}

test "a rescued flight is told of the stand-in that it waited for, which isn't its ancestor" {
  set_time_limit(5m)
  tab = open_tab("/")
  open_story(tab, 182)
  expect rescue_told(tab)
    == "It got flight 194's aircraft, which saved it 18 min. "
      + "That aircraft came in on flight 126, 40 min late, and was ready at 10:10."
  expect tab.texts(css("li > .muted")).map(text => first_number(text)) == [132, 182]
  expect tab.texts(css("li:last-child .reason.ada b")) == ["60 min"]

  number = each(126, 194)
  tab.click("flight {number}")
  expect first_number(tab.texts(css("hgroup p"))[0]) == number
}

test "a flight is told that it got a spare" {
  set_time_limit(5m)
  tab = open_tab("/")
  look_at(tab, "Chicago")
  tab.click("Add a spare")
  tab.click(in_row("09:10", "New York"))
  expect tab.texts(css("ol .rescue")) == ["It got a spare aircraft, which saved it 55 min."]
}

test "a flight that a reserve and a spare put on time is told of both" {
  set_time_limit(5m)
  tab = open_tab("/")
  look_at(tab, "Salt Lake City")
  tab.click("Add a reserve")
  expect minutes_saved(tab) == 0
  tab.click("Add a spare")
  tab.click(in_row("211", "Denver"))
  expect tab.texts(css(".verdict, .reserve, .rescue")) == [
    "On time",
    "A reserve crew took it over, which saved 137 min.",
    "It got a spare aircraft, which saved it 137 min.",
  ]
}

test "each swap of a day is told in both stories, with the figures that undoing it gives" {
  set_time_limit(10m)
  tab = open_tab("/")
  scenario = untouched(1)
  day = scenario.fly()
  for rescue in day.rescues {
    (log, lender) = (day.log, rescue.lender else panic("there are no spares"))
    gain = Int(delay_if_undone(log, scenario, rescue.flight)) - log.trip(rescue.flight).delay()
    cost = Int(log.trip(lender).delay()) - delay_if_undone(log, scenario, lender)
    expect gain - cost == rescue.saved

    var expected: List<Text> = ["{number_of(lender)}", "{gain}"]
    if needs_if_undone(log, scenario, lender).aircraft is some(lent)
        and lent.ready > log.trip(rescue.flight).flight.departs {
      expected += ["{number_of(lent.flight)}"] + unless_zero(lent.causes.size) + [clock(lent.ready)]
    }

    open_story(tab, number_of(rescue.flight))
    expect figures(rescue_told(tab)) == expected
    tab.click(
      css(
        "li:last-child .rescue button, .subject > .rescue button",
        text: "flight {number_of(lender)}",
      )
    )
    expect figures(rescue_told(tab))
      == ["{number_of(rescue.flight)}"] + unless_zero(cost) + ["{gain}"]
    tab.click("Back to the whole day")
  }
}

test "a story tells of a time-out, and gives the wait for the relief its own line" {
  set_time_limit(5m)
  tab = open_tab("/")
  open_story(tab, 344)
  expect tab.texts(css(".verdict")) == ["174 minutes late"]
  expect tab.texts(css(".reason")) == [
    "25 min waiting for a baggage jam to clear",
    "59 min grounded by storm Cleo in New York",
    "90 min waiting for a relief crew, which goes back to storm Cleo",
  ]

  expect tab.texts(css("aside .timeout")) == [
    "Its crew's duty began at 06:35, so it had to leave by 16:30. "
      + "The crew timed out, and a relief was ready at 18:01.",
  ]
}

test "a flight that inherits the wait for a relief is told of the time-out" {
  set_time_limit(5m)
  tab = open_tab("/")
  open_story(tab, 416)
  expect tab.texts(css("li:nth-last-child(2) .reason b")) == ["5 min", "16 min", "90 min"]
  expect figures(tab.texts(css("li:nth-last-child(2) .timeout"))[0])[1..] == ["17:00", "18:31"]
}
