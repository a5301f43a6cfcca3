// The airport picker, and an airport's board of departures.
import test_tabs { css, in_row, open_tab, role, wait }
import ../rules/airports { Airport }
import ../rules/samples { number_of }
import ../views/words { clock }
import ../world { published }
import ./helpers { look_at }

with test_tabs

test "the airport picker opens nothing for Down or a letter, and Denver for Enter" {
  set_time_limit(5m)
  tab = open_tab("/")
  pause = each(0s, 2s)
  tab.focus("Look at an airport")
  for key in ["down", "D", "e", "n", "v", "e", "r"] {
    tab.press(key)
    wait(pause)
    expect tab.count(css("h2")) == 0
  }

  tab.press("enter")
  expect tab.texts(css("h2")) == ["Denver"]
}

test "a pointer opens the airport that it chooses at once" {
  set_time_limit(5m)
  tab = open_tab("/")
  tab.click("Look at an airport")
  expect tab.count(role(:option)) == 26
  tab.click(role(:option, "Seattle"))
  expect tab.texts(css("h2")) == ["Seattle"]
}

test "keys reach any airport, and do nothing else to the page until Enter" {
  set_time_limit(10m)
  tab = open_tab("/")
  is_by_name = each(true, false)
  before = tab.texts(css("h3, .clock"))
  for i, airport in Airport.all {
    letters = airport.city.lower_ascii()
      .replace("é", "e").chars
      .list()
      .map(letter => "{letter}".replace(" ", "space"))
    tab.focus("Look at an airport")
    keys: List<Text> = if is_by_name { letters } else { List.filled(i + 1, "down") }
    for key in keys { tab.press(key) }
    expect tab.texts(css("h3, .clock")) == before and tab.is_visible("Pause")
    tab.press("enter")
    expect tab.texts(css("h2")) == [airport.city]
    tab.click("Back to the whole day")
  }
}

test "an airport's board lists its departures, and slack there shortens their delays" {
  set_time_limit(5m)
  tab = open_tab("/")
  look_at(tab, "Phoenix")
  expect tab.texts(in_row("12:35", css("td"))) == ["12:35", "263", "Los Angeles", "60 min"]

  // That flight had 5 minutes to spare already, so it's put back by 20.
  tab.type("Slack between flights here", "25")
  expect tab.texts(in_row("12:55", css("td"))) == ["12:55", "263", "Los Angeles", "40 min"]
  tab.click(in_row("12:55", "Los Angeles"))
  expect tab.texts(css(".verdict")) == ["40 minutes late"]
}

test "every row of every airport's board has its own flight's number" {
  set_time_limit(10m)
  tab = open_tab("/")
  for airport in Airport.all {
    look_at(tab, airport.city)
    rows = tab.texts(css("tbody td")).chunks(4).map(cells => cells[..3].join(" "))
    expect rows == published.flights
      .filter(flight => flight.from == airport)
      .map(flight => "{clock(flight.departs)} {number_of(flight.id)} {flight.to.city}")
    tab.click("Back to the whole day")
  }
}

test "Boston's two departures to Chicago at 05:35 show their flight numbers" {
  set_time_limit(5m)
  tab = open_tab("/")
  look_at(tab, "Boston")
  expect tab.texts(in_row("103", css("td"))) == ["05:35", "103", "Chicago", "41 min"]
  expect tab.texts(in_row("104", css("td"))) == ["05:35", "104", "Chicago", "19 min"]
}

test "one lost minute is a minute" {
  set_time_limit(5m)
  tab = open_tab("/")
  tab.type("When Bruno breaks", "1020")
  look_at(tab, "Nashville")
  expect tab.texts(css("hgroup p")) == ["BNA, 1 minute lost here today"]
}

test "a board can be sorted with its latest flights first" {
  set_time_limit(5m)
  tab = open_tab("/")
  look_at(tab, "Chicago")
  for _ in 0..2 { tab.click("Late") }
  expect tab.texts(css("tbody td")).chunks(4).map(cells => cells[1..].join(", "))[..3]
    == ["125, Salt Lake City, 137 min", "150, Minneapolis, 97 min", "158, Los Angeles, 86 min"]
}
