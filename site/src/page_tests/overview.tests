// The whole day's panel: its totals, and its lists of flights.
import test_tabs { css, open_tab }
import ./helpers { first_number, late_minutes }

with test_tabs

test "the causes add up to the day's late minutes, and each cause's cities add up to its own" {
  tab = open_tab("/")
  shares = tab.texts(css(".causes b")).map(text => first_number(text))
  expect shares.size == 4 and shares.all(share => share > 0) and shares.sum() == late_minutes(tab)
  for i, name in ["ada", "bruno", "cleo", "baggage"] {
    tab.click(css(".causes .{name}"))
    expect late_minutes(tab) == shares[i]
    expect tab.texts(css("li .number")).sum(text => first_number(text)) == shares[i]
    tab.click("Back to the whole day")
  }
}

test "someone who's late under a clear sky can ask why" {
  tab = open_tab("/")
  tab.click("Phoenix → Los Angeles 60 min")
  expect tab.texts(css("h2")) == ["Phoenix → Los Angeles"]
  expect tab.has_text(css(".origin"), "storm Ada in Chicago")
}

test "someone is late under a clear sky even if the trouble began in their own city" {
  set_time_limit(5m)
  (day, minute, entry, city) = each(
    (3, 540, "Denver → Albuquerque 45 min", "Denver"),     // A baggage jam
    (6, 600, "Los Angeles → Boise 5 min", "Los Angeles"),  // A storm that has blown over
  )

  tab = open_tab("/")
  for _ in 1..day { tab.click("Next day") }
  tab.type("Time of day", "{minute}")
  expect not tab.is_visible("Nobody, for now.")
  tab.click(entry)
  expect tab.has_text(css(".origin"), "The sky over {city} is clear.")
}

test "the overview lists the crews that time out, earliest first, and each opens its story" {
  set_time_limit(5m)
  tab = open_tab("/")
  expect tab.texts(css(".timeouts h3")) == ["3 crews time out"]
  expect tab.texts(css(".timeouts button"))
    == ["Flight 344, New York 16:31", "Flight 362, Los Angeles 17:01", "Flight 377, New York 18:26"]
  tab.click("Flight 362, Los Angeles 17:01")
  expect tab.texts(css("h2")) == ["Los Angeles → Boise"]
  tab.click("Back to the whole day")
  for (slack, heading, rows) in [(15, "1 crew times out", 1), (45, "No crew times out", 0)] {
    tab.type("Slack everywhere", "{slack}")
    expect tab.texts(css(".timeouts h3")) == [heading]
      and tab.count(css(".timeouts button")) == rows
  }
}
