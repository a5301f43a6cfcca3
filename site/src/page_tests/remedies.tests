// Spares, reserves, slack and swaps, and what the page says they save.
import test_tabs { css }
import ./helpers { lens_of, open_world, touch }

with test_tabs

test "a touch doesn't place a spare once the panel has stopped asking for one" {
  set_time_limit(10m)
  tab = open_world(is_drawn: false)
  tab.click("Place a spare aircraft (6 left)")
  tab.click("Phoenix → Los Angeles 60 min")
  touch(tab, lens_of(tab).airport(:yul))
  expect tab.count(css(".spares")) == 0 and tab.texts(css("h2")) == ["Montréal"]
}
