// These read the panels, which need no GPU.
import test_tabs { BrowserTab, css, open_tab }

with test_tabs

fn first_number(text: Str) -> Int {
  text.replace(",", "").words().list().filter_map(word => word.to_int())[0]
}

fn late_minutes(tab: BrowserTab) -> Int { first_number(tab.texts(css(".verdict"))[0]) }

test "the causes add up to the day's late minutes, and each cause's cities add up to its own" {
  tab = open_tab("/")
  shares = tab.texts(css(".causes b")).map(text => first_number(text))
  expect shares.size == 4 and shares.all(share => share > 0) and shares.sum() == late_minutes(tab)
  for i, name in ["ada", "bruno", "cleo", "baggage"] {
    tab.click(css(".causes .{name}"))
    expect late_minutes(tab) == shares[i]
    expect tab.texts(css("li .number")).sum(text => first_number(text)) == shares[i]
    tab.click("Back to the whole day")
  }
}

test "someone who's late under a clear sky can ask why" {
  tab = open_tab("/")
  tab.click("Phoenix → Los Angeles 60 min")
  expect tab.texts(css("h2")) == ["Phoenix → Los Angeles"]
  expect tab.has_text(css(".origin"), "storm Ada in Chicago")
}
