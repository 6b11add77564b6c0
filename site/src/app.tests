import test_tabs { css, open_tab, wait }
import ./helpers { awards_shown, crowded_link, enter, fields }

with test_tabs

test "README.md's example gives the awards that it shows" {
  tab = open_tab("/")
  expect fields(tab, "Name") == ["First wife", "Second wife", "Third wife"]
  expect fields(tab, "Claim") == ["100", "200", "300"]
  enter(tab, "Estate", "400")
  expect awards_shown(tab, :proportional) == ["66 2/3", "133 1/3", "200"]
  expect awards_shown(tab, :equal_awards) == ["100", "150", "150"]
  expect awards_shown(tab, :equal_losses) == ["33 1/3", "133 1/3", "233 1/3"]
  expect awards_shown(tab, :talmud) == ["50", "125", "225"]
}

test "the slider can be used from further down the page, which stays where it is" {
  tab = open_tab("/")
  tab.click("B and C, unchanged")
  chart = tab.bounding_box(css(".growth"))
  tab.focus("Slide the estate")
  tab.press("right")
  wait(1s)
  expect tab.value("Estate") == "201"
  expect (tab.bounding_box(css(".growth")).y - chart.y).abs() < 1.0
}

test "the most crowded case fits a phone, a tablet and a desk" {
  tab = open_tab(crowded_link())
  tab.resize(each(360, 820, 1280), 740)
  expect tab.count(css(".claimant")) == 8
  expect not tab.overflows_horizontally(css("html"))
  expect not tab.overflows_horizontally(css(".rule-proportional"))
  table = tab.bounding_box(css(".comparison table"))
  expect table.width <= tab.bounding_box(css(".comparison .sheet")).width
}

test "no run of clicks and typing breaks the page" {
  set_time_limit(120s)
  open_tab("/").run_random_steps(120)
}
