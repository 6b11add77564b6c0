import test_tabs { css, open_tab }
import ./helpers { awards_shown, enter }

with test_tabs

test "the slider and the field move together" {
  tab = open_tab("/")
  expect tab.texts(css(".marks > span")) == ["0", "half the claims, 300", "all, 600"]
  tab.type("Slide the estate", "100")
  expect tab.value("Estate") == "100"
  expect awards_shown(tab, :talmud) == ["33 1/3", "33 1/3", "33 1/3"]
  enter(tab, "Estate", "300")
  expect tab.value("Slide the estate") == "300"
  expect awards_shown(tab, :talmud) == ["50", "100", "150"]
}

test "an estate that's out of range becomes the nearest one in range" {
  tab = open_tab("/")
  for (typed, kept) in [("9999", "600"), ("601", "600"), ("-5", "0")] {
    enter(tab, "Estate", typed)
    expect tab.value("Estate") == kept
  }
}
