import test_tabs { BrowserTab, css, open_tab }
import ./helpers { enter }

with test_tabs

fn row_shown(tab: BrowserTab, place: Int) -> List<Text> {
  tab.texts(css(".comparison tbody tr:nth-child({place}) :is(th, td)"))
}

fn paragraph(tab: BrowserTab) -> Text { tab.texts(css(".comparison hgroup p")).join("|") }

test "a full or an empty estate is said to favor nobody" {
  tab = open_tab("/")
  enter(tab, "Estate", "600")
  expect paragraph(tab) == "The estate pays every claim in full, so no rule favors anyone."
  enter(tab, "Estate", "0")
  expect paragraph(tab) == "There is nothing to divide, so no rule favors anyone."
  enter(tab, "Estate", "599")
  expect paragraph(tab)
    == "The estate could pay everyone 599/600 of their claim, which is the notch on each bar. "
      + "A rule favors whoever it pays more than that."
}

test "the table has each award, who is favored, and each claimant's best rule" {
  tab = open_tab("/")
  expect tab.texts(css(".comparison hgroup .exact")) == ["1/3"]
  expect row_shown(tab, 1)
    == ["First wife", "100", "33 1/3", "66 2/3 favored", "0", "50 favored", "Equal awards"]
  expect row_shown(tab, 2)
    == ["Second wife", "200", "66 2/3", "66 2/3", "50", "75 favored", "Talmud"]
  expect row_shown(tab, 3)
    == ["Third wife", "300", "100", "66 2/3", "150 favored", "75", "Equal losses"]
}

test "a bar shows the part of the claim that's paid, and its notch what everyone could be paid" {
  tab = open_tab("/")
  cell = ".comparison tbody tr:nth-child(2) td:nth-child(6)"
  expect tab.attribute(css("{cell} .paid"), "style") == "width: 37.5%;"
  expect tab.attribute(css("{cell} .notch"), "style") == "left: 33.33%;"
}

test "rules that tie are all named" {
  tab = open_tab("/")
  enter(tab, "Estate", "100")
  expect row_shown(tab, 1).last() == "Equal awards or Talmud"
  enter(tab, "Estate", "600")
  expect row_shown(tab, 1).last() == "Any rule"
}

test "a sorted table keeps each award with its claimant, as claimants come and go" {
  tab = open_tab("/")
  enter(tab, "Claim of A", "400")
  tab.click("Claim")
  expect row_shown(tab, 3)[..3] == ["First wife", "400", "88 8/9"]
  tab.click("Remove B")
  expect row_shown(tab, 1)[..3] == ["Third wife", "300", "85 5/7"]
  expect tab.count(css(".comparison tbody tr")) == 2
}
