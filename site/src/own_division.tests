import test_tabs { BrowserTab, css, open_tab }
import ./helpers { enter, enter_shares }

with test_tabs

fn shown(tab: BrowserTab, selector: Str) -> List<Text> {
  tab.texts(css(".own-division {selector}"))
}

fn chosen(tab: BrowserTab) -> Text? {
  tab.attribute(css(".own-division .pair[aria-pressed=true]"), "aria-label")
}

fn choose(tab: BrowserTab, pair: Str) {
  tab.click(css(".own-division .pair[aria-label^='{pair}']"))
}

test "the objections are heard only once the shares add up" {
  tab = open_tab("/")
  for texts in [["40", "60", ""], ["40", "60", "150"]] {
    enter_shares(tab, texts)
    expect shown(tab, ".pair").is_empty() and shown(tab, ".findings").is_empty()
  }

  enter(tab, "Share of C", "100")
  expect shown(tab, ".tally") == ["0 of 3 pairs unchanged"] and chosen(tab) == "B and C, changed"
  expect shown(tab, ".objection") == ["Second wife objects, and would gain 20."]
  expect shown(tab, ".steps li")[0] == "Together they hold 160. That is the garment."
  expect shown(tab, ".verdict")
    == ["The garment gives them 80 and 80, but your division gave them 60 and 100."]
  expect shown(tab, ".findings p") == [
    "Your division favors First wife.",
    "None of the four rules gives these shares.",
    "To reach the Talmud’s division, 25 must change hands.",
  ]
}

test "the later of a pair may be the one who objects, and a pair that passes has no objection" {
  tab = open_tab("/")
  tab.click("Fill in Equal awards")
  expect shown(tab, ".objection") == ["Second wife objects, and would gain 16 2/3."]
  expect chosen(tab) == "A and B, changed"
  choose(tab, "B and C")
  expect shown(tab, ".objection") == ["Neither of these two objects."]
  expect shown(tab, ".findings p") == [
    "Your division favors First wife.",
    "Only the Equal awards rule gives exactly these shares.",
    "To reach the Talmud’s division, 16 2/3 must change hands.",
  ]
}

test "the student's choice of a pair lasts until the shares change" {
  tab = open_tab("/")
  enter_shares(tab, ["40", "60", "100"])
  choose(tab, "A and C")
  enter(tab, "Estate", "300")
  enter(tab, "Estate", "200")
  enter(tab, "Claim of C", "301")
  enter(tab, "Share of A", "80/2")
  expect chosen(tab) == "A and C, changed"
  expect shown(tab, ".objection") == ["First wife objects, and would gain 10."]
  enter(tab, "Share of A", "41")
  enter(tab, "Share of A", "40")
  expect chosen(tab) == "B and C, changed"
}

test "every rule that gives the shares is named, and everyone who is favored" {
  tab = open_tab("/")
  enter(tab, "Estate", "300")
  tab.click("Fill in Talmud")
  expect shown(tab, ".findings p") == [
    "Your division favors nobody.",
    "The Proportional and Talmud rules give exactly these shares.",
    "Nobody objects.",
  ]
  tab.click("Open Jacob’s four sons, estate of 120")
  enter_shares(tab, ["", "50", "40", "30"])
  expect shown(tab, ".findings p")[0] == "Your division favors Simeon, Levi and Judah."
}

test "empty fields divide an empty estate" {
  tab = open_tab("/")
  enter(tab, "Estate", "0")
  expect shown(tab, ".tally") == ["3 of 3 pairs unchanged"]
  expect shown(tab, ".findings p") == [
    "Your division favors nobody.",
    "The Proportional, Equal awards, Equal losses and Talmud rules give exactly these shares.",
    "Nobody objects.",
  ]
}
