import test_tabs { BrowserTab, css, open_tab, role }
import ./helpers { enter, uneven_link }

with test_tabs

fn cloth_shown(tab: BrowserTab) -> List<Text> {
  List.filled_by(4, i => tab.attribute(css(".cloth div:nth-child({i + 1})"), "style") else "")
}

test "the working for a pair ends at their Talmudic awards" {
  tab = open_tab("/")
  enter(tab, "Estate", "420")
  expect tab.is_visible("3 of 3 pairs unchanged")
  tab.click("B and C, unchanged")
  expect tab.texts(css(".steps li")) == [
    "Together they hold 370. That is the garment.",
    "Second wife claims only 200, and so concedes 170.",
    "Third wife claims only 300, and so concedes 70.",
    "They halve the contested 130, and take 65 each.",
  ]
  expect tab.texts(css(".verdict"))
    == ["The garment gives them 135 and 235, just as the Talmud rule did."]
  expect cloth_shown(tab)
    == ["width: 18.92%;", "width: 17.57%;", "width: 17.57%;", "width: 45.95%;"]
  expect tab.attribute(css(".pin"), "style") == "left: 36.49%;"
}

test "another rule fails the test, and the page says by how much" {
  tab = open_tab("/")
  tab.click(role(:tab, "Equal awards"))
  expect tab.is_visible("1 of 3 pairs unchanged")
  tab.click("A and C, changed")
  expect tab.texts(css(".steps li"))[2] == "Third wife claims 300, and so concedes nothing."
  expect tab.texts(css(".verdict")) == [
    "The garment gives them 50 and 83 1/3, but the Equal awards rule gave them 66 2/3 and 66 2/3.",
  ]
  expect tab.attribute(css(".pin"), "style") == "left: 50%;"
}

test "removing one of the chosen pair goes back to the first pair" {
  tab = open_tab("/")
  tab.click("B and C, unchanged")
  tab.click("Remove C")
  expect tab.attribute("A and B, unchanged", "aria-pressed") == "true"
  expect tab.texts(css(".verdict"))
    == ["The garment gives them 50 and 150, just as the Talmud rule did."]
}

test "a pair with no awards has no garment" {
  tab = open_tab("/")
  enter(tab, "Estate", "0")
  expect tab.is_visible("Neither was awarded anything, so there is no garment to contest.")
}

test "a pair may have no garment while the estate goes to someone else" {
  tab = open_tab(uneven_link(1))
  tab.click(role(:tab, "Equal losses"))
  expect tab.count(css(".no-garment")) == 0
  tab.click("A and C, unchanged")
  expect tab.count(css(".no-garment")) == 1 and tab.count(css(".steps")) == 0
}

test "a failed pair's working keeps each figure with its claimant" {
  tab = open_tab(uneven_link(7))
  tab.click(role(:tab, "Proportional"))
  tab.click("A and C, changed")
  expect tab.texts(css(".steps li")) == [
    "Together they hold 2 4/5. That is the garment.",
    "Claimant A claims only 2, and so concedes 4/5.",
    "Claimant C claims 4, and so concedes nothing.",
    "They halve the contested 2, and take 1 each.",
  ]
  expect tab.texts(css(".verdict.fails")) == [
    "The garment gives them 1 and 1 4/5, but the Proportional rule gave them 14/15 and 1 13/15.",
  ]
}

test "each pair's button has its two seals, and a tick or a cross in the right color" {
  tab = open_tab("/")
  tab.click(role(:tab, "Equal awards"))
  cross = tab.attribute(css("[aria-label='Remove A'] path"), "d")
  for place, (one, other, color) in [(0, 1, "danger"), (0, 2, "danger"), (1, 2, "success")] {
    button = ".pair:nth-child({place + 1})"
    expect tab.count(css("{button} .who-{one} + .who-{other}")) == 1
    expect (tab.attribute(css("{button} .{color} path"), "d") == cross) == (color == "danger")
  }
}

test "nothing is contested when both are paid in full, but something is when only one is" {
  tab = open_tab("/")
  enter(tab, "Estate", "500")
  tab.click(role(:tab, "Equal awards"))
  expect tab.texts(css(".steps li")) == [
    "Together they hold 300. That is the garment.",
    "First wife claims only 100, and so concedes 200.",
    "Second wife claims only 200, and so concedes 100.",
    "Both are paid in full, so nothing is contested.",
  ]
  tab.click("A and C, changed")
  expect tab.texts(css(".steps li")).last() == "They halve the contested 100, and take 50 each."
}
