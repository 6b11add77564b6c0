import test_tabs { BrowserTab, css, open_tab, role }
import ./helpers { enter }

with test_tabs

fn cloth_shown(tab: BrowserTab) -> List<Text> {
  List.filled_by(4, i => tab.attribute(css(".cloth div:nth-child({i + 1})"), "style") else "")
}

test "the working for a pair ends at their Talmudic awards" {
  tab = open_tab("/")
  enter(tab, "Estate", "420")
  expect tab.is_visible("3 of 3 pairs unchanged")
  tab.click("B and C, unchanged")
  expect tab.texts(css(".steps li")) == [
    "Together they hold 370. That is the garment.",
    "Second wife claims only 200, and so concedes 170.",
    "Third wife claims only 300, and so concedes 70.",
    "They halve the contested 130, and take 65 each.",
  ]
  expect tab.texts(css(".verdict"))
    == ["The garment gives them 135 and 235, just as the Talmud rule did."]
  expect cloth_shown(tab)
    == ["width: 18.92%;", "width: 17.57%;", "width: 17.57%;", "width: 45.95%;"]
  expect tab.attribute(css(".pin"), "style") == "left: 36.49%;"
}

test "another rule fails the test, and the page says by how much" {
  tab = open_tab("/")
  tab.click(role(:tab, "Equal awards"))
  expect tab.is_visible("1 of 3 pairs unchanged")
  tab.click("A and C, changed")
  expect tab.texts(css(".steps li"))[2] == "Third wife claims 300, and so concedes nothing."
  expect tab.texts(css(".verdict")) == [
    "The garment gives them 50 and 83 1/3, but the Equal awards rule gave them 66 2/3 and 66 2/3.",
  ]
  expect tab.attribute(css(".pin"), "style") == "left: 50%;"
}

test "removing one of the chosen pair goes back to the first pair" {
  tab = open_tab("/")
  tab.click("B and C, unchanged")
  tab.click("Remove C")
  expect tab.attribute("A and B, unchanged", "aria-pressed") == "true"
  expect tab.texts(css(".verdict"))
    == ["The garment gives them 50 and 150, just as the Talmud rule did."]
}

test "a pair with no awards has no garment" {
  tab = open_tab("/")
  enter(tab, "Estate", "0")
  expect tab.is_visible("Neither was awarded anything, so there is no garment to contest.")
}
