import test_tabs { css, open_tab }
import ./helpers { awards_shown, enter }

with test_tabs

test "a new claim divides the estate afresh" {
  tab = open_tab("/")
  enter(tab, "Claim of A", "40")
  expect awards_shown(tab, :talmud) == ["20", "90", "90"]
  expect tab.is_visible("all, 540") and tab.value("Estate") == "200"
}

test "a claim that's half typed doesn't pull the estate down" {
  tab = open_tab("/")
  enter(tab, "Estate", "500")
  tab.type("Claim of C", "3")
  enter(tab, "Claim of C", "350")
  expect tab.value("Estate") == "500"
}

test "the page says when smaller claims bring the estate down" {
  tab = open_tab("/")
  enter(tab, "Estate", "500")
  enter(tab, "Claim of C", "50")
  expect tab.value("Estate") == "350" and tab.value("Slide the estate") == "350"
  expect tab.is_visible("The estate is now 350, which is all that is claimed.")
}

test "a claim that isn't a whole number in range is turned down" {
  tab = open_tab("/")
  enter(tab, "Claim of A", each("0", "-3", "2.5", "1000001", ""))
  tab.focus("Name of B")
  expect tab.value("Claim of A") == "100"
  expect awards_shown(tab, :talmud) == ["50", "75", "75"]
}

test "a claimant is added, named and paid" {
  tab = open_tab("/")
  tab.click("Add a claimant")
  expect tab.is_focused("Name of D") and tab.texts(css(".rule-talmud dt"))[3] == "Claimant D"
  tab.type("Name of D", "רחל")
  expect tab.texts(css(".rule-talmud dt"))[3] == "רחל"
  expect awards_shown(tab, :talmud) == ["50", "50", "50", "50"]
}

test "removing a claimant moves the others up, and two always stay" {
  tab = open_tab("/")
  tab.click("Remove A")
  expect tab.value("Name of A") == "Second wife" and tab.value("Claim of B") == "300"
  expect awards_shown(tab, :talmud) == ["100", "100"]
  expect not tab.is_visible("Remove A")
}

test "there's room for eight, and a double click removes only one" {
  tab = open_tab("/")
  for _ in 0..5 { tab.click("Add a claimant") }
  expect tab.count(css(".claimant")) == 8 and not tab.is_visible("Add a claimant")
  tab.double_click("Remove B")
  expect tab.count(css(".claimant")) == 7
}

test "each newcomer has the last claim, and the page says when it's full" {
  tab = open_tab("/")
  for _ in 0..5 { tab.click("Add a claimant") }
  expect tab.is_visible("The page holds up to 8 claimants.") and tab.value("Claim of H") == "300"
  expect awards_shown(tab, :talmud) == List<Text>.filled(8, "25")
}

test "a name's field takes no more than 30 characters" {
  tab = open_tab("/")
  tab.type("Name of A", "x".repeat(31))
  expect tab.value("Name of A") == "x".repeat(30)
}
