import test_tabs { BrowserTab, css, open_tab, wait }
import ./helpers {
  awards_shown, crowded_link, enter, enter_shares, fields, offers_shown, open_touch_tab, save_as,
  saved_titles, title_shown,
}

with test_tabs

const open_garment = "Open The contested garment, estate of 100"
const open_sons = "Open Jacob’s four sons, estate of 120"

test "a claim that's changed after an opening ends its offer" {
  tab = open_tab("/")
  enter(tab, "Claim of A", "150")
  tab.click(open_garment)
  expect tab.is_visible("Undo")
  enter(tab, "Claim of B", "70")
  expect not tab.is_visible("Undo") and fields(tab, "Claim") == ["100", "70"]
  expect awards_shown(tab, :talmud) == ["65", "35"]
}

test "the offer for an opening outlasts a new estate and another opening" {
  tab = open_tab("/")
  enter(tab, "Claim of A", "150")
  tab.click(open_garment)
  enter(tab, "Estate", "140")
  tab.click(open_sons)
  tab.click("Undo")
  expect fields(tab, "Claim") == ["150", "200", "300"] and tab.value("Estate") == "200"
}

test "when two openings are on offer, undoing one ends the other" {
  tab = open_tab("/")
  enter(tab, "Claim of A", "150")
  save_as(tab, "One")
  enter(tab, "Claim of A", "160")
  tab.click("Open One, estate of 200")
  open_tab("/").click("Delete One")
  tab.click(open_garment)
  expect tab.count("Undo") == 2
  tab.press("f8")
  tab.press("enter")
  expect not tab.is_visible("Undo") and fields(tab, "Claim") == ["150", "200", "300"]
}

test "Undo puts back a removed claimant, the estate that they brought down, and the heading" {
  tab = open_tab("/")
  tab.click("Open The bakery closes, estate of 60,000")
  tab.click("Remove E")
  expect tab.value("Estate") == "40000" and tab.is_visible("Removed Bank.")
  expect tab.is_visible("The estate is now 40,000, which is all that is claimed.")
  tab.click("Undo")
  expect fields(tab, "Name") == ["Egg farm", "Apprentice", "Flour mill", "Landlord", "Bank"]
  expect tab.value("Estate") == "60000" and tab.value("Slide the estate") == "60000"
  expect title_shown(tab) == "The bakery closes."
  expect awards_shown(tab, :talmud) == ["1,000", "3,000", "6,666 2/3", "14,666 2/3", "34,666 2/3"]
}

test "Undo puts a claimant back in the middle, at the estate from before the removal" {
  tab = open_tab("/")
  tab.click("Remove B")
  expect awards_shown(tab, :talmud) == ["50", "150"]
  enter(tab, "Estate", "300")
  tab.click("Undo")
  expect tab.value("Name of B") == "Second wife" and tab.value("Estate") == "200"
  expect awards_shown(tab, :talmud) == ["50", "75", "75"]
}

test "of two removals in a row, only the second can be undone" {
  tab = open_tab("/")
  tab.click(open_sons)
  tab.click("Remove D")
  tab.click("Remove C")
  expect offers_shown(tab) == ["Removed Levi."]
  tab.click("Undo")
  expect fields(tab, "Name") == ["Reuben", "Simeon", "Levi"] and tab.value("Estate") == "120"
  expect not tab.is_visible("Undo")
}

test "someone with no name goes by their letter, and can be brought back for ten seconds" {
  tab = open_tab("/")
  tab.click("Add a claimant")
  tab.click("Remove D")
  wait(9s)
  expect tab.is_visible("Removed Claimant D.") and tab.is_visible("Undo")
  wait(2s)
  expect not tab.is_visible("Undo") and tab.count(css(".claimant")) == 3
}

test "Undo for a removal stops the pouring" {
  tab = open_tab("/")
  tab.set_frame_rate(10)
  tab.click("Remove B")
  tab.click("Pour")
  wait(1s)
  tab.click("Undo")
  wait(1s)
  expect tab.value("Estate") == "200" and tab.is_visible("Pour")
}

test "saving leaves the offer for a removal, but opening that very case ends it" {
  tab = open_tab("/")
  tab.click("Remove B")
  save_as(tab, "Two wives")
  expect tab.is_visible("Removed Second wife.")
  tab.click("Open Two wives, estate of 200")
  expect not tab.is_visible("Undo")
}

test "the offer for a deleted case outlasts all that ends the others" {
  tab = open_tab("/")
  save_as(tab, "One")
  tab.click("Delete One")
  tab.click("Remove B")
  tab.click(open_sons)
  tab.type("Name of A", "Leah")
  tab.click("Undo")
  expect saved_titles(tab) == ["One"] and tab.value("Name of A") == "Leah"
}

test "on a phone, Undo fits beside a long name, and stays put as the estate's notice goes" {
  set_time_limit(120s)
  tab = open_tab(crowded_link())
  tab.set_frame_rate(10)
  tab.resize(360, 740)
  enter(tab, "Estate", "4000000")
  tab.type("Name of A", "W".repeat(30))
  earlier = (fields(tab, "Name"), awards_shown(tab, :talmud))
  tab.click("Remove A")
  wait(1s)
  button = tab.bounding_box("Undo")
  expect tab.count(css(".toast")) == 2 and button.x + button.width <= 360.0
  wait(6s)
  expect tab.count(css(".toast")) == 1 and tab.bounding_box("Undo") == button
  tab.tap("Undo")
  expect (fields(tab, "Name"), awards_shown(tab, :talmud)) == earlier
}

test "Undo for a removal gives back the shares, until a share changes" {
  tab = open_tab("/")
  tab.click("Fill in Talmud")
  enter(tab, "Estate", "300")
  expect tab.is_visible("100 is still to be given out.")
  enter(tab, "Claim of A", "30")
  expect fields(tab, "Share") == ["30", "75", "75"]
  tab.click("Remove B")
  expect fields(tab, "Share") == ["30", "75"]
  tab.click("Undo")
  expect fields(tab, "Share") == ["30", "75", "75"]
  wait(1s)
  tab.click("Remove B")
  enter_shares(tab, ["60/2", "abc"])
  expect offers_shown(tab) == ["Removed Second wife."]
  enter(tab, "Share of A", "20")
  expect not tab.is_visible("Undo")
}

test "opening a case over any share offers Undo, even if that share is 0" {
  tab = open_tab("/")
  tab.click(open_sons)
  expect not tab.is_visible("Undo")
  enter(tab, "Share of C", "0")
  tab.click(open_garment)
  expect fields(tab, "Share") == ["", ""] and offers_shown(tab) == ["This cleared your shares."]

  // Neither of these changes a share.
  tab.click("Clear")
  tab.click("Open The three wives, estate of 100")
  tab.click("Undo")
  expect fields(tab, "Share") == ["", "", "0", ""] and tab.value("Name of A") == "Reuben"
}

test "Undo for an opening over shares doesn't leave the opened case in the heading" {
  tab = open_tab("/")
  enter(tab, "Claim of A", "150")
  save_as(tab, "One")
  enter(tab, "Estate", "300")
  save_as(tab, "Two")
  enter(tab, "Share of A", "40")
  tab.click("Open One, estate of 200")
  tab.click("Undo")
  expect title_shown(tab) == "Two" and tab.value("Estate") == "300"
}

test "opening the heading's own case over shares, and undoing that, keeps the heading" {
  tab = open_tab("/")
  save_as(tab, "Mine")
  enter(tab, "Share of A", "40")
  tab.click("Open Mine, estate of 200")
  tab.click("Undo")
  expect title_shown(tab) == "Mine" and tab.value("Share of A") == "40"
}

test "on a phone, a deleted case can be brought back after a claim was refused" {
  set_time_limit(120s)
  tab = open_touch_tab(width: each(360, 390, 430))
  tab.set_frame_rate(4)
  save_as(tab, "Mine")
  tab.type("Claim of A", "0")
  tab.tap(css("h1"))
  expect tab.is_visible("Claim of A: Value must be greater than or equal to 1.")
  wait(each(1s, 1m))
  tab.tap("Delete Mine")
  wait(1s)
  expect offers_shown(tab) == ["Deleted “Mine”."]
  tab.tap("Undo")
  expect saved_titles(tab) == ["Mine"]
}

test "on a phone, a removed claimant can be brought back after an estate was refused" {
  tab = open_touch_tab()
  tab.type("Estate", "12.5")
  tab.tap(css("h1"))
  expect tab.has_text(css("#notices"), "Estate: Please enter a valid value.")
  tab.tap("Remove C")
  wait(1s)
  expect offers_shown(tab) == ["Removed Third wife."]
  tab.tap("Undo")
  expect fields(tab, "Claim") == ["100", "200", "300"] and tab.value("Estate") == "200"
  expect title_shown(tab) == "The three wives."
}

// Each offer is wholly on the screen, with no notice or other toast over any part of it.
fn expect_clear_offers(tab: BrowserTab, width: Int, height: Int) {
  wait(500ms)
  everything = tab.bounding_boxes(css(".toast, #notices"))
  for offer in tab.bounding_boxes(css(".toast", showing: "Undo")) {
    expect offer.x >= 0.0 and offer.x + offer.width <= F64(width)
    expect offer.y >= 0.0 and offer.y + offer.height <= F64(height)
    expect everything.count(box => box.overlaps(offer)) == 1
  }
}

test "no notice covers an offer of Undo, or pushes it off the screen" {
  set_time_limit(120s)
  (width, height) = each((320, 568), (390, 800), (800, 360), (820, 1180), (1280, 800))
  tab = open_touch_tab(width: width, height: height)
  tab.set_frame_rate(4)
  save_as(tab, "Mine")
  is_refused_first = each(true, false)
  if is_refused_first { enter(tab, "Estate", "12.5") }
  tab.press_in("Delete Mine", "enter")
  tab.press_in("Remove C", "enter")
  expect_clear_offers(tab, width, height)

  // The notices pile up, until there are more than a small screen can hold.
  enter(tab, "Claim of A", "0")
  expect tab.has_text(css("#notices"), "Claim of A")
  expect_clear_offers(tab, width, height)
  for field in ["Claim of B", "Estate", "Share of A", "Share of B"].flat_map(it => [it, it, it]) {
    enter(tab, field, "2.5")
    expect_clear_offers(tab, width, height)
  }

  // A dialog takes the toasts and the notices in with it, and then gives them back.
  tab.press_in("Save case", "enter")
  expect_clear_offers(tab, width, height)
  tab.press("escape")
  expect_clear_offers(tab, width, height)
  expect offers_shown(tab).size == 2
}
