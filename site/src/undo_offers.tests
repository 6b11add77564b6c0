import test_tabs { BrowserTab, css, open_tab, wait }
import ./dispute { letter }
import ./helpers { awards_shown, enter, save_as }

with test_tabs

const open_garment = "Open The contested garment, estate of 100"
const open_sons = "Open Jacob’s four sons, estate of 120"

// What's in each claimant's "Name" or "Claim" field.
fn fields(tab: BrowserTab, label: Str) -> List<Text> {
  List.filled_by(tab.count(css(".claimant")), who => tab.value("{label} of {letter(who)}"))
}

test "a claim that's changed after an opening ends its offer" {
  tab = open_tab("/")
  enter(tab, "Claim of A", "150")
  tab.click(open_garment)
  expect tab.is_visible("Undo")
  enter(tab, "Claim of B", "70")
  expect not tab.is_visible("Undo") and fields(tab, "Claim") == ["100", "70"]
  expect awards_shown(tab, :talmud) == ["65", "35"]
}

test "the offer for an opening outlasts a new estate and another opening" {
  tab = open_tab("/")
  enter(tab, "Claim of A", "150")
  tab.click(open_garment)
  enter(tab, "Estate", "140")
  tab.click(open_sons)
  tab.click("Undo")
  expect fields(tab, "Claim") == ["150", "200", "300"] and tab.value("Estate") == "200"
}

test "a claim that's still being typed as Undo is pressed is kept" {
  tab = open_tab("/")
  tab.resize(390, 800)
  enter(tab, "Claim of A", "150")
  tab.click(open_garment)
  tab.type("Claim of B", "70")
  match each(0..3) {
    0 => tab.click("Undo")
    1 => tab.tap("Undo")
    else => tab.press("f8")
  }

  expect not tab.is_visible("Undo") and awards_shown(tab, :talmud) == ["65", "35"]
}

test "when two openings are on offer, undoing one ends the other" {
  tab = open_tab("/")
  enter(tab, "Claim of A", "150")
  save_as(tab, "One")
  enter(tab, "Claim of A", "160")
  tab.click("Open One, estate of 200")
  open_tab("/").click("Delete One")
  tab.click(open_garment)
  expect tab.count("Undo") == 2
  tab.press("f8")
  tab.press("enter")
  expect not tab.is_visible("Undo") and fields(tab, "Claim") == ["150", "200", "300"]
}
