import test_tabs { BrowserTab, css, open_tab }
import ./helpers {
  crowded_link, dispute_of, enter, enter_shares, fields, link_to, save_as, title_shown,
}

with test_tabs

fn shown(tab: BrowserTab, selector: Str) -> List<Text> {
  tab.texts(css(".own-division {selector}"))
}

fn chosen(tab: BrowserTab) -> Text? {
  tab.attribute(css(".own-division .pair[aria-pressed=true]"), "aria-label")
}

fn choose(tab: BrowserTab, pair: Str) {
  tab.click(css(".own-division .pair[aria-label^='{pair}']"))
}

test "the objections are heard only once the shares add up" {
  tab = open_tab("/")
  for texts in [["40", "60", ""], ["40", "60", "150"]] {
    enter_shares(tab, texts)
    expect shown(tab, ".pair").is_empty() and shown(tab, ".findings").is_empty()
  }

  enter(tab, "Share of C", "100")
  expect shown(tab, ".tally") == ["0 of 3 pairs unchanged"] and chosen(tab) == "B and C, changed"
  expect shown(tab, ".objection") == ["Second wife objects, and would gain 20."]
  expect shown(tab, ".steps li")[0] == "Together they hold 160. That is the garment."
  expect shown(tab, ".verdict")
    == ["The garment gives them 80 and 80, but your division gave them 60 and 100."]
  expect shown(tab, ".findings p") == [
    "Your division favors First wife.",
    "None of the four rules gives these shares.",
    "To reach the Talmud’s division, 25 must change hands.",
  ]
}

test "the later of a pair may be the one who objects, and a pair that passes has no objection" {
  tab = open_tab("/")
  tab.click("Fill in Equal awards")
  expect shown(tab, ".objection") == ["Second wife objects, and would gain 16 2/3."]
  expect chosen(tab) == "A and B, changed"
  choose(tab, "B and C")
  expect shown(tab, ".objection") == ["Neither of these two objects."]
  expect shown(tab, ".findings p") == [
    "Your division favors First wife.",
    "Only the Equal awards rule gives exactly these shares.",
    "To reach the Talmud’s division, 16 2/3 must change hands.",
  ]
}

test "the student's choice of a pair lasts until the shares change" {
  tab = open_tab("/")
  enter_shares(tab, ["40", "60", "100"])
  choose(tab, "A and C")
  enter(tab, "Estate", "300")
  enter(tab, "Estate", "200")
  enter(tab, "Claim of C", "301")
  enter(tab, "Share of A", "80/2")
  expect chosen(tab) == "A and C, changed"
  expect shown(tab, ".objection") == ["First wife objects, and would gain 10."]
  enter(tab, "Share of A", "41")
  enter(tab, "Share of A", "40")
  expect chosen(tab) == "B and C, changed"
}

test "this section and the close-up of a rule each keep their own pair" {
  tab = open_tab("/")
  tab.click("Fill in Equal losses")
  tab.click(css(".close-up .pair[aria-label^='B and C']"))
  expect chosen(tab) == "A and C, changed"
  expect shown(tab, ".objection") == ["First wife objects, and would gain 50."]
  choose(tab, "A and B")
  expect shown(tab, ".objection") == ["First wife objects, and would gain 25."]
  expect tab.attribute(css(".close-up .pair[aria-pressed=true]"), "aria-label")
    == "B and C, unchanged"
  expect tab.texts(css(".close-up .verdict"))
    == ["The garment gives them 75 and 75, just as the Talmud rule did."]
}

test "every rule that gives the shares is named, and everyone who is favored" {
  tab = open_tab("/")
  enter(tab, "Estate", "300")
  tab.click("Fill in Talmud")
  expect shown(tab, ".findings p") == [
    "Your division favors nobody.",
    "The Proportional and Talmud rules give exactly these shares.",
    "Nobody objects.",
  ]
  tab.click("Open Jacob’s four sons, estate of 120")
  enter_shares(tab, ["", "50", "40", "30"])
  expect shown(tab, ".findings p")[0] == "Your division favors Simeon, Levi and Judah."
}

test "empty fields divide an empty estate" {
  tab = open_tab("/")
  enter(tab, "Estate", "0")
  expect shown(tab, ".tally") == ["3 of 3 pairs unchanged"]
  expect shown(tab, ".findings p") == [
    "Your division favors nobody.",
    "The Proportional, Equal awards, Equal losses and Talmud rules give exactly these shares.",
    "Nobody objects.",
  ]
}

const settle = "Let them settle"

test "three settlements reach the Talmud's division" {
  tab = open_tab("/")
  enter_shares(tab, ["40", "60", "100"])
  tab.click(settle)
  expect fields(tab, "Share") == ["40", "80", "80"]
  expect shown(tab, ".settlement") == ["Second wife took 20 from Third wife."]
  expect shown(tab, ".distance") == ["To reach the Talmud’s division, 10 must change hands."]
  tab.click(settle)
  expect fields(tab, "Share") == ["50", "70", "80"]
  expect shown(tab, ".settlement") == ["First wife took 10 from Second wife."]
  expect shown(tab, ".distance") == ["To reach the Talmud’s division, 5 must change hands."]
  tab.click(settle)
  expect fields(tab, "Share") == ["50", "75", "75"] and tab.is_disabled(settle)
  expect shown(tab, ".findings p")[1..]
    == ["Only the Talmud rule gives exactly these shares.", "Nobody objects."]
  expect tab.is_visible("Second wife took 5 from Third wife.")
  tab.click("Fill in Proportional")
  expect not tab.has_text(css(".hearing"), "took") and not tab.is_disabled(settle)
}

test "what a settlement did outlasts a new name and a new estate, but not a new claim" {
  tab = open_tab("/")
  enter_shares(tab, ["40", "60", "100"])
  tab.click(settle)
  tab.type("Name of B", "Leah")
  expect shown(tab, ".settlement") == ["Leah took 20 from Third wife."]
  enter(tab, "Estate", "300")
  enter(tab, "Estate", "200")
  expect shown(tab, ".settlement") == ["Leah took 20 from Third wife."]
  enter(tab, "Claim of C", "301")
  expect not tab.has_text(css(".hearing"), "took") and fields(tab, "Share") == ["40", "80", "80"]
}

test "a tie goes to the first pair, and a settlement may bring the Talmud's division no nearer" {
  tab = open_tab("/")
  tab.click("Open Jacob’s four sons, estate of 120")
  enter_shares(tab, ["80 5/6", "20 5/6", "10 5/6", "7 1/2"])
  distance = "To reach the Talmud’s division, 25 5/6 must change hands."
  expect shown(tab, ".tally") == ["0 of 6 pairs unchanged"] and tab.is_visible(distance)
  expect chosen(tab) == "A and B, changed"
    and tab.is_visible("Simeon objects, and would gain 9 1/6.")
  choose(tab, "A and C")
  expect tab.is_visible("Levi objects, and would gain 9 1/6.")
  choose(tab, "C and D")
  tab.click(settle)
  expect fields(tab, "Share") == ["80 5/6", "20 5/6", "9 1/6", "9 1/6"] and tab.is_visible(distance)
  expect tab.is_visible("Judah took 1 2/3 from Levi.")

  // A pair that has settled has nothing more to settle, whoever else objects.
  expect not tab.is_disabled(settle)
  choose(tab, "C and D")
  expect tab.is_disabled(settle)
}

test "settling stops when the fractions have grown too fine" {
  set_time_limit(120s)
  tab = open_tab("/")
  enter(tab, "Estate", "100")
  tab.click("Fill in Equal losses")
  expect fields(tab, "Share") == ["0", "0", "100"]
  for _ in 0..3 { tab.click(settle) }
  expect fields(tab, "Share") == ["37 1/2", "25", "37 1/2"]
  expect tab.is_visible("To reach the Talmud’s division, 8 1/3 must change hands.")
  for _ in 3..31 { tab.click(settle) }
  finest = fields(tab, "Share")
  expect finest[0] == "33 178,956,979/536,870,912" and shown(tab, ".roughly")[0] == "≈ 33.33"
  expect tab.has_text(css(".objection"), "objects, and would gain")
  expect tab.has_text(css(".settlement"), "took")
  tab.click(settle)
  expect fields(tab, "Share") == finest
  expect shown(tab, ".settlement") == [
    "The fractions have grown too fine. The shares would need a common denominator above 1,000,000,000.",
  ]
}

test "settling fills the pair's empty field and no other, and ends an offer of Undo" {
  tab = open_tab("/")
  tab.click("Add a claimant")
  enter(tab, "Share of C", "200")
  tab.click("Remove D")
  expect tab.is_visible("Undo")
  tab.click(settle)
  expect fields(tab, "Share") == ["", "100", "100"] and not tab.is_visible("Undo")
}

test "the most crowded division fits a phone, a tablet and a desk, and its button stays put" {
  set_time_limit(120s)
  tab = open_tab(crowded_link())
  tab.resize(each(360, 820, 920, 1280), 740)
  tab.click("Fill in Proportional")
  tab.click(settle)
  button = tab.bounding_box(settle)
  for _ in 0..12 { tab.click(settle) }
  expect tab.bounding_box(settle) == button and shown(tab, ".pair").size == 28
  for selector in ["html", ".hearing", ".findings", ".objections .sheet", "#share-0", "#share-1"] {
    expect not tab.overflows_horizontally(css(selector))
  }
}

test "the largest and finest division is exact, and fits" {
  set_time_limit(120s)
  dispute = dispute_of([1_000_000; 8], 6_999_999)
  tab = open_tab(link_to(dispute))
  tab.resize(each(360, 1280), 740)
  (high, low) = ("999,999 999,999,936/999,999,937", "999,999 1/999,999,937")
  enter_shares(tab, [high, low, "1000000", "1000000", "1000000", "1000000", "1000000"])
  expect chosen(tab) == "C and H, changed"
  expect tab.is_visible("To reach the Talmud’s division, 874,999 7/8 must change hands.")
  choose(tab, "A and H")
  expect tab.is_visible("Claimant H objects, and would gain 499,999 1,999,999,873/1,999,999,874.")
  for selector in ["html", ".hearing", ".objections .sheet", "#share-0"] {
    expect not tab.overflows_horizontally(css(selector))
  }

  tab.click(settle)
  expect tab.has_text(css(".settlement"), "too fine") and tab.value("Share of A") == high

  // B's share has an even numerator, so its half is no finer.
  choose(tab, "B and H")
  expect not tab.has_text(css(".settlement"), "too fine")
  tab.click(settle)
  expect tab.value("Share of H") == "499,999 499,999,969/999,999,937"
}

test "working on the shares leaves the case, its heading and the saved cases alone" {
  tab = open_tab("/")
  save_as(tab, "Mine")
  stored = tab.stored(:local, "saved-cases")
  tab.click("Fill in Equal losses")
  tab.click(settle)
  enter(tab, "Share of A", "7 1/7")
  expect title_shown(tab) == "Mine" and tab.value("Estate") == "200"
  expect fields(tab, "Claim") == ["100", "200", "300"]

  // A saved case holds no shares, so this is the very same case.
  save_as(tab, "Mine")
  expect tab.stored(:local, "saved-cases") == stored and tab.value("Share of A") == "7 1/7"
}
