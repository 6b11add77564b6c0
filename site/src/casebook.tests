import test_tabs { css, open_tab, wait }
import ./helpers { awards_shown, enter, favored_shown, title_shown }

with test_tabs

test "each classic case opens on the figures that its source gives" {
  tab = open_tab("/")
  cases: List<(Text, List<Text>)> = [
    ("The three wives, estate of 100", ["33 1/3", "33 1/3", "33 1/3"]),
    ("The three wives, estate of 300", ["50", "100", "150"]),
    ("The contested garment, estate of 100", ["75", "25"]),
    ("Jacob’s four sons, estate of 120", ["55", "30", "20", "15"]),
    (
      "The bakery closes, estate of 60,000",
      ["1,000", "3,000", "6,666 2/3", "14,666 2/3", "34,666 2/3"],
    ),
  ]

  for (case, awards) in cases {
    tab.click("Open {case}")
    expect awards_shown(tab, :talmud) == awards
    expect tab.value("Slide the estate") == tab.value("Estate")
  }

  expect title_shown(tab) == "The bakery closes."
}

test "a card shows how each rule cuts the estate, and whom it favors" {
  tab = open_tab("/")
  card = ".classics > li:nth-child(2)"
  expect tab.texts(css("{card} .claimed li"))
    == ["First wife 100", "Second wife 200", "Third wife 300"]
  expect favored_shown(tab, card) == ["", "A", "C", "AB"]
  expect tab.attribute(css("{card} .favors:nth-of-type(6) [title]"), "title") == "Third wife"
  expect tab.texts(css("{card} .favors"))[0] == "favors nobody"
  expect tab.attribute(css("{card} .slices:nth-of-type(7) .who-1"), "style") == "width: 37.5%;"
  expect tab.attribute(css("{card} .slices:nth-of-type(7) .who-0"), "style") == "width: 25%;"
  expect favored_shown(tab, ".classics > li:nth-child(6)") == ["", "ABCD", "DE", "E"]
}

test "claims that an opened case replaces can be brought back" {
  tab = open_tab("/")
  enter(tab, "Claim of A", "40")
  expect tab.is_visible("A case of your own.")
  tab.click("Open The contested garment, estate of 100")
  tab.click("Open The three wives, estate of 100")
  tab.click("Undo")
  expect awards_shown(tab, :talmud) == ["20", "90", "90"]
}

test "opening a case stops the pouring" {
  tab = open_tab("/")
  tab.click("Pour")
  tab.click("Open The three wives, estate of 100")
  expect tab.is_visible("Pour") and tab.value("Estate") == "100"
}

test "Other cases goes down to the cases, and opening one comes back to the top" {
  tab = open_tab("/")
  tab.resize(1366, 768)
  tab.click("Other cases")
  wait(1s)
  expect 0.0 <= tab.bounding_box(css("h2", text: "Your cases")).y < 100.0
  expect tab.bounding_box(css("h1")).y < 0.0 and tab.is_focused(css("#casebook"))
  tab.click("Open The bakery closes, estate of 60,000")
  wait(1s)
  expect 0.0 <= tab.bounding_box(css("h1")).y < 100.0 and tab.is_focused(css("#top"))
}
