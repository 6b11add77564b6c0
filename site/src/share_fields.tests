import test_tabs { css, open_tab, wait }
import ./helpers { enter, enter_shares, fields, save_as }

with test_tabs

test "the fields start empty, and the page says how far the shares are from the estate" {
  tab = open_tab("/")
  expect fields(tab, "Share") == ["", "", ""] and tab.is_visible("200 is still to be given out.")
  enter_shares(tab, ["40", "60"])
  expect tab.texts(css(".gap")) == ["100 is still to be given out."]
  enter(tab, "Share of C", "150")
  expect tab.texts(css(".gap")) == ["That is 50 more than the estate."]
  enter(tab, "Share of B", "")
  expect tab.texts(css(".gap")) == ["10 is still to be given out."]
  enter(tab, "Share of C", "160")
  expect fields(tab, "Share") == ["40", "", "160"] and tab.count(css(".gap")) == 0
}

test "a share takes effect only at Enter, or as its field is left" {
  tab = open_tab("/")
  tab.type("Share of A", "1/2")
  wait(1s)
  expect tab.is_visible("200 is still to be given out.")
  tab.focus("Share of B")
  expect tab.is_visible("199 1/2 is still to be given out.")
}

test "a share is shown in lowest terms, and one that's refused leaves it as it was" {
  unreadable = "Share of A: Write a whole number or a fraction, like 75, 1/2 or 6,666 2/3."
  text = each("101", "-5", "12.5", "1/0", "abc")
  tab = open_tab("/")
  for _ in 0..2 {
    enter(tab, "Share of A", "6/4")
    expect tab.value("Share of A") == "1 1/2"
  }

  enter(tab, "Share of A", text)
  expect tab.value("Share of A") == "1 1/2" and tab.is_visible("198 1/2 is still to be given out.")
  expect tab.is_visible(
    if text == "101" { "Share of A: That is more than their claim of 100." } else { unreadable }
  )
}

test "the reason for refusing a share stays for ten seconds" {
  notice = "Share of A: That is more than their claim of 100."
  tab = open_tab("/")
  enter(tab, "Share of A", "101")
  wait(9s)
  expect tab.is_visible(notice)
  wait(2s)
  expect not tab.is_visible(notice)
}

test "a share that would make the fractions too fine is refused" {
  tab = open_tab("/")
  enter_shares(tab, ["1/999,999,937", "1/2"])
  expect fields(tab, "Share") == ["1/999,999,937", "", ""]
  expect tab.texts(css(".share .roughly")) == ["≈ 0.00"]
  expect tab.has_text(css(".toast"), "Share of B: The fractions have grown too fine.")
}

test "each rule's button fills in its awards, and Clear empties the fields" {
  tab = open_tab("/")
  for (title, awards) in [
    ("Proportional", ["33 1/3", "66 2/3", "100"]),
    ("Equal awards", ["66 2/3", "66 2/3", "66 2/3"]),
    ("Equal losses", ["0", "50", "150"]),
    ("Talmud", ["50", "75", "75"]),
  ] {
    tab.click("Fill in {title}")
    expect fields(tab, "Share") == awards.map(award => "{award}")
  }

  tab.type("Share of A", "7")
  tab.click("Clear")
  expect fields(tab, "Share") == ["", "", ""]
}

test "changing the shares, or going into a field, stops the pouring" {
  tab = open_tab("/")
  tab.set_frame_rate(10)
  tab.click("Pour")
  wait(1s)
  expect tab.is_visible("Pause")
  match each(0..3) {
    0 => tab.focus("Share of B")
    1 => tab.click("Fill in Talmud")
    else => tab.click("Clear")
  }

  estate = tab.value("Estate")
  wait(1s)
  expect tab.is_visible("Pour") and tab.value("Estate") == estate
}

test "a pour leaves the shares as they were" {
  tab = open_tab("/")
  tab.set_frame_rate(4)
  tab.click("Fill in Talmud")
  tab.click("Pour")
  wait(21s)
  expect tab.value("Estate") == "600" and fields(tab, "Share") == ["50", "75", "75"]
  expect tab.texts(css(".gap")) == ["400 is still to be given out."]
  enter(tab, "Estate", "200")
  expect tab.is_visible("Nobody objects.")
}

test "the shares follow the claims and the claimants, and outlast all else but an opening" {
  tab = open_tab("/")
  tab.click("Fill in Talmud")
  enter(tab, "Estate", "300")
  tab.type("Name of C", "Leah")
  save_as(tab, "Kept")
  expect fields(tab, "Share") == ["50", "75", "75"]
  expect tab.is_visible("100 is still to be given out.")
  enter(tab, "Claim of A", "30")
  enter(tab, "Claim of A", "90")
  tab.click("Add a claimant")
  expect fields(tab, "Share") == ["30", "75", "75", ""]
  tab.click("Remove A")
  expect fields(tab, "Share") == ["75", "75", ""]
  tab.click("Open Kept, estate of 300")
  expect fields(tab, "Share") == ["", "", ""]
}
