import test_tabs { css, open_tab, wait }
import ./amounts { Amount }
import ./helpers { awards_shown, dispute_of, enter, link_to, uneven_link }

with test_tabs

test "the slider and the field move together" {
  tab = open_tab("/")
  expect tab.texts(css(".marks > span")) == ["0", "half the claims, 300", "all, 600"]
  tab.type("Slide the estate", "100")
  expect tab.value("Estate") == "100"
  expect awards_shown(tab, :talmud) == ["33 1/3", "33 1/3", "33 1/3"]
  enter(tab, "Estate", "300")
  expect tab.value("Slide the estate") == "300"
  expect awards_shown(tab, :talmud) == ["50", "100", "150"]
}

test "half of an odd total is marked exactly" {
  tab = open_tab(uneven_link(7))
  expect tab.texts(css(".marks > span")) == ["0", "half the claims, 7 1/2", "all, 15"]
}

test "an estate that's out of range becomes the nearest one in range" {
  tab = open_tab("/")
  for (typed, kept) in [("9999", "600"), ("601", "600"), ("-5", "0")] {
    enter(tab, "Estate", typed)
    expect tab.value("Estate") == kept
  }
}

test "pouring fills every claim and stops, and then starts again from empty" {
  tab = open_tab("/")
  tab.set_frame_rate(10)
  tab.click("Pour")
  wait(4s)
  expect 385 <= (tab.value("Estate").to_int() else 0) <= 400
  wait(5s)
  expect awards_shown(tab, :talmud) == ["100", "200", "300"]
  tab.click("Pour")
  expect tab.value("Estate") == "0" and tab.is_visible("Pause")
}

test "pouring gives way to whatever the student does" {
  tab = open_tab("/")
  tab.set_frame_rate(10)
  tab.click("Pour")
  wait(1s)
  match each(0..9) {
    0 => tab.click("Pause")
    1 => tab.type("Slide the estate", "17")
    2 => tab.focus("Estate")
    3 => enter(tab, "Claim of C", "1")
    4 => tab.click("Remove C")
    5 => tab.click("Add a claimant")
    6 => tab.click("Copy link")
    7 => {
      // A press on the thumb itself doesn't move it, so the slider has no input to report.
      slider = tab.bounding_box("Slide the estate")
      filled = (tab.value("Estate").to_float() else 0.0) / 600.0
      tab.point_at("Slide the estate", slider.width * filled, slider.height / 2.0)
      tab.pointer_down()
    }
    else => {
      tab.click("Save case")
      tab.click("Cancel")
    }
  }

  estate = tab.value("Estate")
  wait(1s)
  expect tab.value("Estate") == estate and tab.is_visible("Pour")
}

test "a pour of any size only rises, goes on through a renaming, and ends full" {
  amounts: List<Amount> = each([1, 2], [1_000_000, 999_983])
  tab = open_tab(link_to(dispute_of(amounts, 1)))
  tab.set_frame_rate(10)
  tab.click("Pour")
  var earlier = 1
  for second in 0..13 {
    if second == 3 { tab.type("Name of A", "Leah") }
    wait(1s)
    estate = tab.value("Estate").to_int() else -1
    expect estate >= earlier
    expect [tab.value("Claim of A"), tab.value("Claim of B")] == amounts.map(it => "{it}")
    earlier = estate
  }

  expect earlier == amounts.sum() and tab.is_visible("Pour") and tab.value("Name of A") == "Leah"
}

test "a pour doesn't jump ahead when its tab is shown again" {
  tab = open_tab("/")
  tab.set_frame_rate(10)
  tab.click("Pour")
  wait(1s)
  tab.hide()
  wait(1m)
  tab.show()
  wait(1s)
  expect 285 <= (tab.value("Estate").to_int() else 0) <= 305
}
