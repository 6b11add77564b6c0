import test_tabs { BrowserTab, open_tab, wait }
import ./helpers { awards_shown, enter, enter_shares, fields, title_shown, uneven_link }

with test_tabs

test "a reload comes back to the same claims and estate" {
  tab = open_tab("/")
  enter(tab, "Claim of A", "40")
  tab.type("Slide the estate", "100")
  wait(1s)
  tab.reload()
  expect awards_shown(tab, :talmud) == ["20", "40", "40"]
}

test "changing the address doesn't interrupt typing" {
  tab = open_tab("/")
  tab.type("Name of A", "Leah")
  tab.type("Claim of A", "4")
  wait(1s)
  expect tab.is_focused("Claim of A") and tab.value("Claim of A") == "4"
}

test "a link that's copied right after a change opens that case in another browser" {
  tab = open_tab("/")
  tab.type("Name of A", "לאה & \"sons\" #1 + 100%")
  tab.type("Slide the estate", "400")
  tab.click("Copy link")
  expect tab.is_visible("Copied a link to this case.")
  link = tab.copied() else ""
  expect link.starts_with("http")
  friend = open_tab("/?{link.cut('?').1 else ""}", browser: "friend")
  expect friend.value("Name of A") == "לאה & \"sons\" #1 + 100%"
  expect awards_shown(friend, :talmud) == ["50", "125", "225"]
}

test "a damaged link says so, and shows the opening case" {
  too_much = `{"claimants":[{"name":"","amount":1},{"name":"","amount":2}],"estate":4}`
  tab = open_tab("/?case={each("", "nonsense", too_much)}")
  expect tab.is_visible("That link’s case couldn’t be read, so here is the opening case.")
  expect awards_shown(tab, :talmud) == ["50", "75", "75"]
}

test "the notice for a damaged link stays for ten seconds" {
  notice = "That link’s case couldn’t be read, so here is the opening case."
  tab = open_tab("/?case=nonsense")
  wait(9s)
  expect tab.is_visible(notice)
  wait(2s)
  expect not tab.is_visible(notice)
}

test "a copied link hands in the shares, which Undo brings back after an opening" {
  tab = open_tab("/")
  enter_shares(tab, ["40", "60"])
  tab.type("Share of C", "100")
  tab.click("Copy link")
  teacher = open_tab("/?{(tab.copied() else "").cut('?').1 else ""}", browser: "teacher")
  expect fields(teacher, "Share") == ["40", "60", "100"]
  expect title_shown(teacher) == "The three wives."
  teacher.click("Open The contested garment, estate of 100")
  expect fields(teacher, "Share") == ["", ""]
  teacher.click("Undo")
  expect fields(teacher, "Name") == ["First wife", "Second wife", "Third wife"]
  expect fields(teacher, "Share") == ["40", "60", "100"]
}

test "a reload keeps fractions, zeros and empty fields, and keeps the fields cleared" {
  tab = open_tab("/")
  enter_shares(tab, ["0", "", "299 999,999,936/999,999,937"])
  wait(1s)
  tab.reload()
  expect fields(tab, "Share") == ["0", "", "299 999,999,936/999,999,937"]
  tab.click("Clear")
  wait(1s)
  tab.reload()
  expect fields(tab, "Share") == ["", "", ""] and not tab.address().contains("shares")
}

test "a link whose shares break a rule is damaged, and an old link has none" {
  notice = "That link’s case couldn’t be read, so here is the opening case."
  old_tab = open_tab(uneven_link(7))
  expect fields(old_tab, "Share") == ["", "", ""] and not old_tab.is_visible(notice)
  sound = open_tab(uneven_link(7) + `&shares=["2","","6/4"]`)
  expect fields(sound, "Share") == ["2", "", "1 1/2"] and not sound.is_visible(notice)
  for shares in [
    `["3","",""]`,
    `["1","-1",""]`,
    `["1","1/0",""]`,
    `["1/999999937","1/2",""]`,
    `["1",""]`,
    `["1","","",""]`,
    `["1","",""`,
    "",
  ] {
    tab = open_tab("{uneven_link(7)}&shares={shares}")
    expect tab.is_visible(notice) and fields(tab, "Share") == ["", "", ""]
    expect fields(tab, "Claim") == ["100", "200", "300"]
    tab.close()
  }
}

test "a reload during a pour keeps the claim that was typed just before it" {
  tab = open_tab("/")
  tab.set_frame_rate(10)
  tab.type("Claim of A", "150")
  tab.click("Pour")
  wait(5s)
  tab.reload()
  expect tab.value("Claim of A") == "150"
}

// What the student is doing, which may never leave the dispute still.
type Bustle = pouring | sliding | renaming | retyping_a_claim

// The name and claim of A and the estate, which are all that a Bustle changes.
fn figures(tab: BrowserTab) -> List<Text> {
  ["Name of A", "Claim of A", "Estate"].map(field => tab.value(field))
}

test "whatever is going on, a reload comes back to a case of the last half second" {
  bustle = Bustle.all[each(0..Bustle.all.size)]
  tenths = each(1..=12)
  tab = open_tab("/")
  tab.set_frame_rate(10)
  if bustle is :pouring { tab.click("Pour") }
  var shown: List<List<Text>> = [figures(tab)]
  var addresses = Set<Text>()
  for tenth in 1..=tenths {
    match bustle {
      :pouring => {}
      :sliding => tab.type("Slide the estate", "{tenth}")
      :renaming => tab.type("Name of A", "{tenth}")
      :retyping_a_claim => enter(tab, "Claim of A", "{tenth}")
    }

    wait(100ms)
    shown.push(figures(tab))
    addresses.add(tab.address())
  }

  // Browsers limit how often a page may change its address.
  expect addresses.size <= 2 + tenths / 4
  tab.reload()
  expect shown[max(shown.size - 6, 0)..].has(figures(tab))
}
