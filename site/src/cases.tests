import test_tabs { css, open_tab, wait }
import ./helpers { awards_shown, enter, favored_shown, save_as, saved_titles, title_shown }

with test_tabs

test "a saved case outlasts a reload, shows whom each rule favors, and opens" {
  tab = open_tab("/")
  enter(tab, "Claim of A", "400")
  enter(tab, "Estate", "700")
  save_as(tab, " Tuesday ")
  expect title_shown(tab) == "Tuesday"
  tab.click("Open The contested garment, estate of 100")
  expect not tab.is_visible("Undo")
  tab.reload()
  expect favored_shown(tab, ".saved > li") == ["", "BC", "A", "A"]
  tab.click("Open Tuesday, estate of 700")
  expect awards_shown(tab, :talmud) == ["333 1/3", "133 1/3", "233 1/3"]
}

test "a case needs a title, and a canceled form saves nothing" {
  tab = open_tab("/")
  save_as(tab, "  ")
  expect tab.is_disabled("Save")
  tab.type("Title", "Never mind")
  tab.click("Cancel")
  expect saved_titles(tab).is_empty()
  tab.click("Save case")
  expect tab.value("Title") == ""
}

test "a title's field takes no more than 60 characters" {
  tab = open_tab("/")
  tab.click("Save case")
  tab.type("Title", "x".repeat(61))
  expect tab.value("Title") == "x".repeat(60)
}

test "saving twice keeps one copy, and a shared title replaces nothing" {
  tab = open_tab("/")
  save_as(tab, "Lesson")
  save_as(tab, "Lesson")
  expect saved_titles(tab) == ["Lesson"]
  enter(tab, "Estate", "0")
  save_as(tab, "Lesson")
  expect tab.texts(css(".saved hgroup p")) == ["Estate of 0", "Estate of 200"]
}

test "a double click deletes one case, and Undo brings it back" {
  tab = open_tab("/")
  save_as(tab, "One")
  save_as(tab, "Two")
  tab.double_click("Delete Two")
  expect saved_titles(tab) == ["One"]
  tab.click("Undo")
  expect saved_titles(tab) == ["Two", "One"]
}

test "Undo is offered for ten seconds, and nothing comes back without it" {
  tab = open_tab("/")
  save_as(tab, "One")
  enter(tab, "Claim of A", "150")
  tab.click(each("Delete One", "Open One, estate of 200"))
  (listed, claim_of_a) = (saved_titles(tab), tab.value("Claim of A"))
  wait(9s)
  expect tab.is_visible("Undo")
  wait(2s)
  expect not tab.is_visible("Undo")
  expect saved_titles(tab) == listed and tab.value("Claim of A") == claim_of_a
}

test "two tabs save, delete and undo without losing each other's cases" {
  (tab, other) = (open_tab("/"), open_tab("/"))
  save_as(tab, "One")
  other.click("Save case")
  other.type("Title", "Two")
  tab.click("Delete One")
  other.click("Save")
  tab.click("Undo")
  expect saved_titles(tab) == ["One", "Two"] and saved_titles(other) == ["One", "Two"]
}

test "a case that the browser won't keep isn't called saved, and can be tried again" {
  tab = open_tab("/")
  tab.set_storage_full(true)
  save_as(tab, "One")
  expect tab.value("Title") == "One" and not tab.is_visible("Saved under “Your cases”.")
  tab.set_storage_full(false)
  tab.click("Save")
  expect tab.is_visible("Saved under “Your cases”.")
  tab.reload()
  expect saved_titles(tab) == ["One"]
}

test "a case that the browser won't keep isn't listed, and isn't saved along with the next" {
  tab = open_tab("/")
  save_as(tab, "One")
  tab.set_storage_full(true)
  enter(tab, "Claim of A", "150")
  save_as(tab, "Refused")
  tab.click("Cancel")
  expect tab.is_visible("This browser wouldn’t keep “Refused”, so it isn’t saved.")
  expect saved_titles(tab) == ["One"]
  enter(tab, "Claim of A", "160")
  enter(tab, "Claim of A", "150")
  expect title_shown(tab) == "A case of your own."
  tab.set_storage_full(false)
  save_as(tab, "Two")
  tab.reload()
  expect saved_titles(tab) == ["Two", "One"]
}

test "damaged storage isn't passed off as an empty shelf" {
  tab = open_tab("/")
  tab.store(:local, "saved-cases", "[broken")
  expect tab.is_visible("The cases that were saved in this browser can’t be read.")
  save_as(tab, "Afresh")
  expect saved_titles(tab) == ["Afresh"] and tab.stored(:local, "saved-cases.unread") == "[broken"
}

test "a refused save costs nothing that was there, even text that can't be read" {
  tab = open_tab("/")
  tab.store(:local, "saved-cases", "[broken, and longer than an empty shelf")
  tab.set_storage_full(true)
  save_as(tab, "Refused")
  expect saved_titles(tab).is_empty()
  expect tab.stored(:local, "saved-cases") == "[broken, and longer than an empty shelf"
}

test "a case that Undo can't write stays listed with a notice, until a save gets through" {
  tab = open_tab("/")
  save_as(tab, "One")
  tab.click("Delete One")
  tab.set_storage_full(true)
  tab.click("Undo")
  wait(1m)
  expect tab.is_visible(
    "This browser wouldn’t keep “One”. A reload will lose it, unless a save gets through first."
  )
  save_as(tab, "One")
  expect saved_titles(tab) == ["One"]
  tab.set_storage_full(false)
  tab.click("Save")
  tab.reload()
  expect saved_titles(tab) == ["One"]
}

test "a tab whose save was refused still hears of another tab's, and can save beside it" {
  (tab, other) = (open_tab("/"), open_tab("/"))
  save_as(tab, "One")
  tab.set_storage_full(true)
  save_as(tab, "Mine")
  tab.set_storage_full(false)
  save_as(other, "Theirs")
  expect saved_titles(tab) == ["Theirs", "One"]
  tab.click("Save")
  expect saved_titles(other) == ["Mine", "Theirs", "One"]
}

test "a tab whose first save was refused can save again, after another tab has" {
  (tab, other) = (open_tab("/"), open_tab("/"))
  tab.set_storage_full(true)
  save_as(tab, "Mine")
  tab.set_storage_full(false)
  save_as(other, "Theirs")
  tab.click("Save")
  expect saved_titles(tab) == ["Mine", "Theirs"] and saved_titles(other) == ["Mine", "Theirs"]
}

test "a case that Undo can't write goes with the next save, even if another tab saves first" {
  (tab, other) = (open_tab("/"), open_tab("/"))
  save_as(tab, "One")
  tab.click("Delete One")
  tab.set_storage_full(true)
  tab.click("Undo")
  tab.set_storage_full(false)
  save_as(other, "Theirs")
  save_as(tab, "Mine")
  tab.reload()
  expect saved_titles(tab) == ["Mine", "One", "Theirs"]
}

test "a case that the browser won't delete stays listed, with a notice" {
  tab = open_tab("/")
  save_as(tab, "One")
  tab.set_storage_full(true)
  tab.click("Delete One")
  expect saved_titles(tab) == ["One"] and tab.is_visible("This browser wouldn’t delete “One”.")
}

test "a save or a deletion keeps a case that this tab hasn't yet heard of" {
  (tab, other) = (open_tab("/"), open_tab("/", browser: "other"))
  for it in [tab, other] { save_as(it, "One") }
  save_as(other, "Theirs")
  tab.store(:local, "saved-cases", other.stored(:local, "saved-cases"), is_heard: false)
  is_saving = each(true, false)
  if is_saving { save_as(tab, "Mine") } else { tab.click("Delete One") }
  tab.reload()
  expect saved_titles(tab) == if is_saving { ["Mine", "Theirs", "One"] } else { ["Theirs"] }
}

test "a case that's saved again over damaged storage is there after a reload" {
  tab = open_tab("/")
  save_as(tab, "X")
  tab.store(:local, "saved-cases", "[broken", is_heard: each(true, false))
  save_as(tab, "X")
  tab.reload()
  expect saved_titles(tab) == ["X"] and tab.stored(:local, "saved-cases.unread") == "[broken"
}

test "a case that's saved again over storage that's damaged and full isn't called saved" {
  tab = open_tab("/")
  save_as(tab, "X")
  wait(11s)
  tab.store(:local, "saved-cases", "[broken")
  tab.set_storage_full(true)
  save_as(tab, "X")
  expect tab.is_visible("This browser wouldn’t keep “X”, so it isn’t saved.")
  expect not tab.is_visible("Saved under “Your cases”.")
}

test "Undo writes over damaged storage, even if its case is still listed" {
  tab = open_tab("/")
  save_as(tab, "X")
  tab.click("Delete X")
  save_as(tab, "X")
  tab.store(:local, "saved-cases", "[broken")
  tab.click("Undo")
  tab.reload()
  expect saved_titles(tab) == ["X"]
}

test "a case that Undo couldn't write can be deleted while storage is damaged and full" {
  tab = open_tab("/")
  save_as(tab, "X")
  tab.click("Delete X")
  tab.store(:local, "saved-cases", "[broken")
  tab.set_storage_full(true)
  tab.click("Undo")
  wait(1s)
  tab.click("Delete X")
  expect saved_titles(tab).is_empty()
}

test "each damaged text is set aside once, and replaces none that was set aside before" {
  tab = open_tab("/")
  for text in ["[first", "[other", "[first"] {
    tab.store(:local, "saved-cases", text)
    save_as(tab, "X")
  }

  expect tab.stored_keys(:local) == ["saved-cases", "saved-cases.unread", "saved-cases.unread.2"]
  expect tab.stored(:local, "saved-cases.unread") == "[first"
  expect tab.stored(:local, "saved-cases.unread.2") == "[other"
}
