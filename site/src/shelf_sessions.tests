// Plays generated sessions in two tabs, whose storage is full or damaged at times, and on a plain
// model of what README.md says about saving, deleting and Undo.
import json
import test_tabs { BrowserTab, open_tab, wait }
import ./helpers { save_as, saved_titles }
import ./shelf { Shelf }

with test_tabs

type Title = red | green | blue
type Which = Int where 0 <= it <= 1

// Storage may fill up between a deletion and its Undo.
type Deed = save(Title) | delete(u8) | delete_and_undo(pick: u8, fills_up: Bool) | reload

// Whether the stored text is damaged just before the deed, and whether the tabs hear of that.
type Damage = spared | heard | unheard

data Step { which: Which, damage: Damage, is_full: Bool, deed: Deed }
type Steps = List<Step> where it.size <= 8

data Model {
  // For each tab, the cases that were stored when it last could read them.
  known: List<List<Text>> = [[], []],
  // For each tab, the cases that Undo brought back and the browser refused.
  unwritten: List<List<Text>> = [[], []],
  // The text that's stored in place of the cases, and each such text that has been written over.
  damage: Text? = none,
  set_aside: List<Text> = [],
}

fn Model.stored(self) -> List<Text> {
  if @damage is none { @known[0] } else { [] }
}

fn Model.listed(self, which: Which) -> List<Text> {
  @unwritten[which].filter(title => not @known[which].has(title)) + @known[which]
}

fn Model.store(edit self, which: Which, titles: List<Text>) {
  @known = [titles, titles]
  @unwritten[which].clear()
  if @damage.take() is some(text) { @set_aside.push(text) }
}

// Full storage refuses any change. Returns whether the case is now stored.
fn Model.save(edit self, which: Which, title: Text, is_full: Bool) -> Bool {
  var wanted = @listed(which)
  if not wanted.has(title) { wanted.insert(0, title) }
  if is_full and wanted != @stored() { return false }
  @store(which, wanted)
  true
}

// Returns whether the case has gone.
fn Model.delete(edit self, which: Which, title: Text, is_full: Bool) -> Bool {
  if is_full and @known[which].has(title) { return false }
  @unwritten[which].retain(other => other != title)
  if not is_full {
    @store(which, @listed(which).filter(other => other != title))
  }

  true
}

// What a reload would find.
fn titles_stored(tab: BrowserTab) -> List<Text> {
  text = tab.stored(:local, "saved-cases") else return []
  shelf = json.try_decode<Shelf>(text) else return []
  shelf.cases.map(case => case.title)
}

fn texts_set_aside(tab: BrowserTab) -> List<Text> {
  keys = tab.stored_keys(:local).filter(key => key.starts_with("saved-cases.unread"))
  keys.filter_map(key => tab.stored(:local, key))
}

fn play(step: Step, tab: BrowserTab, edit model: Model) {
  Step { which, damage, is_full, deed } = step
  if damage != :spared {
    model.damage = "[broken {model.set_aside.size}"
    tab.set_storage_full(false)
    tab.store(:local, "saved-cases", model.damage, is_heard: damage == :heard)
  }

  listed = model.listed(which)
  tab.set_storage_full(is_full)
  match deed {
    :save(title) => {
      save_as(tab, title.name)
      is_saved = model.save(which, title.name, is_full)
      expect tab.is_visible("Saved under “Your cases”.") == is_saved
      if is_saved { expect titles_stored(tab).has(title.name) } else { tab.click("Cancel") }
    }
    :delete(pick) | :delete_and_undo(pick, _) => if not listed.is_empty() {
      title = listed[Int(pick) % listed.size]
      tab.click("Delete {title}")
      is_deleted = model.delete(which, title, is_full)
      expect tab.is_visible("Undo") == is_deleted
      if is_deleted and deed is :delete_and_undo(_, fills_up) {
        tab.set_storage_full(fills_up)
        tab.click("Undo")
        if not model.save(which, title, fills_up) { model.unwritten[which].insert(0, title) }
      }
    }
    :reload => {
      tab.reload()
      model.known[which] = model.stored()
      model.unwritten[which].clear()
    }
  }
}

test "both tabs list what's stored and can add to it, whatever was refused before" (steps: Steps) {
  set_time_limit(120s)
  tabs = [open_tab("/"), open_tab("/")]
  var model = Model {}
  for step in steps {
    play(step, tabs[step.which], edit model)

    // By then any offer of Undo has gone.
    wait(11s)
    for which in 0..2 { expect saved_titles(tabs[which]) == model.listed(which) }

    expect titles_stored(tabs[0]) == model.stored()
    expect texts_set_aside(tabs[0]) == model.set_aside
  }
}
