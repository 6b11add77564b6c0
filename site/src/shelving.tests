// Plays generated sessions in two tabs, whose storage is full at times, and on a plain model of
// what README.md says about saving, deleting and Undo.
import test_tabs { BrowserTab, css, open_tab, wait }
import ./helpers { save_as }

with test_tabs

type Title = red | green | blue
type Which = Int where 0 <= it <= 1

// Storage may fill up between a deletion and its Undo.
type Deed = save(Title) | delete(u8) | delete_and_undo(pick: u8, fills_up: Bool) | reload
data Step { which: Which, is_full: Bool, deed: Deed }
type Steps = List<Step> where it.size <= 8

// `unwritten` has, for each tab, the cases that Undo brought back and the browser refused.
data Model { stored: List<Text> = [], unwritten: List<List<Text>> = [[], []] }

fn Model.listed(self, which: Which) -> List<Text> {
  @unwritten[which].filter(title => not @stored.has(title)) + @stored
}

// Full storage refuses any change. Returns whether the case is now stored.
fn Model.save(edit self, which: Which, title: Text, is_full: Bool) -> Bool {
  var wanted = @listed(which)
  if not wanted.has(title) { wanted.insert(0, title) }
  if is_full and wanted != @stored { return false }
  @stored = wanted
  @unwritten[which].clear()
  true
}

// Returns whether the case has gone.
fn Model.delete(edit self, which: Which, title: Text, is_full: Bool) -> Bool {
  if is_full and @stored.has(title) { return false }
  @stored.retain(other => other != title)
  @unwritten[which].retain(other => other != title)
  if not is_full {
    @stored = @listed(which)
    @unwritten[which].clear()
  }

  true
}

fn play(step: Step, tab: BrowserTab, edit model: Model) {
  Step { which, is_full, deed } = step
  listed = model.listed(which)
  tab.set_storage_full(is_full)
  match deed {
    :save(title) => {
      save_as(tab, title.name)
      is_saved = model.save(which, title.name, is_full)
      expect tab.is_visible("Saved under “Your cases”.") == is_saved
      if not is_saved { tab.click("Cancel") }
    }
    :delete(pick) | :delete_and_undo(pick, _) => if not listed.is_empty() {
      title = listed[Int(pick) % listed.size]
      tab.click("Delete {title}")
      is_deleted = model.delete(which, title, is_full)
      expect tab.is_visible("Undo") == is_deleted
      if is_deleted and deed is :delete_and_undo(_, fills_up) {
        tab.set_storage_full(fills_up)
        tab.click("Undo")
        if not model.save(which, title, fills_up) { model.unwritten[which].insert(0, title) }
      }
    }
    :reload => {
      tab.reload()
      model.unwritten[which].clear()
    }
  }
}

test "both tabs list what's stored and can add to it, whatever was refused before" (steps: Steps) {
  set_time_limit(120s)
  tabs = [open_tab("/"), open_tab("/")]
  var model = Model {}
  for step in steps {
    play(step, tabs[step.which], edit model)

    // By then any offer of Undo has gone.
    wait(11s)
    for which in 0..2 {
      expect tabs[which].texts(css(".saved h3")) == model.listed(which)
    }
  }
}
