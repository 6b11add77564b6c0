// Plays generated sessions on the page and on a plain model of the heading's rules in README.md.
import test_tabs { BrowserTab, css, open_tab, wait }
import ./helpers { enter, save_as, title_shown }

with test_tabs

// There are few of each, so that cases often share their claims, their estate or their title.
table Level | estate: Int {
  low       | 100
  middle    | 200
  high      | 450
}

type Title = red | green | blue

type Step =
  | save(Title)
  | open_saved(u8)
  | open_classic
  | delete(u8)
  | delete_and_undo(u8)
  | delete_in_other_tab(u8)
  | delete_and_undo_in_other_tab(u8)
  | type_estate(Level)
  | slide_estate(Level)
  | change_claim
  | change_name
  | add_or_remove_claimant
  | reload

type Steps = List<Step> where it.size <= 16

// How the claimants differ from the three wives.
data Edits { has_new_claim: Bool = false, has_new_name: Bool = false, has_fourth: Bool = false }
data Entry { title: Text, edits: Edits = Edits {}, estate: Int, is_classic: Bool = false }

fn wives(estate: Int) -> Entry {
  Entry { title: "The three wives.", estate, is_classic: true }
}

// The saved cases are listed with the newest first.
data Model { edits: Edits = Edits {}, estate: Int = 200, saved: List<Entry> = [], named: Entry? }

fn Model.choose(edit self) {
  var fitting = @saved + [wives(100), wives(200), wives(300)]
  fitting.retain(entry => entry.edits == @edits)
  fitting.sort_by(entry => (entry.estate != @estate, not entry.is_classic))
  @named = fitting.first()
}

fn Model.open(edit self, entry: Entry) {
  @edits = entry.edits
  @estate = entry.estate
  @named = entry
}

fn saved_card(place: Int, button: Str) -> Text {
  ".saved > li:nth-child({place + 1}) button[aria-label^='{button}']"
}

fn play(step: Step, tab: BrowserTab, edit model: Model) {
  match step {
    :save(title) => {
      save_as(tab, title.name)
      entry = Entry { title: title.name, edits: model.edits, estate: model.estate }
      if not model.saved.has(entry) { model.saved.insert(0, entry) }
      model.named = entry
    }
    :open_saved(pick) => if not model.saved.is_empty() {
      place = Int(pick) % model.saved.size
      tab.click(css(saved_card(place, "Open")))
      model.open(model.saved[place])
    }
    :open_classic => {
      tab.click("Open The three wives, estate of 100")
      model.open(wives(100))
    }
    :delete(pick)
      | :delete_and_undo(pick)
      | :delete_in_other_tab(pick)
      | :delete_and_undo_in_other_tab(pick) => if not model.saved.is_empty() {
        delete(step, Int(pick) % model.saved.size, tab, edit model)
      }
    :type_estate(level) => {
      enter(tab, "Estate", "{level.estate}")
      model.estate = level.estate
    }
    :slide_estate(level) => {
      tab.type("Slide the estate", "{level.estate}")
      model.estate = level.estate
    }
    :change_claim => {
      enter(tab, "Claim of A", if model.edits.has_new_claim { "100" } else { "150" })
      model.edits.has_new_claim = not model.edits.has_new_claim
      model.choose()
    }
    :change_name => {
      tab.type("Name of A", if model.edits.has_new_name { "First wife" } else { "Leah" })
      model.edits.has_new_name = not model.edits.has_new_name
      model.choose()
    }
    :add_or_remove_claimant => {
      tab.click(if model.edits.has_fourth { "Remove D" } else { "Add a claimant" })
      model.edits.has_fourth = not model.edits.has_fourth
      model.choose()
    }
    :reload => {
      tab.reload()
      model.choose()
    }
  }
}

fn delete(step: Step, place: Int, tab: BrowserTab, edit model: Model) {
  is_in_other_tab = step is :delete_in_other_tab(_) | :delete_and_undo_in_other_tab(_)
  deleter = if is_in_other_tab { open_tab("/") } else { tab }
  deleter.click(css(saved_card(place, "Delete")))
  entry = model.saved.remove(place)
  was_named = model.named == entry
  if step is :delete_and_undo(_) | :delete_and_undo_in_other_tab(_) {
    deleter.click("Undo")
    model.saved.insert(0, entry)
  }

  if is_in_other_tab { deleter.close() }
  if was_named { model.choose() }
}

test "the heading names the right case after every step of any session" (steps: Steps) {
  set_time_limit(120s)
  tab = open_tab("/")
  var model = Model { named: wives(200) }

  // Every session starts with cases to mix up: one on classic claims, and two on other claims.
  start: List<Step> = [:save(:red), :change_claim, :save(:green), :type_estate(:low), :save(:blue)]
  for step in start + steps {
    play(step, tab, edit model)

    // By then the address holds the case, and any offer of Undo has gone.
    wait(11s)
    expect title_shown(tab) == (model.named?.title else "A case of your own.")
    expect tab.has_text(css(".case-strip"), "A man dies") == (model.named?.is_classic else false)
    expect tab.value("Estate") == "{model.estate}"
  }
}
