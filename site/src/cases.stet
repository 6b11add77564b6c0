// Opens cases, and keeps the saved ones in the browser.
import storage
import widgets/toasts
import ./heading { Case }
import ./shelf { SavedCase, Shelf }
import ./study

live stored = storage.slot("saved-cases", Shelf(), on.outside_change: study.follow_saved_cases())
pub live saved = @stored.value.cases
pub live is_unreadable = @stored.is_unreadable

pub action open(case: Case) {
  overlap if running

  earlier = study.current
  was_unsaved = study.named_case is none
  study.open(case)
  Window.focus("top")
  Window.scroll_to("top")
  if was_unsaved and await toasts.show_with_button("This replaced your unsaved claims.", "Undo") {
    study.restore(earlier)
  }
}

// Returns false if the browser wouldn't keep it, in which case the student has been told so.
pub fn save(case: SavedCase) -> Bool {
  was_listed = @saved.has(case)
  shelve(case)
  if @stored.has_failed {
    if not was_listed { withdraw(case) }
    return false
  }

  study.open(:saved(case))
  toasts.show("Saved under “Your cases”.")
  true
}

// The slot goes on listing a case that it couldn't write, which a reload would then lose. Taking
// the case out may also clear the slot's own notice.
fn withdraw(case: SavedCase) {
  unshelve(case)
  toasts.show(
    "This browser wouldn’t keep “{case.title}”, so it isn’t saved.",
    kind: :warning,
    duration: 10s,
  )
}

pub action delete(case: SavedCase) {
  overlap if running

  was_named = study.named_case == Case.saved(case)
  unshelve(case)
  study.follow_saved_cases()
  if await toasts.show_with_button("Deleted “{case.title}”.", "Undo") {
    undo_delete(case, was_named)
  }
}

fn undo_delete(case: SavedCase, was_named: Bool) {
  shelve(case)

  // The heading that took this case's place was guessed without it.
  if was_named { study.guess_case_again() } else { study.follow_saved_cases() }
}

// These two are the page's only ways to write to storage, as app.stet claims.
fn shelve(case: SavedCase) {
  claim never uses Shelf.remove

  @stored.change(it => it.add(case))
}

fn unshelve(case: SavedCase) {
  claim never uses Shelf.add

  @stored.change(it => it.remove(case))
}
