// Knows which case is being studied, opens others, and keeps the saved ones in the browser.
import storage
import widgets/toasts
import ./classics
import ./dispute { Dispute }
import ./shelf { SavedCase, Shelf }
import ./study

live stored = storage.slot("saved-cases", Shelf())
pub live saved = @stored.value.cases
pub live is_unreadable = @stored.is_unreadable

// A case is known by its claimants, so it keeps its name while the estate slides.
pub live classic = classics.all.first_where(it => it.dispute.claimants == study.current.claimants)
pub live own = @saved.first_where(it => it.dispute.claimants == study.current.claimants)

pub action open(dispute: Dispute) {
  overlap if running

  earlier = study.current
  was_unsaved = @classic is none and @own is none
  study.open(dispute)
  Window.focus("top")
  Window.scroll_to("top")
  if was_unsaved and await toasts.show_with_button("This replaced your unsaved claims.", "Undo") {
    study.open(earlier)
  }
}

// Returns false if the browser wouldn't keep it, in which case the slot has told the student so.
pub fn save(case: SavedCase) -> Bool {
  @stored.change(it => it.add(case))
  if @stored.has_failed { return false }
  toasts.show("Saved under “Your cases”.")
  true
}

pub action delete(case: SavedCase) {
  overlap if running

  @stored.change(it => it.remove(case))
  if await toasts.show_with_button("Deleted “{case.title}”.", "Undo") {
    @stored.change(it => it.add(case))
  }
}
