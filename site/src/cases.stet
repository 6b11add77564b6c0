// Knows which case is being studied, and opens others.
import widgets/toasts
import ./classics
import ./dispute { Dispute }
import ./study

// A case is known by its claimants, so it keeps its name while the estate slides.
pub live classic = classics.all.first_where(it => it.dispute.claimants == study.current.claimants)

pub action open(dispute: Dispute) {
  overlap if running

  earlier = study.current
  was_unsaved = @classic is none
  study.open(dispute)
  Window.focus("top")
  Window.scroll_to("top")
  if was_unsaved and await toasts.show_with_button("This replaced your unsaved claims.", "Undo") {
    study.open(earlier)
  }
}
