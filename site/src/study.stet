// The dispute that's being studied, and the ways to change it.
import widgets/toasts
import ./address
import ./amounts { Amount }
import ./classics
import ./dispute { Dispute }

// How long it takes to pour from an empty estate to a full one.
const pouring_ms = 12_000.0

pub var current = address.linked() else classics.opening.dispute
pub var is_pouring = false

pub fn open(dispute: Dispute) {
  stop_pouring()
  @current = dispute
}

pub fn set_estate(estate: Int) {
  stop_pouring()
  @current.set_estate(estate)
}

pub fn rename(who: Size, name: Str) { @current.rename(who, name) }

pub fn set_amount(who: Size, amount: Amount) {
  stop_pouring()
  estate = @current.estate
  @current.set_amount(who, amount)
  tell_if_lowered(estate)
}

pub fn add_claimant() {
  stop_pouring()
  if @current.can_add() { @current.add() }
}

pub fn remove_claimant(who: Size) {
  if not @current.can_remove() or who >= @current.claimants.size { return }
  stop_pouring()
  estate = @current.estate
  @current.remove(who)
  tell_if_lowered(estate)
}

fn tell_if_lowered(earlier_estate: Int) {
  if @current.estate < earlier_estate {
    toasts.show("The estate is now {@current.estate.with_commas()}, which is all that is claimed.")
  }
}

// Pours from where the estate is now, or from empty if it's full.
pub fn start_pouring() {
  if @current.estate == @current.total() { @current.set_estate(0) }
  @is_pouring = true
}

pub fn stop_pouring() { @is_pouring = false }

task pour {
  run while @is_pouring

  total = @current.total()
  var poured = F64(@current.estate)
  var last_frame = await Window.next_frame()
  while @current.estate < total {
    now = await Window.next_frame()

    // A hidden tab gets no frames, and shouldn't jump ahead when it's shown again.
    poured += F64(total) * min(now - last_frame, 100.0) / pouring_ms
    last_frame = now
    @current.set_estate(poured.to_int_clamped(0, total))
  }

  stop_pouring()
}
