// The dispute that's being studied, the case that heads it, and the ways to change them.
import widgets/toasts
import ./address
import ./amounts { Amount }
import ./cases
import ./classics
import ./dispute { Dispute }
import ./heading { Case, Headed }

// How long it takes to pour from an empty estate to a full one.
const pouring_ms = 12_000.0

var headed = Headed.guessed(address.linked() else classics.opening.dispute, cases.saved)
pub live current = @headed.dispute
pub live named_case = @headed.case
pub var is_pouring = false

pub fn open(case: Case) {
  stop_pouring()
  @headed = Headed.opened(case)
}

pub fn restore(dispute: Dispute) {
  stop_pouring()
  @headed.revise(dispute, cases.saved)
}

pub fn follow_saved_cases() { @headed.follow(cases.saved) }
pub fn guess_case_again() { @headed.guess_again(cases.saved) }

fn change(make_change: fn(edit Dispute)) {
  var dispute = copy @current
  make_change(edit dispute)
  @headed.revise(dispute, cases.saved)
}

pub fn set_estate(estate: Int) {
  stop_pouring()
  change(it => it.set_estate(estate))
}

pub fn rename(who: Size, name: Str) { change(it => it.rename(who, name)) }

pub fn set_amount(who: Size, amount: Amount) {
  stop_pouring()
  estate = @current.estate
  change(it => it.set_amount(who, amount))
  tell_if_lowered(estate)
}

pub fn add_claimant() {
  stop_pouring()
  if @current.can_add() { change(it => it.add()) }
}

pub fn remove_claimant(who: Size) {
  if not @current.can_remove() or who >= @current.claimants.size { return }
  stop_pouring()
  estate = @current.estate
  change(it => it.remove(who))
  tell_if_lowered(estate)
}

fn tell_if_lowered(earlier_estate: Int) {
  if @current.estate < earlier_estate {
    toasts.show("The estate is now {@current.estate.with_commas()}, which is all that is claimed.")
  }
}

// Pours from where the estate is now, or from empty if it's full.
pub fn start_pouring() {
  claim @is_pouring and @current.claimants == old @current.claimants
  claim @named_case == old @named_case
  claim @current.estate == if old @current.estate == @current.total() { 0 } else { old @current.estate }

  if @current.estate == @current.total() { change(it => it.set_estate(0)) }
  @is_pouring = true
}

pub fn stop_pouring() { @is_pouring = false }

// One frame of pouring. It never changes a claim or the heading, and never lowers the estate.
fn pour_to(level: Int) {
  claim @current.claimants == old @current.claimants and @named_case == old @named_case
  claim @current.estate >= old @current.estate
  claim if old @current.estate <= level <= @current.total() { @current.estate == level }

  if level > @current.estate { change(it => it.set_estate(level)) }
}

task pour {
  run while @is_pouring

  // It changes the dispute only by `pour_to`, since any other way calls one of these three.
  claim never uses Headed.revise except [pour_to]
  claim never uses Headed.opened
  claim Headed.guessed never called

  total = @current.total()
  var poured = F64(@current.estate)
  var last_frame = await Window.next_frame()
  while @current.estate < total {
    now = await Window.next_frame()

    // A hidden tab gets no frames, and shouldn't jump ahead when it's shown again.
    poured += F64(total) * min(now - last_frame, 100.0) / pouring_ms
    last_frame = now
    pour_to(poured.to_int_clamped(0, total))
  }

  stop_pouring()
}
