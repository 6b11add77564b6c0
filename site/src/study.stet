// The dispute that's being studied, and the ways to change it.
import widgets/toasts
import ./amounts { Amount }
import ./dispute { Claimant, Dispute }

const three_wives: List<Claimant> = [
  Claimant { name: "First wife", amount: 100 },
  Claimant { name: "Second wife", amount: 200 },
  Claimant { name: "Third wife", amount: 300 },
]

pub var current = Dispute.of(three_wives, 200) else panic("the first case isn't valid")

pub fn set_estate(estate: Int) { @current.set_estate(estate) }

pub fn rename(who: Size, name: Str) { @current.rename(who, name) }

pub fn set_amount(who: Size, amount: Amount) {
  estate = @current.estate
  @current.set_amount(who, amount)
  tell_if_lowered(estate)
}

pub fn add_claimant() {
  if @current.can_add() { @current.add() }
}

pub fn remove_claimant(who: Size) {
  if not @current.can_remove() or who >= @current.claimants.size { return }
  estate = @current.estate
  @current.remove(who)
  tell_if_lowered(estate)
}

fn tell_if_lowered(earlier_estate: Int) {
  if @current.estate < earlier_estate {
    toasts.show("The estate is now {@current.estate.with_commas()}, which is all that is claimed.")
  }
}
