// A dispute is who claims what, and how much there is to pay them with.
import json { Json }
import ./amounts { Amount, Estate, max_claimants }
import ./division { Division, divide }
import ./vessels { Rule }

pub data Claimant { name: Text, amount: Amount }
pub Claimant is Json

// Only this file can change a Dispute, and one that's read from a link or from storage is tested
// against these claims. So the page never holds one that can't be divided.
pub type Dispute { pub readonly claimants: List<Claimant>, pub readonly estate: Estate }
  claim 2 <= @claimants.size <= max_claimants
  claim @estate <= @claimants.sum(claimant => Int(claimant.amount))

pub Dispute is Json

// A link holds the dispute as JSON, from which every name and figure is read back as it was.
pub proof fn a_dispute_reads_back(dispute: Dispute) {
  claim json.try_decode<Dispute>(json.encode(dispute)) == dispute
}

// Returns none if there are too few or too many claimants, or the estate is more than they claim.
pub fn Dispute.of(take claimants: List<Claimant>, estate: Estate) -> Dispute? {
  claim (result is not none)
    == (2 <= claimants.size <= 8 and estate <= claimants.sum(claimant => Int(claimant.amount)))
  claim if result is some(dispute) { dispute.claimants == claimants and dispute.estate == estate }

  if claimants.size < 2 or claimants.size > max_claimants { return none }
  if estate > total_of(claimants) { return none }
  Dispute { claimants, estate }
}

fn total_of(claimants: [Claimant]) -> Estate {
  require claimants.size <= max_claimants

  claimants.sum(claimant => Int(claimant.amount))
}

pub fn Dispute.total(self) -> Estate {
  claim result == @amounts().sum()

  total_of(@claimants)
}

pub fn Dispute.amounts(self) -> List<Amount> {
  claim result.size == @claimants.size
  claim every who, claimant in @claimants { result[who] == claimant.amount }

  @claimants.map(claimant => claimant.amount)
}

pub fn Dispute.divided_by(self, rule: Rule) -> Division {
  claim result == divide(rule, @claimants.map(claimant => claimant.amount), @estate)
  claim never panics

  divide(rule, @amounts(), @estate)
}

// Each claimant has a letter, which tells two of one name apart and labels their vessels.
pub fn letter(who: Size) -> Str { "ABCDEFGH"[who..who + 1] }

pub fn Dispute.name(self, who: Size) -> Text {
  name = @claimants[who].name.trim()
  if name.is_empty() { "Claimant {letter(who)}" } else { name }
}

pub fn Dispute.can_add(self) -> Bool { @claimants.size < max_claimants }
pub fn Dispute.can_remove(self) -> Bool { @claimants.size > 2 }

// An estate that's out of range becomes the nearest one that isn't.
pub fn Dispute.set_estate(edit self, wanted: Int) {
  claim @claimants == old @claimants
  claim @estate == min(max(wanted, 0), @total())

  @estate = wanted.clamp(0, @total())
}

pub fn Dispute.rename(edit self, who: Size, name: Str) {
  require who < @claimants.size
  claim @claimants[who].name == name
  claim every other, claimant in old @claimants { other == who or @claimants[other] == claimant }
  claim @amounts() == old @amounts() and @estate == old @estate

  @claimants[who].name = name
}

// When the claims shrink, here or in `remove`, the estate is kept unless it would be more than
// them.
pub fn Dispute.set_amount(edit self, who: Size, amount: Amount) {
  require who < @claimants.size
  claim @amounts() == (old @amounts()).with_item_at(who, amount)
  claim every other, claimant in old @claimants { @claimants[other].name == claimant.name }
  claim @estate == min(old @estate, @total())

  @claimants[who].amount = amount
  @estate = min(@estate, total_of(@claimants))
}

pub fn Dispute.remove(edit self, who: Size) {
  require who < @claimants.size and @can_remove()
  claim @claimants == (old @claimants).without(who)
  claim @estate == min(old @estate, @total())

  _ = @claimants.remove(who)
  @estate = min(@estate, total_of(@claimants))
}

// The newcomer starts with the same claim as the one before, which suits a case of any scale.
pub fn Dispute.add(edit self) {
  require @can_add()
  claim @claimants.size == old @claimants.size + 1 and (old @claimants).is_prefix_of(@claimants)
  claim @estate == old @estate

  amount = @claimants[@claimants.size - 1].amount
  @claimants.push(Claimant { name: "", amount })
}
