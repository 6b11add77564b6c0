// The dispute that's being studied, and the ways to change it.
import ./dispute { Claimant, Dispute }

const three_wives: List<Claimant> = [
  Claimant { name: "First wife", amount: 100 },
  Claimant { name: "Second wife", amount: 200 },
  Claimant { name: "Third wife", amount: 300 },
]

pub var current = Dispute.of(three_wives, 200) else panic("the first case isn't valid")

pub fn set_estate(estate: Int) { @current.set_estate(estate) }
