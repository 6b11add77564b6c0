import ./amounts { Amount, Estate }
import ./dispute { Claimant, Dispute }

// A dispute whose claimants have no names.
pub fn dispute_of(amounts: [Amount], estate: Estate) -> Dispute {
  claimants = amounts.map(amount => Claimant { name: "", amount })
  Dispute.of(claimants, estate) else panic("the test's dispute isn't valid")
}
