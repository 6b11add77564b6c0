// The sums that are claimed, in whole zuz.

// Eight vessels are as many as fit across a phone. With claims of up to a million, all the exact
// arithmetic fits in machine integers.
pub const max_claimants = 8
pub const max_amount = 1_000_000

// The finest common denominator that any division may need. Settling could go on forever without
// it.
pub const max_denominator = 1_000_000_000

pub type Amount = Int where 1 <= it <= max_amount, "A claim is a whole number from 1 to 1,000,000."
pub type Estate = Int where 0 <= it <= max_claimants * max_amount

// There are rivals for the estate, and it's no more than they claim between them.
pub fn is_contested(amounts: [Amount], estate: Estate) -> Bool {
  2 <= amounts.size <= max_claimants and estate <= amounts.sum()
}

pub fn largest_of(amounts: [Amount]) -> Amount {
  require not amounts.is_empty()
  claim amounts.has(result) and every amount in amounts { amount <= result }

  amounts.max() else panic("there are no claims")
}
