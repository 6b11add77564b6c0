import ./helpers { work_of }
import ./notation { write_share }

fn written(work: Work) -> List<Text> { work.shares.map(write_share) }

test "a share may be the whole claim, and no more" {
  var work = work_of([100, 200], 0, ["100", ""])
  expect work.set_share(0, Fraction(100_001, 1_000)) fails Refusal.over_claim
  expect written(work) == ["100", ""]
}

test "the common denominator may be 1,000,000,000, and no more" {
  var work = work_of([1, 1, 1], 0, ["1/512", "1/1,953,125", "1/1,000,000,000"])
  expect work.set_share(2, Fraction(1, 1_024)) fails Refusal.too_fine
  expect work.set_share(2, Fraction(1, Int.max_value())) fails Refusal.too_fine
  expect written(work) == ["1/512", "1/1,953,125", "1/1,000,000,000"]
  var empty = work_of([1, 1], 0, ["", ""])
  expect empty.set_share(0, Fraction(1, 1_000_000_001)) fails Refusal.too_fine
}

test "the share that's replaced doesn't count toward the limit" {
  var work = work_of([1, 1], 0, ["1/999,999,937", ""])
  work.set_share(0, Fraction(1, 2))
  expect written(work) == ["1/2", ""]
}

test "the shares follow the claims" {
  var work = work_of([100, 200, 300], 200, ["", "", ""])
  work.fill_shares(:equal_awards)
  work.set_amount(0, 66)
  work.set_amount(1, 67)
  work.add_claimant()
  work.set_amount(3, 4)
  expect written(work) == ["66", "66 2/3", "66 2/3", ""]
  work.remove_claimant(1)
  expect written(work) == ["66", "66 2/3", ""] and work.dispute.amounts() == [66, 300, 4]
}
