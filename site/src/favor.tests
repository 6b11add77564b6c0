import ./helpers { dispute_of }

test "the Talmud's rule favors small claims in a small estate, and large ones in a large" {
  expect favored(dispute_of([100, 200, 300], 200).divided_by(:talmud)) == [0, 1]
  expect favored(dispute_of([100, 200, 300], 300).divided_by(:talmud)).is_empty()
  expect favored(dispute_of([100, 200, 300], 400).divided_by(:talmud)) == [2]
}

test "proportional shares favor nobody" (one: u8, other: u8, estate: u8) {
  dispute = dispute_of([Int(one) + 1, 255, Int(other) + 1], estate)
  expect favored(dispute.divided_by(:proportional)).is_empty()
}

test "the slightest advantage counts, even in the largest case" {
  dispute = dispute_of([999_999, 1_000_000], 1)
  expect favored(dispute.divided_by(:equal_awards)) == [0]
  expect best_rules(dispute, 0) == [:equal_awards, :talmud]
  expect best_rules(dispute, 1) == [:equal_losses]
}
