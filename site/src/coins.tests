import ./helpers { Claims }
import ./vessels

test "an award is rounded to the nearest coin, and left so if the estate is then paid out" {
  expect in_coins(:proportional, [100, 200, 300], 200) == [33, 67, 100]
  expect in_coins(:proportional, [120, 60, 40, 30], 120) == [58, 29, 19, 14]

  // These are 1/2, 1 1/4 and 1 1/4.
  expect in_coins(:talmud, [1, 9, 9], 3) == [1, 1, 1]
}

test "of equal awards, the first listed gains a coin and the last gives one up" {
  expect in_coins(:equal_awards, [300, 200, 100], 100) == [34, 33, 33]
  expect in_coins(:equal_awards, [300, 200, 100], 200) == [67, 67, 66]
  expect in_coins(:talmud, [5, 7], 5) == [3, 2] and in_coins(:talmud, [7, 5], 5) == [3, 2]
}

test "a spare coin goes neither to someone who is paid in full nor to one who gets nothing" {
  expect in_coins(:equal_awards, [1, 9, 9, 9], 5) == [1, 2, 1, 1]
  expect in_coins(:equal_losses, [1, 9, 9, 9], 4) == [0, 2, 1, 1]
}

test "nobody hands back a coin where the largest remainders would take one" {
  expect in_coins(:proportional, [6, 6, 2], 10) == [5, 4, 1]
  expect in_coins(:proportional, [6, 6, 2], 11) == [5, 5, 1]
}

test "an award that's whole gives up a coin if its coin came due last" {
  expect in_coins(:talmud, [25, 75, 300], 150) == [13, 38, 99]

  // There's no other way here. An estate of 5 needs no adjusting, and pays each 1/2 as a coin. At 7
  // the awards are 1/2, 1/2, 2, 2 and 2, and the first two keep their coins.
  expect in_coins(:talmud, [1, 1, 9, 9, 9], 5) == [1, 1, 1, 1, 1]
  expect in_coins(:talmud, [1, 1, 9, 9, 9], 7) == [1, 1, 2, 2, 1]
}

test "many halves can take all of a larger award's coins" {
  expect in_coins(:talmud, [1, 1, 1, 1, 1, 1, 1, 100], 7) == [1, 1, 1, 1, 1, 1, 1, 0]
}

test "the largest case is paid to the last coin" (rule: Rule) {
  amounts = List<Amount>.filled(8, 1_000_000)
  expect in_coins(rule, amounts, 7_999_999) == List.filled(7, 1_000_000) + [999_999]
  expect in_coins(rule, amounts, 8_000_000) == List.filled(8, 1_000_000)
}

test "two coins that come due a hair apart aren't a tie" {
  expect in_coins(:proportional, [999_999, 1_000_000, 999_998], 1) == [0, 1, 0]
}

// The coins add up to the estate and stay within the claims. They're the nearest coins, adjusted by
// as few as it takes, and a tie goes to the first listed. This goes by the exact awards alone.
fn expect_fair_rounding(rule: Rule, amounts: [Amount], estate: Estate) {
  division = divide(rule, amounts, estate)
  coins = in_coins(rule, amounts, estate)
  var rounded_total = 0, adjusted = 0
  for who, amount in amounts {
    exact = division.award(who).mixed()
    nearest = exact.wholes + if 2 * exact.over >= exact.under { 1 } else { 0 }
    rounded_total += nearest
    adjusted += (coins[who] - nearest).abs()
    expect 0 <= coins[who] <= amount
    for earlier in 0..who {
      if division.award(earlier) == division.award(who) { expect coins[earlier] >= coins[who] }
    }
  }

  expect coins.sum() == estate and adjusted == (estate - rounded_total).abs()
}

test "any card pays out the estate in the nearest coins, adjusted by as few as it takes" (
  rule: Rule,
  amounts: Claims,
  seed: u32,
) {
  expect_fair_rounding(rule, amounts, Int(seed) % (amounts.sum() + 1))
}

// The estate at which an award first reaches half of its `coin`th coin. It raises the water a mark
// at a time, except in proportional vessels, which have no marks.
fn half_reached(rule: Rule, amounts: [Amount], who: Size, coin: Int) -> F64 {
  if rule is :proportional {
    return F64((2 * coin - 1) * amounts.sum()) / F64(2 * amounts[who])
  }

  largest = largest_of(amounts)
  var mark = 0
  while vessels.held(rule, amounts[who], largest, mark) < 2 * coin - 1 { mark += 1 }
  F64(vessels.volume(rule, amounts, largest, mark)) / 2.0
}

// Small claims give many ties and halves.
type SmallClaim = Int where 1 <= it <= 9
type SmallClaims = List<SmallClaim> where 2 <= it.size <= 8

test "a pour pays one coin after another, in the order that they come due" (
  rule: Rule,
  small: SmallClaims,
) {
  amounts = small.map(amount => Amount(amount))
  var queue = List<(F64, Int)>()
  for who, amount in amounts {
    for coin in 1..=amount { queue.push((half_reached(rule, amounts, who, coin), who)) }
  }

  var paid = List.filled(amounts.size, 0)
  expect in_coins(rule, amounts, 0) == paid
  for (_, who) in queue.sorted_by(it => it.0) {
    paid[who] += 1
    expect in_coins(rule, amounts, paid.sum()) == paid
    expect_fair_rounding(rule, amounts, paid.sum())
  }
}
