import ./division { divide }
import ./helpers { shares_of, written }

test "the balance says how far the shares are from the estate" {
  shares = shares_of([100, 200, 300], ["40 1/2", "", "60 1/3"])
  expect shares.balance(101) == :short(Fraction(1, 6))
  expect shares.balance(100) == :over(Fraction(5, 6))
}

test "shares that add up are a division, in which an empty field counts as 0" {
  :exact(division) =
    shares_of([100, 200, 300], ["40 1/2", "", "59 1/2"]).balance(100) else panic("they add up")
  expect division.parts == [81, 0, 119] and division.denominator == 2
}

test "a share may be the whole claim, and no more" {
  var shares = shares_of([100, 200], ["100", ""])
  expect shares.set(0, Fraction(100_001, 1_000)) fails Refusal.over_claim
  expect written(shares) == ["100", ""]
}

test "the common denominator may be 1,000,000,000, and no more" {
  var shares = shares_of([1, 1, 1], ["1/512", "1/1,953,125", "1/1,000,000,000"])
  expect shares.set(2, Fraction(1, 1_024)) fails Refusal.too_fine
  expect shares.set(2, Fraction(1, Int.max_value())) fails Refusal.too_fine
  expect written(shares) == ["1/512", "1/1,953,125", "1/1,000,000,000"]
  var empty = Shares.empty([1, 1])
  expect empty.set(0, Fraction(1, 1_000_000_001)) fails Refusal.too_fine
}

test "the share that's replaced doesn't count toward the limit" {
  var shares = shares_of([1, 1], ["1/999,999,937", ""])
  shares.set(0, Fraction(1, 2))
  expect written(shares) == ["1/2", ""]
}

test "the shares follow the claims" {
  var shares = Shares.awarded(divide(:equal_awards, [100, 200, 300], 200))
  shares.set_amount(0, 66)
  shares.set_amount(1, 67)
  shares.add(5)
  shares.set_amount(3, 4)
  expect written(shares) == ["66", "66 2/3", "66 2/3", ""]
  shares.remove(1)
  expect written(shares) == ["66", "66 2/3", ""] and shares.amounts == [66, 300, 4]
}
