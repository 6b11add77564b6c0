import ./helpers { work_of }

test "the balance says how far the shares are from the estate" {
  shares = ["40 1/2", "", "60 1/3"]
  expect balance_of(work_of([100, 200, 300], 101, shares)) == :short(Fraction(1, 6))
  expect balance_of(work_of([100, 200, 300], 100, shares)) == :over(Fraction(5, 6))
}

test "shares that add up are a division, in which an empty field counts as 0" {
  work = work_of([100, 200, 300], 100, ["40 1/2", "", "59 1/2"])
  :exact(division) = balance_of(work) else panic("they add up")
  expect division.parts == [81, 0, 119] and division.denominator == 2
}
