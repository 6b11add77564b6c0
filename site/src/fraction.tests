expect Fraction(0, 7).text() == "0"
expect Fraction(300, 4).text() == "75"
expect Fraction(4, 6).text() == "2/3"
expect Fraction(200, 6).text() == "33 1/3"
expect Fraction(2_469_135, 2).text() == "1,234,567 1/2"

test "a decimal is rounded half up to two places" {
  expect Fraction(698_112 * 4_500_045 + 4_177_879, 4_500_045).decimal() == "698,112.93"
  expect Fraction(201, 200).decimal() == "1.01" and Fraction(1, 200).decimal() == "0.01"
  expect Fraction(1, 201).decimal() == "0.00"
  expect Fraction(199_999, 200).decimal() == "1,000.00"
}

test "equal fractions are the same, however they were written" (over: u16, under: u8, by: u8) {
  (denominator, factor) = (Int(under) + 1, Int(by) + 1)
  expect Fraction(over * factor, denominator * factor) == Fraction(over, denominator)
}

test "fractions that a float can't tell apart are still compared exactly" {
  huge = Int.max_value()
  expect Fraction(huge - 1, huge).is_more_than(Fraction(huge - 2, huge - 1))
  expect not Fraction(huge - 2, huge - 1).is_more_than(Fraction(huge - 1, huge))
  expect not Fraction(1, 3).is_more_than(Fraction(2, 6))
}
