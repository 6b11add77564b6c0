import ./helpers { dispute_of }

test "Bava Metzia 1:1: all of it against half of it gives three quarters and a quarter" {
  garment = pool(dispute_of([4, 2], 4).divided_by(:equal_awards), 0, 1)
  expect garment.first == Side { conceded: Fraction(2, 1), share: Fraction(3, 1) }
  expect garment.second == Side { conceded: Fraction(0, 1), share: Fraction(1, 1) }
  expect not garment.matches_awards
}

test "under the Talmud's rule, the shares shown are the awards" (a: u8, b: u8, c: u8, seed: u16) {
  (first, second, third) = (Int(a) + 1, Int(b) + 1, Int(c) + 1)
  estate = Int(seed) % (first + second + third + 1)
  division = dispute_of([first, second, third], estate).divided_by(:talmud)
  for pair in pairs_among(3) {
    garment = pool(division, pair.one, pair.other)
    expect garment.first.share == division.award(pair.one)
    expect garment.second.share == division.award(pair.other)
  }
}

test "pairs come in the order of their letters" {
  expect pairs_among(4).map(pair => "{pair.one}{pair.other}")
    == ["01", "02", "03", "12", "13", "23"]
}
