test read_share {
  "75"              => Fraction(75, 1)
  "0"               => Fraction(0, 1)
  "6/4"             => Fraction(3, 2)
  "6,666 2/3"       => Fraction(20_000, 3)
  " 6666   4/6 "    => Fraction(20_000, 3)
  "1 5/4"           => Fraction(9, 4)
  "1,000,000/3,000" => Fraction(1_000, 3)
  " "               => none
}

test "anything else can't be read" {
  for text in [
    "-5", "+5", "12.5", "1e2", "abc", "1/0", "0/0", "1 1/0", "/2", "1/", "1/2/3", "1 / 2", "1 2",
    "1/2 3", "1 1 1/2", "1 -1/2", "12,5", "0,500", "1000,000", ",100", "100,", "1,,000", "1/1,00",
    "½",
  ] {
    expect read_share(text) fails Refusal.unreadable
  }
}

test "numbers that are too large for an Int are still read exactly" {
  zeros = "0".repeat(40)
  expect read_share("1{zeros}/2{zeros}") == Fraction(1, 2)
  expect read_share("1{zeros}") fails Refusal.over_claim
  expect read_share("1/1{zeros}") fails Refusal.too_fine
}

test "a share reads back as it's written, with or without its commas" (over: u64, under: u32) {
  share = Fraction(Int(over / 2), Int(under) + 1)
  expect read_share(write_share(share)) == share
  expect read_share(write_share(share).replace(",", "")) == share
}
