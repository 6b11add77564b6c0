import ./helpers { Claims }

fn awards(rule: Rule, amounts: [Amount], estate: Estate) -> List<Text> {
  division = divide(rule, amounts, estate)
  List.filled_by(amounts.size, who => division.award(who).text())
}

test "the Talmud's rule gives the figures of Mishnah Ketubot 10:4" {
  expect awards(:talmud, [100, 200, 300], 100) == ["33 1/3", "33 1/3", "33 1/3"]
  expect awards(:talmud, [100, 200, 300], 200) == ["50", "75", "75"]
  expect awards(:talmud, [100, 200, 300], 300) == ["50", "100", "150"]
}

test "past half the claims, the Talmud's rule shares out the losses" {
  expect awards(:talmud, [100, 200, 300], 400) == ["50", "125", "225"]
  expect awards(:talmud, [100, 200, 300], 500) == ["66 2/3", "166 2/3", "266 2/3"]
}

test "each rule divides odd, tied and unsorted claims in its own way" {
  expect awards(:proportional, [7, 1, 7, 4], 9) == ["3 6/19", "9/19", "3 6/19", "1 17/19"]
  expect awards(:equal_awards, [7, 1, 7, 4], 9) == ["2 2/3", "1", "2 2/3", "2 2/3"]
  expect awards(:equal_losses, [7, 1, 7, 4], 9) == ["4", "0", "4", "1"]
  expect awards(:talmud, [7, 1, 7, 4], 9) == ["3 1/4", "1/2", "3 1/4", "2"]
}

test "an empty estate pays nothing, and a full one pays every claim" (rule: Rule) {
  expect awards(rule, [5, 1_000_000, 1], 0) == ["0", "0", "0"]
  expect awards(rule, [5, 1_000_000, 1], 1_000_006) == ["5", "1,000,000", "1"]
}

test "the largest case is still exact" (rule: Rule) {
  amounts = List<Amount>.filled(8, 1_000_000)
  expect awards(rule, amounts, 7_999_999).all(award => award == "999,999 7/8")
}

// The textbook's way to equal awards, with no vessels: pay off each claim that's below an equal
// share of what's left, from the smallest up, and give the rest of the claimants that share.
fn textbook_equal_awards(caps: [Int], sum: Int) -> List<(Int, Int)> {
  var left = sum, sharing = caps.size
  for cap in caps.sorted() {
    if sharing == 1 or cap * sharing >= left { break }
    left -= cap
    sharing -= 1
  }

  caps.map(cap => if cap * sharing < left { (cap, 1) } else { (left, sharing) })
}

// The Talmud's rule is as Aumann and Maschler define it: equal awards on the half claims, and once
// those are met, equal losses on them.
fn textbook_award(rule: Rule, amounts: [Int], estate: Int, who: Size) -> Fraction {
  (amount, total) = (amounts[who], amounts.sum())
  match rule {
    :proportional => Fraction(amount * estate, total)
    :equal_awards => {
      (over, under) = textbook_equal_awards(amounts, estate)[who]
      Fraction(over, under)
    }
    :equal_losses => {
      (over, under) = textbook_equal_awards(amounts, total - estate)[who]
      Fraction(amount * under - over, under)
    }
    :talmud if 2 * estate <= total => {
      (over, under) = textbook_equal_awards(amounts, 2 * estate)[who]
      Fraction(over, 2 * under)
    }
    :talmud => {
      (over, under) = textbook_equal_awards(amounts, 2 * (total - estate))[who]
      Fraction(2 * amount * under - over, 2 * under)
    }
  }
}

test "the vessels agree with the textbook" (rule: Rule, amounts: Claims, seed: u32) {
  estate = Int(seed) % (amounts.sum() + 1)
  division = divide(rule, amounts, estate)
  for who in 0..amounts.size {
    expect division.award(who) == textbook_award(rule, amounts.map(it => Int(it)), estate, who)
  }
}

test "a loss and the two parts are measured against the claim and the estate" {
  division = divide(:talmud, [7, 1, 7, 4], 9)
  expect division.largest_claimant() == 0
  expect division.loss(0) == Fraction(15, 4) and division.loss(1) == Fraction(1, 2)
  expect division.part_paid(0) == Fraction(13, 28) and division.part_paid(1) == Fraction(1, 2)
  expect division.part_of_estate(0) == Fraction(13, 36)
}
