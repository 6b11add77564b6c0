// Divides an estate by a rule.
import ./amounts { Amount, Estate, is_contested, largest_of, max_claimants, max_denominator }
import ./fraction { Fraction }
import ./vessels { Rule, find_level, held_at }

// The awards, over one denominator: claimant i gets `parts[i] / denominator` zuz.
pub type Division {
  pub readonly amounts: List<Amount>,
  pub readonly estate: Estate,
  pub readonly parts: List<Int>,
  pub readonly denominator: Int,
}
  claim is_contested(@amounts, @estate) and @parts.size == @amounts.size
  // It's small enough that nothing which is worked out from the awards overflows.
  claim 0 < @denominator <= max_denominator
  // The awards add up to the estate.
  claim @parts.sum() == @estate * @denominator
  // Nobody gets more than their claim, or has to pay.
  claim every i in 0..@parts.size { 0 <= @parts[i] <= @amounts[i] * @denominator }

// A division that no rule made.
pub fn Division.new(amounts: [Amount], estate: Estate, parts: [Int], denominator: Int) -> Division {
  proved require is_contested(amounts, estate) and parts.size == amounts.size
  proved require 0 < denominator <= max_denominator and parts.sum() == estate * denominator
  proved require every i in 0..parts.size { 0 <= parts[i] <= amounts[i] * denominator }

  Division { amounts, estate, parts, denominator }
}

pub fn divide(rule: Rule, amounts: [Amount], estate: Estate) -> Division {
  require is_contested(amounts, estate)
  claim result.amounts == amounts and result.estate == estate

  // This is coarse enough to be multiplied by any other division's.
  claim if rule is :talmud { result.denominator <= 4 * max_claimants }
  claim never panics

  largest = largest_of(amounts)
  level = find_level(rule, amounts, estate)
  parts = amounts.map(amount => held_at(rule, amount, largest, level))
  proof vessels.total_held_at(rule, amounts, largest, level)
  Division { amounts, estate, parts, denominator: 2 * level.span }
}

pub fn Division.award(self, who: Size) -> Fraction {
  require who < @parts.size
  claim result.is_ratio(@parts[who], @denominator)
  claim never panics

  Fraction(@parts[who], @denominator)
}

// What the award leaves unpaid of the claim.
pub fn Division.loss(self, who: Size) -> Fraction {
  require who < @parts.size

  spec award = @award(who)
  claim result.is_ratio(@amounts[who] * award.denominator - award.numerator, award.denominator)
  claim never panics

  Fraction(@amounts[who] * @denominator - @parts[who], @denominator)
}

// The award as a part of the claim, from 0 to 1.
pub fn Division.part_paid(self, who: Size) -> Fraction {
  require who < @parts.size
  claim @award(who).is_ratio(result.numerator * @amounts[who], result.denominator)
  claim result.numerator <= result.denominator
  claim never panics

  Fraction(@parts[who], @amounts[who] * @denominator)
}

// The award as a part of the estate, from 0 to 1.
pub fn Division.part_of_estate(self, who: Size) -> Fraction {
  require who < @parts.size and @estate > 0
  claim @award(who).is_ratio(result.numerator * @estate, result.denominator)
  claim result.numerator <= result.denominator
  claim never panics

  Fraction(@parts[who], @estate * @denominator)
}

// The first of those who have the largest claim.
pub fn Division.largest_claimant(self) -> Size {
  claim result < @amounts.size and every amount in @amounts { amount <= @amounts[result] }
  claim every who in 0..result { @amounts[who] < @amounts[result] }
  claim never panics

  @amounts.find(largest_of(@amounts)) else panic("the largest claim is one of the claims")
}
