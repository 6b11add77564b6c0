// How a student's shares compare with the estate. Only if they add up to it are they a division.
import ./amounts { max_amount, max_claimants, max_denominator }
import ./denominators { common_denominator }
import ./division { Division }
import ./fraction { Fraction }
import ./work { Work, has_value, is_within }

pub type Balance = short(Fraction) | over(Fraction) | exact(Division)

pub fn balance_of(work: Work) -> Balance {
  claim if result is :exact(division) { work.is_divided_as(division) }
  claim common_denominator(work.shares) is some(unit) and match result {
    :short(gap) => gap.numerator > 0 and gap.is_ratio(parts_left(work, unit), unit)
    :over(gap) => gap.numerator > 0 and gap.is_ratio(-parts_left(work, unit), unit)
    :exact(_) => parts_left(work, unit) == 0
  }

  claim never panics

  (amounts, estate) = (work.dispute.amounts(), work.dispute.estate)
  unit = common_denominator(work.shares) else panic("shares are never too fine")
  parts = work.shares.map(field => parts_in(field, unit))
  prove every who in 0..parts.size { 0 <= parts[who] <= amounts[who] * unit }
  prove every part in parts { 0 <= part <= max_amount * max_denominator }
  prove parts.size <= max_claimants
  prove estate * unit - parts.sum() == parts_left(work, unit)
  left = estate * unit - parts.sum()
  if left > 0 { return :short(Fraction(left, unit)) }
  if left < 0 { return :over(Fraction(-left, unit)) }
  :exact(Division(amounts, estate, parts, unit))
}

// A share in parts, of which `unit` make a zuz. An empty field counts as 0.
fn parts_in(field: Fraction?, unit: Int) -> Int {
  proved require 0 < unit <= max_denominator and is_within(field, max_amount)
  proved require if field is some(it) { unit % it.denominator == 0 }
  claim has_value(field, result, unit) and result == parts_of(field, unit)
  claim 0 <= result <= max_amount * max_denominator
  claim never panics

  share = field else return 0
  share.numerator * (unit / share.denominator)
}

// The claims count in parts by these two, which share nothing with the code above.
pub spec fn parts_of(field: Fraction?, unit: Int) -> Int {
  if field is some(share) { share.numerator * unit / share.denominator } else { 0 }
}

pub spec fn parts_left(work: Work, unit: Int) -> Int {
  work.dispute.estate * unit - work.shares.map(field => parts_of(field, unit)).sum()
}

pub proof fn parts_have_the_value(field: Fraction?, unit: Int) {
  require unit > 0 and (if field is some(it) { unit % it.denominator == 0 })
  claim has_value(field, parts_of(field, unit), unit)
}
