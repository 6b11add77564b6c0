// The common denominator of some shares, and the limit on it.
import ./amounts { max_denominator }
import ./fraction { Fraction }

// Whether every share is a whole number of parts, where `unit` parts make a zuz.
pub spec fn is_common(unit: Int, fields: [Fraction?]) -> Bool {
  every field in fields {
    if field is some(share) { unit % share.denominator == 0 }
  }
}

pub spec fn is_too_fine(fields: [Fraction?]) -> Bool {
  not any unit in 1..=max_denominator { is_common(unit, fields) }
}

pub fn common_denominator(fields: [Fraction?]) -> Int? {
  claim (result is none) == is_too_fine(fields)
  claim if result is some(unit) { 1 <= unit <= max_denominator and is_common(unit, fields) }
  claim never panics

  var unit = 1
  for field in fields {
    share = field else continue
    if share.denominator > max_denominator { return none }
    unit = unit / unit.gcd(share.denominator) * share.denominator
    if unit > max_denominator { return none }
  }

  unit
}
