// The common denominator of some shares, and the limit on it.
import ./amounts { max_denominator }
import ./fraction { Fraction }

// Whether every share is a whole number of parts, where `unit` parts make a zuz.
pub spec fn is_common(unit: Int, fields: [Fraction?]) -> Bool {
  every field in fields {
    if field is some(share) { unit % share.denominator == 0 }
  }
}

pub spec fn is_too_fine(fields: [Fraction?]) -> Bool {
  not any unit in 1..=max_denominator { is_common(unit, fields) }
}

pub fn common_denominator(fields: [Fraction?]) -> Int? {
  claim (result is none) == is_too_fine(fields)
  claim if result is some(unit) { 1 <= unit <= max_denominator and is_common(unit, fields) }
  claim never panics

  var unit = 1
  for at, field in fields {
    invariant 1 <= unit <= max_denominator and is_common(unit, fields[..at])

    // It's the least, so once it's past the limit, every other is.
    invariant every other in 1..=max_denominator {
      if is_common(other, fields) { other % unit == 0 }
    }

    share = field else continue
    if share.denominator > max_denominator { return none }
    proof least_common_multiple(unit, share.denominator)
    unit = unit / unit.gcd(share.denominator) * share.denominator
    if unit > max_denominator { return none }
  }

  unit
}

proof fn least_common_multiple(one: Int, other: Int) {
  require 1 <= one <= max_denominator and 1 <= other <= max_denominator

  spec least = one / one.gcd(other) * other
  claim least >= 1 and least % one == 0 and least % other == 0
  claim every multiple in 1..=max_denominator {
    if multiple % one == 0 and multiple % other == 0 { multiple % least == 0 }
  } by {
    divides_every_multiple(one, other, multiple)
  }
}

// `one / other` is also `by_other / by_one`, and a fraction has only one form in lowest terms.
proof fn divides_every_multiple(one: Int, other: Int, multiple: Int) {
  require 1 <= one <= max_denominator and 1 <= other <= max_denominator
  require 1 <= multiple <= max_denominator and multiple % one == 0 and multiple % other == 0
  claim multiple % (one / one.gcd(other) * other) == 0

  spec (by_one, by_other) = (multiple / one, multiple / other)
  spec reduced = Fraction(one, other)
  spec same = Fraction(by_other, by_one)
  fraction.compare_as_ratios(reduced, one, other, same, by_other, by_one)
  prove one / one.gcd(other) == by_other / by_other.gcd(by_one)
}
