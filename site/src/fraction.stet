// Exact fractions. An award is never rounded, except to draw it, to give a decimal beside it, or to
// show it in whole coins.

// A fraction that isn't negative. It's kept in lowest terms, so `==` compares two by value.
pub type Fraction { pub readonly numerator: Int, pub readonly denominator: Int }
  claim @numerator >= 0 and @denominator > 0
  claim @numerator.gcd(@denominator) == 1

// Whether it has the value `over / under`, which needn't be in lowest terms.
pub spec fn Fraction.is_ratio(self, over: Int, under: Int) -> Bool {
  under > 0 and @numerator * under == over * @denominator
}

pub fn Fraction.new(numerator: Int, denominator: Int) -> Fraction {
  require numerator >= 0 and denominator > 0
  claim result.is_ratio(numerator, denominator) and denominator % result.denominator == 0
  claim never panics

  common = numerator.gcd(denominator)
  proof reducing_leaves_no_factor(numerator, denominator)
  Fraction { numerator: numerator / common, denominator: denominator / common }
}

// Two fractions are `==` just when they have the same value.
pub proof fn equal_by_value(one: Fraction, other: Fraction) {
  claim (one == other) == (one.numerator * other.denominator == other.numerator * one.denominator)

  if one.numerator * other.denominator == other.numerator * one.denominator {
    lowest_terms_are_unique(one.numerator, one.denominator, other.numerator, other.denominator)
  }
}

pub fn Fraction.is_more_than(self, other: Fraction) -> Bool {
  claim result == (@numerator * other.denominator > other.numerator * @denominator)

  i128(@numerator) * other.denominator > i128(other.numerator) * @denominator
}

// Putting two ratios in lowest terms doesn't change how they compare.
pub proof fn compare_as_ratios(
  one: Fraction,
  over: Int,
  under: Int,
  other: Fraction,
  other_over: Int,
  other_under: Int,
) {
  require one.is_ratio(over, under) and other.is_ratio(other_over, other_under)
  claim one.is_more_than(other) == (over * other_under > other_over * under)
  claim (one == other) == (over * other_under == other_over * under)

  equal_by_value(one, other)
}

pub proof fn one_is_the_greatest(fractions: [Fraction]) {
  require not fractions.is_empty()
  claim any greatest in fractions {
    every other in fractions { not other.is_more_than(greatest) }
  }

  // It's the greatest of the rest, unless the first is more than that.
  if fractions.size > 1 {
    spec rest = fractions[1..]
    one_is_the_greatest(rest)
    if rest.first_where(it => rest.all(other => not other.is_more_than(it))) is some(greatest) {
      if fractions[0].is_more_than(greatest) {
        prove every other in rest { not other.is_more_than(fractions[0]) }
      }
    }
  }
}

pub fn Fraction.to_float(self) -> F64 { F64(@numerator) / F64(@denominator) }

// A fraction as people write it: so many wholes, and what's left over.
pub data Mixed { wholes: Int, over: Int, under: Int }

pub fn Fraction.mixed(self) -> Mixed {
  claim result.wholes * result.under + result.over == @numerator
  claim result.under == @denominator and 0 <= result.over < result.under

  Mixed { wholes: @numerator / @denominator, over: @numerator % @denominator, under: @denominator }
}

pub fn Fraction.text(self) -> Text {
  Mixed { wholes, over, under } = @mixed()
  if over == 0 { return wholes.with_commas() }
  rest = "{over.with_commas()}/{under.with_commas()}"
  if wholes == 0 { rest } else { "{wholes.with_commas()} {rest}" }
}

// The nearest number of hundredths, where a half goes up.
fn Fraction.hundredths(self) -> i128 {
  claim (2 * result - 1) * @denominator <= 200 * @numerator < (2 * result + 1) * @denominator

  (200 * i128(@numerator) + @denominator) / (2 * i128(@denominator))
}

pub fn Fraction.decimal(self) -> Text {
  hundredths = @hundredths()
  "{Int(hundredths / 100).with_commas()}.{Int(hundredths % 100).zero_pad(2)}"
}

// The lemmas below are steps toward the claims about lowest terms.

// Had the two quotients a factor in common, `common` wouldn't have been the greatest divisor.
proof fn reducing_leaves_no_factor(over: Int, under: Int) {
  require 0 <= over <= Int.max_value() and 0 < under <= Int.max_value()

  spec common = over.gcd(under)
  claim (over / common).gcd(under / common) == 1

  spec factor = (over / common).gcd(under / common)
  spec greater = common * factor
  prove common % greater == 0
}

// Euclid's algorithm takes the same steps on two fractions of one value, and ends at 0/1 for both.
proof fn lowest_terms_are_unique(over: Int, under: Int, other_over: Int, other_under: Int) {
  require is_in_lowest_terms(over, under) and is_in_lowest_terms(other_over, other_under)
  require over * other_under == other_over * under
  claim over == other_over and under == other_under
  decreases over + 2 * under

  if over >= under {
    lowest_terms_are_unique(over - under, under, other_over - other_under, other_under)
  } else if over > 0 {
    lowest_terms_are_unique(under, over, other_under, other_over)
  }
}

spec fn is_in_lowest_terms(over: Int, under: Int) -> Bool {
  0 <= over <= Int.max_value() and 0 < under <= Int.max_value() and over.gcd(under) == 1
}
