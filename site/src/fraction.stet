// Exact fractions. An award is never rounded, except to draw it.

// A fraction that isn't negative. It's kept in lowest terms, so `==` compares two by value.
pub type Fraction { pub readonly numerator: Int, pub readonly denominator: Int }
  claim @numerator >= 0 and @denominator > 0

pub fn Fraction.new(numerator: Int, denominator: Int) -> Fraction {
  require numerator >= 0 and denominator > 0
  claim result.numerator * denominator == numerator * result.denominator

  common = numerator.gcd(denominator)
  Fraction { numerator: numerator / common, denominator: denominator / common }
}

pub fn Fraction.is_more_than(self, other: Fraction) -> Bool {
  claim result == (@numerator * other.denominator > other.numerator * @denominator)

  i128(@numerator) * other.denominator > i128(other.numerator) * @denominator
}

pub fn Fraction.to_float(self) -> F64 { F64(@numerator) / F64(@denominator) }

// A fraction as people write it: so many wholes, and what's left over.
pub data Mixed { wholes: Int, over: Int, under: Int }

pub fn Fraction.mixed(self) -> Mixed {
  claim result.wholes * result.under + result.over == @numerator
  claim result.under == @denominator and 0 <= result.over < result.under

  Mixed { wholes: @numerator / @denominator, over: @numerator % @denominator, under: @denominator }
}

pub fn Fraction.text(self) -> Text {
  Mixed { wholes, over, under } = @mixed()
  if over == 0 { return wholes.with_commas() }
  rest = "{over.with_commas()}/{under.with_commas()}"
  if wholes == 0 { rest } else { "{wholes.with_commas()} {rest}" }
}
