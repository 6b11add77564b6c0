// The contested garment of Mishnah Bava Metzia 1:1, which is a rule for two claimants.
import ./division { Division }
import ./fraction { Fraction }

// Twice the first claimant's share of a garment, so that halving loses nothing. Each takes what the
// other concedes, and they halve the rest. This is the rule as the claims use it.
pub spec fn doubled_share(first: Int, second: Int, garment: Int) -> Int {
  to_first = max(garment - second, 0)
  to_second = max(garment - first, 0)
  2 * to_first + (garment - to_first - to_second)
}

// If two claimants pooled their awards and split that as a garment, `one` would get the same again.
pub spec fn keeps_garment_rule(division: Division, one: Size, other: Size) -> Bool {
  require one < division.parts.size and other < division.parts.size

  2 * division.parts[one] == doubled_share(
    division.amounts[one] * division.denominator,
    division.amounts[other] * division.denominator,
    division.parts[one] + division.parts[other],
  )
}

// One claimant's side of a garment: what the other concedes to them, and what they end up with.
pub data Side { conceded: Fraction, share: Fraction }

// The working of the garment rule, to show to a student.
pub data Garment {
  whole: Fraction,
  contested: Fraction,
  half_of_contested: Fraction,
  first: Side,
  second: Side,
  matches_awards: Bool,
}

// Pools two claimants' awards, and divides the sum between them as a garment.
pub fn pool(division: Division, one: Size, other: Size) -> Garment {
  require one < division.parts.size and other < division.parts.size
  claim result.matches_awards == keeps_garment_rule(division, one, other)

  unit = division.denominator
  whole = division.parts[one] + division.parts[other]
  to_one = max(whole - division.amounts[other] * unit, 0)
  to_other = max(whole - division.amounts[one] * unit, 0)
  contested = whole - to_one - to_other
  Garment {
    whole: Fraction(whole, unit),
    contested: Fraction(contested, unit),
    half_of_contested: Fraction(contested, 2 * unit),
    first: side(to_one, contested, unit),
    second: side(to_other, contested, unit),
    matches_awards: 2 * to_one + contested == 2 * division.parts[one],
  }
}

fn side(conceded: Int, contested: Int, unit: Int) -> Side {
  Side { conceded: Fraction(conceded, unit), share: Fraction(2 * conceded + contested, 2 * unit) }
}

pub data Pair { one: Size, other: Size }

pub fn pairs_among(claimants: Size) -> List<Pair> {
  var pairs = List<Pair>()
  for one in 0..claimants {
    for other in one + 1..claimants { pairs.push(Pair { one, other }) }
  }

  pairs
}
