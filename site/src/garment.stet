// The contested garment of Mishnah Bava Metzia 1:1, which is a rule for two claimants.
import ./division { Division }

// Twice the first claimant's share of a garment, so that halving loses nothing. Each takes what the
// other concedes, and they halve the rest. This is the rule as the claims use it.
pub spec fn doubled_share(first: Int, second: Int, garment: Int) -> Int {
  to_first = max(garment - second, 0)
  to_second = max(garment - first, 0)
  2 * to_first + (garment - to_first - to_second)
}

// If two claimants pooled their awards and split that as a garment, `one` would get the same again.
pub spec fn keeps_garment_rule(division: Division, one: Size, other: Size) -> Bool {
  require one < division.parts.size and other < division.parts.size

  2 * division.parts[one] == doubled_share(
    division.amounts[one] * division.denominator,
    division.amounts[other] * division.denominator,
    division.parts[one] + division.parts[other],
  )
}
