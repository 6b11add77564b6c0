// The contested garment of Mishnah Bava Metzia 1:1, which is a rule for two claimants.
import ./division { Division }
import ./fraction { Fraction }

// Twice the first claimant's share of a garment, so that halving loses nothing. Each takes what the
// other concedes, and they halve the rest. This is the rule as the claims use it.
pub spec fn doubled_share(first: Int, second: Int, garment: Int) -> Int {
  to_first = max(garment - second, 0)
  to_second = max(garment - first, 0)
  2 * to_first + (garment - to_first - to_second)
}

// Twice what `who` would get, in the division's parts, if they and `rival` pooled their awards and
// split that as a garment.
pub spec fn doubled_share_in(division: Division, who: Size, rival: Size) -> Int {
  require who < division.parts.size and rival < division.parts.size

  doubled_share(
    division.amounts[who] * division.denominator,
    division.amounts[rival] * division.denominator,
    division.parts[who] + division.parts[rival],
  )
}

// Whether that would give `one` the same again.
pub spec fn keeps_garment_rule(division: Division, one: Size, other: Size) -> Bool {
  require one < division.parts.size and other < division.parts.size

  2 * division.parts[one] == doubled_share_in(division, one, other)
}

// A pair's pooled awards, cut into what's conceded to each and what's contested. These are counted
// in the division's parts.
data Cut { whole: Int, to_one: Int, to_other: Int, contested: Int }

fn cut_between(division: Division, one: Size, other: Size) -> Cut {
  whole = division.parts[one] + division.parts[other]
  to_one = max(whole - division.amounts[other] * division.denominator, 0)
  to_other = max(whole - division.amounts[one] * division.denominator, 0)
  Cut { whole, to_one, to_other, contested: whole - to_one - to_other }
}

// One claimant's side of a garment: what the other concedes to them, and what they end up with.
pub data Side { conceded: Fraction, share: Fraction }

// The working of the garment rule, to show to a student.
pub data Garment {
  whole: Fraction,
  contested: Fraction,
  half_of_contested: Fraction,
  first: Side,
  second: Side,
  matches_awards: Bool,
  are_paid_in_full: Bool,
}

// Pools two claimants' awards, and divides the sum between them as a garment.
pub fn pool(division: Division, one: Size, other: Size) -> Garment {
  require one < division.parts.size and other < division.parts.size
  claim result.matches_awards == keeps_garment_rule(division, one, other)
  claim never panics

  // These are counted in parts, of which `unit` make a zuz.
  spec unit = division.denominator
  spec pooled = division.parts[one] + division.parts[other]
  spec first = division.amounts[one] * unit
  spec second = division.amounts[other] * unit
  claim result.whole.is_ratio(pooled, unit)

  // Each is conceded whatever the other doesn't claim of the garment.
  claim result.first.conceded.is_ratio(pooled - min(second, pooled), unit)
  claim result.second.conceded.is_ratio(pooled - min(first, pooled), unit)

  // What's contested is where their claims on it overlap.
  spec overlap = min(first, pooled) + min(second, pooled) - pooled
  claim result.contested.is_ratio(overlap, unit)
  claim result.half_of_contested.is_ratio(overlap, 2 * unit)
  claim result.first.share.is_ratio(doubled_share_in(division, one, other), 2 * unit)
  claim result.second.share.is_ratio(doubled_share_in(division, other, one), 2 * unit)

  claim result.are_paid_in_full
    == (division.parts[one] == first and division.parts[other] == second)

  // That's the only way for a garment to be uncontested, so no other pair is told to halve nothing.
  claim result.are_paid_in_full == (overlap == 0 and pooled > 0)

  Cut { whole, to_one, to_other, contested } = cut_between(division, one, other)
  claimed = Int(division.amounts[one]) + division.amounts[other]
  Garment {
    whole: Fraction(whole, division.denominator),
    contested: Fraction(contested, division.denominator),
    half_of_contested: Fraction(contested, 2 * division.denominator),
    first: side(to_one, contested, division.denominator),
    second: side(to_other, contested, division.denominator),
    matches_awards: 2 * to_one + contested == 2 * division.parts[one],
    are_paid_in_full: whole == claimed * division.denominator,
  }
}

fn side(conceded: Int, contested: Int, unit: Int) -> Side {
  Side { conceded: Fraction(conceded, unit), share: Fraction(2 * conceded + contested, 2 * unit) }
}

// Twice what `one` would gain by the garment rule, in parts. It's negative if `other` would gain.
pub fn doubled_gain(division: Division, one: Size, other: Size) -> Int {
  require one < division.parts.size and other < division.parts.size
  claim 2 * division.parts[one] + result == doubled_share_in(division, one, other)
  claim never panics

  cut = cut_between(division, one, other)
  2 * cut.to_one + cut.contested - 2 * division.parts[one]
}

// The verdict never contradicts the figures beside it: a pair passes just when the shares that a
// student reads are the two awards.
pub proof fn the_verdict_fits_the_shares(division: Division, one: Size, other: Size) {
  require one < division.parts.size and other < division.parts.size

  spec worked = pool(division, one, other)
  claim worked.matches_awards == (worked.first.share == division.award(one))
  claim worked.matches_awards == (worked.second.share == division.award(other))

  is_the_award(worked.first.share, doubled_share_in(division, one, other), division, one)
  is_the_award(worked.second.share, doubled_share_in(division, other, one), division, other)
}

proof fn is_the_award(share: Fraction, doubled: Int, division: Division, who: Size) {
  require who < division.parts.size and share.is_ratio(doubled, 2 * division.denominator)
  claim (share == division.award(who)) == (doubled == 2 * division.parts[who])

  spec unit = division.denominator
  fraction.compare_as_ratios(
    share,
    doubled,
    2 * unit,
    division.award(who),
    division.parts[who],
    unit,
  )
}

// The garment rule gives out the whole garment, and gives neither more than they claim.
pub proof fn a_garment_is_shared_fairly(first: Int, second: Int, garment: Int) {
  require first >= 0 and second >= 0 and 0 <= garment <= first + second
  claim doubled_share(first, second, garment) + doubled_share(second, first, garment) == 2 * garment
  claim 0 <= doubled_share(first, second, garment) <= 2 * first
}

pub data Pair { one: Size, other: Size }

// Every pair of two different claimants, once.
pub fn pairs_among(claimants: Size) -> List<Pair> {
  claim every pair in result { pair.one < pair.other < claimants }
  claim every other in 0..claimants {
    every one in 0..other { result.has(Pair { one, other }) }
  }

  claim every later in 0..result.size {
    every earlier in 0..later { result[earlier] != result[later] }
  }

  claim 2 * result.size == claimants * (claimants - 1)

  var pairs = List<Pair>()
  for one in 0..claimants {
    invariant 2 * pairs.size == one * (2 * claimants - one - 1)
    invariant every first in 0..one { has_pairs_up_to(pairs, first, claimants) }

    for other in one + 1..claimants {
      invariant every pair in pairs { pair.one < one or (pair.one == one and pair.other < other) }

      pairs.push(Pair { one, other })
    }
  }

  pairs
}

spec fn has_pairs_up_to(pairs: [Pair], one: Size, end: Size) -> Bool {
  every other in one + 1..end { pairs.has(Pair { one, other }) }
}
