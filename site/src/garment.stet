// The contested garment of Mishnah Bava Metzia 1:1, which is a rule for two claimants.
import ./division { Division }
import ./fraction { Fraction }

// Twice the first claimant's share of a garment, so that halving loses nothing. Each takes what the
// other concedes, and they halve the rest. This is the rule as the claims use it.
pub spec fn doubled_share(first: Int, second: Int, garment: Int) -> Int {
  to_first = max(garment - second, 0)
  to_second = max(garment - first, 0)
  2 * to_first + (garment - to_first - to_second)
}

// If two claimants pooled their awards and split that as a garment, `one` would get the same again.
pub spec fn keeps_garment_rule(division: Division, one: Size, other: Size) -> Bool {
  require one < division.parts.size and other < division.parts.size

  2 * division.parts[one] == doubled_share(
    division.amounts[one] * division.denominator,
    division.amounts[other] * division.denominator,
    division.parts[one] + division.parts[other],
  )
}

// One claimant's side of a garment: what the other concedes to them, and what they end up with.
pub data Side { conceded: Fraction, share: Fraction }

// The working of the garment rule, to show to a student.
pub data Garment {
  whole: Fraction,
  contested: Fraction,
  half_of_contested: Fraction,
  first: Side,
  second: Side,
  matches_awards: Bool,
  are_paid_in_full: Bool,
}

// Pools two claimants' awards, and divides the sum between them as a garment.
pub fn pool(division: Division, one: Size, other: Size) -> Garment {
  require one < division.parts.size and other < division.parts.size
  claim result.matches_awards == keeps_garment_rule(division, one, other)
  claim never panics

  // These are counted in parts, of which `per_zuz` make a zuz.
  spec per_zuz = division.denominator
  spec pooled = division.parts[one] + division.parts[other]
  spec first = division.amounts[one] * per_zuz
  spec second = division.amounts[other] * per_zuz
  claim result.whole.is_ratio(pooled, per_zuz)

  // Each is conceded whatever the other doesn't claim of the garment.
  claim result.first.conceded.is_ratio(pooled - min(second, pooled), per_zuz)
  claim result.second.conceded.is_ratio(pooled - min(first, pooled), per_zuz)

  // What's contested is where their claims on it overlap.
  spec overlap = min(first, pooled) + min(second, pooled) - pooled
  claim result.contested.is_ratio(overlap, per_zuz)
  claim result.half_of_contested.is_ratio(overlap, 2 * per_zuz)
  claim result.first.share.is_ratio(doubled_share(first, second, pooled), 2 * per_zuz)
  claim result.second.share.is_ratio(doubled_share(second, first, pooled), 2 * per_zuz)

  claim result.are_paid_in_full
    == (division.parts[one] == first and division.parts[other] == second)

  // That's the only way for a garment to be uncontested, so no other pair is told to halve nothing.
  claim result.are_paid_in_full == (overlap == 0 and pooled > 0)

  unit = division.denominator
  whole = division.parts[one] + division.parts[other]
  to_one = conceded_by(division, other, whole)
  to_other = conceded_by(division, one, whole)
  contested = whole - to_one - to_other
  Garment {
    whole: Fraction(whole, unit),
    contested: Fraction(contested, unit),
    half_of_contested: Fraction(contested, 2 * unit),
    first: side(to_one, contested, unit),
    second: side(to_other, contested, unit),
    matches_awards: 2 * to_one + contested == 2 * division.parts[one],
    are_paid_in_full: whole == division.amounts[one] * unit + division.amounts[other] * unit,
  }
}

fn conceded_by(division: Division, who: Size, garment: Int) -> Int {
  max(garment - division.amounts[who] * division.denominator, 0)
}

// Twice what `one` would gain by the garment rule, in parts. It's negative if `other` would gain.
pub fn doubled_gain(division: Division, one: Size, other: Size) -> Int {
  require one < division.parts.size and other < division.parts.size
  claim 2 * division.parts[one] + result == doubled_share(
    division.amounts[one] * division.denominator,
    division.amounts[other] * division.denominator,
    division.parts[one] + division.parts[other],
  )

  claim never panics

  whole = division.parts[one] + division.parts[other]
  to_one = conceded_by(division, other, whole)
  contested = whole - to_one - conceded_by(division, one, whole)
  2 * to_one + contested - 2 * division.parts[one]
}

// The verdict never contradicts the figures beside it: a pair passes just when the shares that a
// student reads are the two awards.
pub proof fn the_verdict_fits_the_shares(division: Division, one: Size, other: Size) {
  require one < division.parts.size and other < division.parts.size

  spec worked = pool(division, one, other)
  claim worked.matches_awards == (worked.first.share == division.award(one))
  claim worked.matches_awards == (worked.second.share == division.award(other))

  spec unit = division.denominator
  spec pooled = division.parts[one] + division.parts[other]
  spec doubled = doubled_share(division.amounts[one] * unit, division.amounts[other] * unit, pooled)
  is_the_award(worked.first.share, doubled, division, one)
  is_the_award(worked.second.share, 2 * pooled - doubled, division, other)
}

proof fn is_the_award(share: Fraction, doubled: Int, division: Division, who: Size) {
  require who < division.parts.size and share.is_ratio(doubled, 2 * division.denominator)
  claim (share == division.award(who)) == (doubled == 2 * division.parts[who])

  spec unit = division.denominator
  fraction.compare_as_ratios(
    share,
    doubled,
    2 * unit,
    division.award(who),
    division.parts[who],
    unit,
  )
}

// The garment rule gives out the whole garment, and gives neither more than they claim.
pub proof fn a_garment_is_shared_fairly(first: Int, second: Int, garment: Int) {
  require first >= 0 and second >= 0 and 0 <= garment <= first + second
  claim doubled_share(first, second, garment) + doubled_share(second, first, garment) == 2 * garment
  claim 0 <= doubled_share(first, second, garment) <= 2 * first
}

fn side(conceded: Int, contested: Int, unit: Int) -> Side {
  Side { conceded: Fraction(conceded, unit), share: Fraction(2 * conceded + contested, 2 * unit) }
}

pub data Pair { one: Size, other: Size }

// Every pair of two different claimants, once.
pub fn pairs_among(claimants: Size) -> List<Pair> {
  claim every pair in result { pair.one < pair.other < claimants }
  claim every other in 0..claimants {
    every one in 0..other { result.has(Pair { one, other }) }
  }

  claim every later in 0..result.size {
    every earlier in 0..later { result[earlier] != result[later] }
  }

  claim 2 * result.size == claimants * (claimants - 1)

  var pairs = List<Pair>()
  for one in 0..claimants {
    invariant 2 * pairs.size == one * (2 * claimants - one - 1)
    invariant every first in 0..one { has_pairs_up_to(pairs, first, claimants) }

    for other in one + 1..claimants {
      invariant every pair in pairs { pair.one < one or (pair.one == one and pair.other < other) }

      pairs.push(Pair { one, other })
    }
  }

  pairs
}

spec fn has_pairs_up_to(pairs: [Pair], one: Size, end: Size) -> Bool {
  every other in one + 1..end { pairs.has(Pair { one, other }) }
}
