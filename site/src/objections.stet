// Who objects to a division, and how it compares with those of the four rules.
import ./amounts { max_amount, max_claimants, max_denominator }
import ./division { Division, divide }
import ./fraction { Fraction }
import ./garment { Pair, doubled_gain, doubled_share_in, keeps_garment_rule, pairs_among }
import ./vessels { Rule }

// The garment rule would take `gain` from `rival`, and give it to `objector`.
pub data Objection { objector: Size, rival: Size, gain: Fraction }

// Twice what the garment rule would add to `who`'s award, in parts.
spec fn rise(division: Division, who: Size, rival: Size) -> Int {
  require who < division.parts.size and rival < division.parts.size

  doubled_share_in(division, who, rival) - 2 * division.parts[who]
}

spec fn largest_rise(division: Division, pair: Pair) -> Int {
  require pair.one < pair.other < division.parts.size

  max(rise(division, pair.one, pair.other), rise(division, pair.other, pair.one))
}

pub fn objection_in(division: Division, pair: Pair) -> Objection? {
  require pair.one < pair.other < division.parts.size
  claim (result is none) == keeps_garment_rule(division, pair.one, pair.other)
  claim if result is some(it) {
    min(it.objector, it.rival) == pair.one
      and max(it.objector, it.rival) == pair.other
      and it.gain.numerator > 0
      and it.gain.is_ratio(rise(division, it.objector, it.rival), 2 * division.denominator)
  }

  claim never panics

  doubled = doubled_gain(division, pair.one, pair.other)
  if doubled == 0 { return none }
  (objector, rival) = if doubled > 0 { (pair.one, pair.other) } else { (pair.other, pair.one) }
  Objection { objector, rival, gain: Fraction(doubled.abs(), 2 * division.denominator) }
}

// The pair with the largest gain, and the first of them on a tie.
pub fn loudest_pair(division: Division) -> Pair {
  claim result.one < result.other < division.parts.size
  claim every pair in pairs_among(division.parts.size) {
    largest_rise(division, pair) <= largest_rise(division, result)
  }

  pairs = pairs_among(division.parts.size)
  pairs.max_by(pair => doubled_gain(division, pair.one, pair.other).abs())
    else panic("two claimants make a pair")
}

// How far each is short of their award in `aim`, over the product of the two denominators.
pub spec fn shortfalls(division: Division, aim: Division) -> [Int] {
  require aim.parts.size == division.parts.size

  range_list(0, division.parts.size).map(
    who => max(aim.parts[who] * division.denominator - division.parts[who] * aim.denominator, 0)
  )
}

// The sum of all that anyone is short of their Talmud award.
pub fn must_change_hands(division: Division) -> Fraction {
  spec aim = divide(:talmud, division.amounts, division.estate)
  claim result.is_ratio(shortfalls(division, aim).sum(), division.denominator * aim.denominator)
  claim never panics

  talmud = divide(:talmud, division.amounts, division.estate)
  var short = 0
  for who, part in division.parts {
    invariant short == shortfalls(division, talmud)[..who].sum()
    invariant 0 <= short <= who * max_amount * max_denominator * 4 * max_claimants

    short += max(talmud.parts[who] * division.denominator - part * talmud.denominator, 0)
  }

  Fraction(short, division.denominator * talmud.denominator)
}

pub spec fn has_awards_of(division: Division, rule: Rule) -> Bool {
  ruled = divide(rule, division.amounts, division.estate)
  every who in 0..division.parts.size { ruled.award(who) == division.award(who) }
}

pub fn rules_that_give(division: Division) -> List<Rule> {
  claim every rule: Rule { result.has(rule) == has_awards_of(division, rule) }
  claim never panics

  Rule.all.filter(rule => gives(rule, division))
}

fn gives(rule: Rule, division: Division) -> Bool {
  claim result == has_awards_of(division, rule)
  claim never panics

  ruled = divide(rule, division.amounts, division.estate)
  division.parts.size.all_below(who => ruled.award(who) == division.award(who))
}
