// Who objects to a division, and how it compares with those of the four rules.
import ./division { Division, divide }
import ./fraction { Fraction }
import ./garment { Pair, doubled_gain, pairs_among }
import ./vessels { Rule }

// The garment rule would take `gain` from `rival`, and give it to `objector`.
pub data Objection { objector: Size, rival: Size, gain: Fraction }

pub fn objection_in(division: Division, pair: Pair) -> Objection? {
  require pair.one < pair.other < division.parts.size

  doubled = doubled_gain(division, pair.one, pair.other)
  if doubled == 0 { return none }
  (objector, rival) = if doubled > 0 { (pair.one, pair.other) } else { (pair.other, pair.one) }
  Objection { objector, rival, gain: Fraction(doubled.abs(), 2 * division.denominator) }
}

// The pair with the largest gain, and the first of them on a tie.
pub fn loudest_pair(division: Division) -> Pair {
  pairs = pairs_among(division.parts.size)
  pairs.max_by(pair => doubled_gain(division, pair.one, pair.other).abs())
    else panic("two claimants make a pair")
}

// The sum of all that anyone is short of their Talmud award.
pub fn must_change_hands(division: Division) -> Fraction {
  talmud = divide(:talmud, division.amounts, division.estate)
  var short = 0
  for who, part in division.parts {
    short += max(talmud.parts[who] * division.denominator - part * talmud.denominator, 0)
  }

  Fraction(short, division.denominator * talmud.denominator)
}

pub fn rules_that_give(division: Division) -> List<Rule> {
  Rule.all.filter(rule => {
    ruled = divide(rule, division.amounts, division.estate)
    division.parts.size.all_below(who => ruled.award(who) == division.award(who))
  })
}
