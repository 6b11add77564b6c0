// Whom each rule favors, and which rule each claimant would choose.
import ./dispute { Dispute }
import ./division { Division }
import ./fraction { Fraction }
import ./vessels { Rule }

// A rule favors whoever it pays more than their proportional share, which is the part of their
// claim that the estate could pay to everyone.
pub fn is_favored(division: Division, who: Size) -> Bool {
  require who < division.parts.size
  claim result
    == (division.parts[who] * division.amounts.sum()
      > division.amounts[who] * division.estate * division.denominator)

  // The page says that an empty estate or a full one favors nobody.
  claim if division.estate == 0 or division.estate == division.amounts.sum() { not result }

  share = i128(division.amounts[who]) * division.estate * division.denominator
  i128(division.parts[who]) * total_claimed(division) > share
}

pub fn favored(division: Division) -> List<Size> {
  var found = List<Size>()
  for who in 0..division.parts.size {
    if is_favored(division, who) { found.push(who) }
  }

  found
}

// The part of all the claims that the estate can pay, from 0 to 1.
pub fn coverage(division: Division) -> Fraction {
  Fraction(division.estate, total_claimed(division))
}

fn total_claimed(division: Division) -> Int { division.amounts.sum(amount => Int(amount)) }

// The rules that pay a claimant the most. There's more than one if they tie.
pub fn best_rules(dispute: Dispute, who: Size) -> List<Rule> {
  awards = Rule.all.map(rule => dispute.divided_by(rule).award(who))
  Rule.all.filter(rule => not awards.any(other => other.is_more_than(awards[Int(rule)])))
}
