// Whom each rule favors, and which rule each claimant would choose.
import ./amounts { Amount }
import ./dispute { Dispute }
import ./division { Division }
import ./fraction { Fraction }
import ./vessels { Rule }

// A rule favors whoever it pays more than their proportional share, which is the part of their
// claim that the estate could pay to everyone.
pub fn is_favored(division: Division, who: Size) -> Bool {
  require who < division.parts.size
  claim result
    == (division.parts[who] * division.amounts.sum()
      > division.amounts[who] * division.estate * division.denominator)

  // The page says that an empty estate or a full one favors nobody.
  claim if division.estate == 0 or division.estate == division.amounts.sum() { not result }

  share = i128(division.amounts[who]) * division.estate * division.denominator
  i128(division.parts[who]) * total_claimed(division) > share
}

// All those who are favored and nobody else, each once and in the order of their letters.
pub fn favored(division: Division) -> List<Size> {
  claim every who in result { who < division.parts.size }
  claim every who in 0..division.parts.size { result.has(who) == is_favored(division, who) }
  claim every i in 1..result.size { result[i - 1] < result[i] }
  claim never panics

  var found = List<Size>()
  for who in 0..division.parts.size {
    if is_favored(division, who) { found.push(who) }
  }

  found
}

// The part of all the claims that the estate can pay, from 0 to 1.
pub fn coverage(division: Division) -> Fraction {
  claim result.is_ratio(division.estate, division.amounts.sum())
  claim result.numerator <= result.denominator
  claim never panics

  Fraction(division.estate, total_claimed(division))
}

// A claimant is marked as favored just when their bar in the table passes its notch.
pub proof fn favor_shows_on_the_bar(division: Division, who: Size) {
  require who < division.parts.size
  claim is_favored(division, who) == division.part_paid(who).is_more_than(coverage(division))

  fraction.compare_as_ratios(
    division.part_paid(who),
    division.parts[who],
    division.amounts[who] * division.denominator,
    coverage(division),
    division.estate,
    division.amounts.sum(),
  )
}

// Favor comes at someone else's cost, so no division favors everyone.
pub proof fn someone_is_not_favored(division: Division) {
  claim any who in 0..division.parts.size { not is_favored(division, who) }

  // If it did, the awards would add up to more than the estate.
  if every who in 0..division.parts.size { is_favored(division, who) } {
    favoring_all_costs_more(
      division.parts,
      division.amounts,
      division.amounts.sum(),
      division.estate * division.denominator,
    )
  }
}

proof fn favoring_all_costs_more(parts: [Int], amounts: [Amount], total: Int, estate: Int) {
  require parts.size == amounts.size and not parts.is_empty()
  require every who in 0..parts.size { parts[who] * total > amounts[who] * estate }
  claim parts.sum() * total > amounts.sum() * estate

  if parts.size > 1 {
    favoring_all_costs_more(parts[1..], amounts[1..], total, estate)
  }
}

fn total_claimed(division: Division) -> Int { division.amounts.sum(amount => Int(amount)) }

// The rules that pay a claimant the most. There's more than one if they tie.
pub fn best_rules(dispute: Dispute, who: Size) -> List<Rule> {
  require who < dispute.claimants.size
  claim every rule: Rule {
    result.has(rule) == every other: Rule { not pays_more(dispute, who, other, rule) }
  }

  // There's always one, and none is listed twice, so the page can tell from their number that all
  // of them tie.
  claim not result.is_empty()
  claim every i in 1..result.size { Int(result[i - 1]) < Int(result[i]) }
  claim never panics

  awards = Rule.all.map(rule => dispute.divided_by(rule).award(who))
  prove every rule: Rule { awards[Int(rule)] == dispute.divided_by(rule).award(who) }
  proof fraction.one_is_the_greatest(awards)
  Rule.all.filter(rule => not awards.any(other => other.is_more_than(awards[Int(rule)])))
}

spec fn pays_more(dispute: Dispute, who: Size, rule: Rule, other: Rule) -> Bool {
  require who < dispute.claimants.size

  dispute.divided_by(rule).award(who).is_more_than(dispute.divided_by(other).award(who))
}
