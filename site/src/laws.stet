// What each rule promises, for every set of claims and every estate. Nothing here runs.
import ./amounts { Amount, Estate, is_contested, largest_of, max_claimants }
import ./division { divide }
import ./favor { is_favored }
import ./garment { doubled_share, keeps_garment_rule }
import ./vessels { Level, Mark, Rule, find_level, held, held_at, volume }

// Everyone is paid the same part of their claim, so nobody is favored.
pub proof fn proportional_shares_are_even(amounts: [Amount], estate: Estate, who: Size) {
  require is_contested(amounts, estate) and who < amounts.size

  spec division = divide(:proportional, amounts, estate)
  claim division.parts[who] * amounts.sum() == amounts[who] * estate * division.denominator
  claim not is_favored(division, who)

  spec level = find_level(:proportional, amounts, estate)
  prove volume(:proportional, amounts, largest_of(amounts), 0) == 0
  prove level.mark == 0 and level.rise == 2 * estate and level.span == 2 * amounts.sum()
}

// Someone gets less than another only if they've been paid in full.
pub proof fn awards_are_equal(amounts: [Amount], estate: Estate, one: Size, other: Size) {
  require is_contested(amounts, estate) and one < amounts.size and other < amounts.size

  spec division = divide(:equal_awards, amounts, estate)
  claim if division.parts[one] < division.parts[other] {
    division.parts[one] == amounts[one] * division.denominator
  }
}

// Someone loses less than another only if they've lost everything.
pub proof fn losses_are_equal(amounts: [Amount], estate: Estate, one: Size, other: Size) {
  require is_contested(amounts, estate) and one < amounts.size and other < amounts.size

  spec division = divide(:equal_losses, amounts, estate)
  spec loss = amounts[one] * division.denominator - division.parts[one]
  spec other_loss = amounts[other] * division.denominator - division.parts[other]
  claim if loss < other_loss { division.parts[one] == 0 }

  spec level = find_level(:equal_losses, amounts, estate)
  hanging_vessel(amounts[other], largest_of(amounts), level)
}

// Under the Talmud's rule, every pair's awards match the garment rule applied to their sum.
pub proof fn every_pair_shares_a_garment(
  amounts: [Amount],
  estate: Estate,
  one: Size,
  other: Size,
) {
  require is_contested(amounts, estate) and one < amounts.size and other < amounts.size
  claim keeps_garment_rule(divide(:talmud, amounts, estate), one, other)

  spec level = find_level(:talmud, amounts, estate)
  halved_vessel(amounts[one], largest_of(amounts), level)
  halved_vessel(amounts[other], largest_of(amounts), level)

  // The prover finds this step by itself, but it's the reason that the law holds.
  halved_vessels_share_a_garment(
    amounts[one] * level.span,
    amounts[other] * level.span,
    depth(level),
    headroom(largest_of(amounts), level),
  )
}

// Enlarging the estate never reduces anyone's award.
pub proof fn more_never_hurts(
  rule: Rule,
  amounts: [Amount],
  smaller: Estate,
  larger: Estate,
  who: Size,
) {
  require is_contested(amounts, larger) and smaller <= larger and who < amounts.size

  spec before = divide(rule, amounts, smaller)
  spec after = divide(rule, amounts, larger)
  claim before.parts[who] * after.denominator <= after.parts[who] * before.denominator

  if smaller < larger {
    spec largest = largest_of(amounts)
    spec low = find_level(rule, amounts, smaller)
    spec high = find_level(rule, amounts, larger)
    if high.mark < low.mark {
      volume_never_falls(rule, amounts, largest, high.mark + 1, low.mark)
    }

    // More water stands higher, and no vessel holds less when it does.
    prove is_at_or_below(low, high)
    higher_water_holds_more(rule, amounts[who], largest, low, high)
  }
}

// A rival with a smaller claim never gets more, so equal claims get equal awards.
pub proof fn a_larger_claim_never_gets_less(
  rule: Rule,
  amounts: [Amount],
  estate: Estate,
  one: Size,
  other: Size,
) {
  require is_contested(amounts, estate) and one < amounts.size and other < amounts.size

  spec division = divide(rule, amounts, estate)
  claim if amounts[one] <= amounts[other] { division.parts[one] <= division.parts[other] }
}

// The sentence under each set of vessels takes its figure from the largest claim, and says it of
// everyone, as in "Everyone gets 75, or half their claim if that is less."
pub proof fn the_largest_claim_speaks_for_all(
  rule: Rule,
  amounts: [Amount],
  estate: Estate,
  who: Size,
) {
  require is_contested(amounts, estate) and who < amounts.size

  spec division = divide(rule, amounts, estate)
  spec gauge = division.largest_claimant()
  spec claimed = amounts[who] * division.denominator
  spec award = division.parts[who]
  spec largest_award = division.parts[gauge]
  spec largest_loss = amounts[gauge] * division.denominator - largest_award
  claim if rule is :proportional { award * amounts[gauge] == largest_award * amounts[who] }
  claim if rule is :equal_awards { award == min(largest_award, claimed) }
  claim if rule is :equal_losses { claimed - award == min(largest_loss, claimed) }
  claim if rule is :talmud and 2 * estate <= amounts.sum() {
    2 * award == min(2 * largest_award, claimed)
  }

  claim if rule is :talmud and 2 * estate >= amounts.sum() {
    2 * (claimed - award) == min(2 * largest_loss, claimed)
  }

  spec largest = largest_of(amounts)
  spec level = find_level(rule, amounts, estate)
  prove amounts[gauge] == largest
  if rule is :equal_losses {
    hanging_vessel(amounts[who], largest, level)
    hanging_vessel(largest, largest, level)
  } else if rule is :talmud {
    halved_vessel(amounts[who], largest, level)
    halved_vessel(largest, largest, level)
    half_the_claims_fill_the_lower_halves(amounts, estate)
  }
}

// The lemmas below are steps toward those laws.

// How far the water is from the floor, and from the ceiling, with `level.span` steps to a mark.
spec fn depth(level: Level) -> Int { level.mark * level.span + level.rise }
spec fn headroom(largest: Amount, level: Level) -> Int { 2 * largest * level.span - depth(level) }

// A vessel has the same shape between the marks as it has at them.
proof fn hanging_vessel(amount: Amount, largest: Amount, level: Level) {
  require level.mark < 2 * largest
  claim held_at(:equal_losses, amount, largest, level)
    == max(2 * amount * level.span - headroom(largest, level), 0)
}

proof fn halved_vessel(amount: Amount, largest: Amount, level: Level) {
  require amount <= largest and level.mark < 2 * largest

  spec half = amount * level.span
  claim held_at(:talmud, amount, largest, level)
    == min(half, depth(level)) + max(half - headroom(largest, level), 0)
  claim depth(level) >= 0 and headroom(largest, level) >= 0
  claim 2 * half <= depth(level) + headroom(largest, level)
}

proof fn half_the_claims_fill_the_lower_halves(amounts: [Amount], estate: Estate) {
  require is_contested(amounts, estate)

  spec largest = largest_of(amounts)
  spec level = find_level(:talmud, amounts, estate)
  claim if 2 * estate <= amounts.sum() { depth(level) <= largest * level.span }
  claim if 2 * estate >= amounts.sum() { depth(level) >= largest * level.span }

  prove volume(:talmud, amounts, largest, largest) == amounts.sum()
  if level.mark > largest {
    vessels.volume_rises(:talmud, amounts, largest)
    volume_never_falls(:talmud, amounts, largest, largest + 1, level.mark)
  } else if level.mark + 1 < largest {
    vessels.volume_rises(:talmud, amounts, largest - 1)
    volume_never_falls(:talmud, amounts, largest, level.mark + 1, largest - 1)
  }
}

// Any two halved vessels that share a water level split their water as a garment.
proof fn halved_vessels_share_a_garment(half: Int, other_half: Int, below: Int, above: Int) {
  require below >= 0 and above >= 0
  require 0 <= 2 * half <= below + above and 0 <= 2 * other_half <= below + above

  spec award = min(half, below) + max(half - above, 0)
  spec other_award = min(other_half, below) + max(other_half - above, 0)
  claim 2 * award == doubled_share(2 * half, 2 * other_half, award + other_award)
}

spec fn is_at_or_below(low: Level, high: Level) -> Bool {
  low.mark < high.mark
    or (low.mark == high.mark and low.span == high.span and low.rise <= high.rise)
}

proof fn volume_never_falls(rule: Rule, amounts: [Amount], largest: Amount, low: Mark, high: Mark) {
  require amounts.size <= max_claimants and low <= high
  claim volume(rule, amounts, largest, low) <= volume(rule, amounts, largest, high)
}

proof fn higher_water_holds_more(
  rule: Rule,
  amount: Amount,
  largest: Amount,
  low: Level,
  high: Level,
) {
  require is_at_or_below(low, high)
  claim held_at(rule, amount, largest, low) * high.span
    <= held_at(rule, amount, largest, high) * low.span

  if low.mark < high.mark {
    spec between = held(rule, amount, largest, high.mark)
    prove held_at(rule, amount, largest, low) <= between * low.span
  }
}
