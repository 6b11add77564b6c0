// What objecting and settling promise, for every division that a student can make. Nothing here
// runs.
import ./balance { balance_of, parts_left, parts_of }
import ./denominators { common_denominator }
import ./division { Division, divide }
import ./fraction { Fraction }
import ./garment { Pair, doubled_share, doubled_share_in, keeps_garment_rule }
import ./laws
import ./objections { has_awards_of, must_change_hands, objection_in, shortfalls }
import ./work { Work, has_value }

// Nobody objects just when the shares are the Talmud's awards, and just then nothing must change
// hands.
pub proof fn only_the_talmud_survives(division: Division) {
  spec is_the_talmuds = has_awards_of(division, :talmud)
  claim is_the_talmuds == every other in 0..division.parts.size {
    every one in 0..other { objection_in(division, Pair { one, other }) is none }
  }

  claim is_the_talmuds == (must_change_hands(division).numerator == 0)

  spec talmud = divide(:talmud, division.amounts, division.estate)
  spec size = division.parts.size
  prove every who in 0..size {
    (talmud.award(who) == division.award(who)) == (lead(division, talmud, who) == 0)
  } by {
    fraction.compare_as_ratios(
      talmud.award(who),
      talmud.parts[who],
      talmud.denominator,
      division.award(who),
      division.parts[who],
      division.denominator,
    )
  }

  prove every one in 0..size {
    every other in 0..size { keeps_garment_rule(talmud, one, other) }
  } by {
    laws.every_pair_shares_a_garment(division.amounts, division.estate, one, other)
  }

  if is_the_talmuds {
    prove every other in 0..size {
      every one in 0..other { keeps_garment_rule(division, one, other) }
    } by {
      equal_awards_pass_alike(talmud, division, one, other)
    }

    prove every short in shortfalls(division, talmud) { short == 0 }
  } else {
    // Someone has more than the Talmud gives and someone has less, and those two can't both pass.
    someone_leads(division, talmud)
    someone_leads(talmud, division)
    if range_list(0, size).first_where(who => lead(division, talmud, who) > 0) is some(ahead) {
      if range_list(0, size).first_where(who => lead(talmud, division, who) > 0) is some(behind) {
        spec pair = Pair { one: min(ahead, behind), other: max(ahead, behind) }
        if keeps_garment_rule(division, pair.one, pair.other) {
          a_pair_moves_together(division, talmud, pair.one, pair.other)
        }

        prove objection_in(division, pair) is not none
        prove shortfalls(division, talmud)[behind] > 0
        prove shortfalls(division, talmud).sum() > 0
      }
    }
  }
}

// After a settlement the shares still add up to the estate, the pair have no objection left, and no
// more must change hands than before. That they're exact and within the claims is true of any
// Work.
pub proof fn settling_never_sets_back(before: Work, division: Division, pair: Pair, after: Work) {
  require before.is_divided_as(division) and pair.one < pair.other < before.shares.size
  require after.dispute == before.dispute and after.shares == before.settled(division, pair)
  claim balance_of(after) is :exact(settled)
    and objection_in(settled, pair) is none
    and not must_change_hands(settled).is_more_than(must_change_hands(division))

  if common_denominator(after.shares) is some(unit) {
    spec parts = after.shares.map(field => parts_of(field, unit))
    prove every who in 0..parts.size { has_value(after.shares[who], parts[who], unit) } by {
      balance.parts_have_the_value(after.shares[who], unit)
    }

    parts_after_settling(before, division, pair, parts, unit)
    the_total_is_kept(division, pair, parts, unit)
    prove parts_left(after, unit) == 0
  }

  if balance_of(after) is :exact(settled) {
    a_settled_pair_passes(division, pair, settled)
    spec talmud = divide(:talmud, division.amounts, division.estate)
    laws.every_pair_shares_a_garment(division.amounts, division.estate, pair.one, pair.other)
    no_shorter_than_before(division, pair, settled, talmud)
    fraction.compare_as_ratios(
      must_change_hands(settled),
      shortfalls(settled, talmud).sum(),
      settled.denominator * talmud.denominator,
      must_change_hands(division),
      shortfalls(division, talmud).sum(),
      division.denominator * talmud.denominator,
    )
  }
}

// The lemmas below are steps toward those laws.

// How much more `who` gets in one division than in another, over both denominators.
spec fn lead(division: Division, alternative: Division, who: Size) -> Int {
  require who < division.parts.size and who < alternative.parts.size

  division.parts[who] * alternative.denominator - alternative.parts[who] * division.denominator
}

// The garment rule is the same in any unit.
proof fn in_finer_parts(first: Int, second: Int, garment: Int, factor: Int) {
  require factor > 0
  claim doubled_share(first * factor, second * factor, garment * factor)
    == doubled_share(first, second, garment) * factor
}

// Whether a pair keep the garment rule, counted in parts that are `factor` times as fine.
proof fn passes_in_finer_parts(division: Division, one: Size, other: Size, factor: Int) {
  require one < division.parts.size and other < division.parts.size and factor > 0

  spec unit = division.denominator * factor
  spec (first, second) = (division.amounts[one] * unit, division.amounts[other] * unit)
  spec (own, others) = (division.parts[one] * factor, division.parts[other] * factor)
  claim keeps_garment_rule(division, one, other)
    == (2 * own == doubled_share(first, second, own + others))
}

proof fn equal_awards_pass_alike(
  division: Division,
  alternative: Division,
  one: Size,
  other: Size,
) {
  require division.amounts == alternative.amounts and one < other < division.parts.size
  require lead(division, alternative, one) == 0 and lead(division, alternative, other) == 0
  claim keeps_garment_rule(division, one, other) == keeps_garment_rule(alternative, one, other)

  passes_in_finer_parts(division, one, other, alternative.denominator)
  passes_in_finer_parts(alternative, one, other, division.denominator)
}

// A larger garment gives neither of a pair less. So if they pass in two divisions, it can't be that
// one of them does better in the first, and the other in the second.
proof fn a_pair_moves_together(division: Division, alternative: Division, one: Size, other: Size) {
  require division.amounts == alternative.amounts and one < other < division.parts.size
  require keeps_garment_rule(division, one, other) and keeps_garment_rule(alternative, one, other)

  spec (first, second) = (lead(division, alternative, one), lead(division, alternative, other))
  claim (first >= 0 and second >= 0) or (first <= 0 and second <= 0)

  passes_in_finer_parts(division, one, other, alternative.denominator)
  passes_in_finer_parts(alternative, one, other, division.denominator)
}

// Of two different divisions of one estate, each gives someone more than the other does.
proof fn someone_leads(division: Division, alternative: Division) {
  require division.amounts == alternative.amounts and division.estate == alternative.estate
  require any who in 0..division.parts.size { lead(division, alternative, who) != 0 }
  claim any who in 0..division.parts.size { lead(division, alternative, who) > 0 }

  if every who in 0..division.parts.size { lead(division, alternative, who) <= 0 } {
    compare_sums(division.parts, alternative.denominator, alternative.parts, division.denominator)
  }
}

// Whether `parts`, of which `unit` make a zuz, are what a pair's settlement leaves of a division.
spec fn is_settlement(division: Division, pair: Pair, parts: [Int], unit: Int) -> Bool {
  Pair { one, other } = pair
  old_unit = division.denominator
  if not (unit > 0 and one < other < parts.size and parts.size == division.parts.size) {
    return false
  }

  pooled = division.parts[one] + division.parts[other]
  2 * parts[one] * old_unit == doubled_share_in(division, one, other) * unit
    and (parts[one] + parts[other]) * old_unit == pooled * unit
    and every who in 0..parts.size {
      who == one or who == other or parts[who] * old_unit == division.parts[who] * unit
    }
}

proof fn parts_after_settling(
  before: Work,
  division: Division,
  pair: Pair,
  parts: [Int],
  unit: Int,
) {
  require before.is_divided_as(division) and pair.one < pair.other < before.shares.size

  spec shares = before.settled(division, pair)

  require unit > 0 and parts.size == shares.size
  require every who in 0..parts.size { has_value(shares[who], parts[who], unit) }

  claim is_settlement(division, pair, parts, unit)

  spec (one, other, old_unit) = (pair.one, pair.other, division.denominator)
  same_value(shares[one], parts[one], unit, doubled_share_in(division, one, other), 2 * old_unit)
  same_value(
    shares[other],
    parts[other],
    unit,
    doubled_share_in(division, other, one),
    2 * old_unit,
  )
  prove every who in 0..parts.size {
    if who != one and who != other { parts[who] * old_unit == division.parts[who] * unit }
  } by {
    same_value(shares[who], parts[who], unit, division.parts[who], old_unit)
  }
}

proof fn same_value(field: Fraction?, over: Int, under: Int, other_over: Int, other_under: Int) {
  require has_value(field, over, under) and has_value(field, other_over, other_under)
  claim over * other_under == other_over * under
}

proof fn the_total_is_kept(division: Division, pair: Pair, parts: [Int], unit: Int) {
  require is_settlement(division, pair, parts, unit)
  claim parts.sum() == division.estate * unit

  sums_outside_a_pair(parts, division.denominator, division.parts, unit, pair)
}

proof fn a_settled_pair_passes(division: Division, pair: Pair, settled: Division) {
  require settled.amounts == division.amounts
  require is_settlement(division, pair, settled.parts, settled.denominator)
  claim keeps_garment_rule(settled, pair.one, pair.other)

  passes_in_finer_parts(settled, pair.one, pair.other, division.denominator)
  in_finer_parts(
    division.amounts[pair.one] * division.denominator,
    division.amounts[pair.other] * division.denominator,
    division.parts[pair.one] + division.parts[pair.other],
    settled.denominator,
  )
}

// Once a pair have settled, both are short of `aim` or neither is. So they're short by just what
// their garment is, and no split of it could be short by less.
proof fn no_shorter_than_before(division: Division, pair: Pair, settled: Division, aim: Division) {
  require settled.amounts == division.amounts and aim.amounts == division.amounts
  require is_settlement(division, pair, settled.parts, settled.denominator)
  require keeps_garment_rule(settled, pair.one, pair.other)
  require keeps_garment_rule(aim, pair.one, pair.other)

  spec (now, then) = (shortfalls(settled, aim), shortfalls(division, aim))
  claim now.sum() * division.denominator <= then.sum() * settled.denominator

  spec (one, other) = (pair.one, pair.other)
  spec (old_unit, unit) = (division.denominator, settled.denominator)
  a_pair_moves_together(aim, settled, one, other)
  spec gap = lead(aim, settled, one) + lead(aim, settled, other)
  spec old_gap = lead(aim, division, one) + lead(aim, division, other)
  prove now[one] + now[other] == max(gap, 0) and then[one] + then[other] >= max(old_gap, 0)
  prove gap * old_unit == old_gap * unit
  prove (now[one] + now[other]) * old_unit <= (then[one] + then[other]) * unit
  prove every who in 0..now.size {
    if who != one and who != other { now[who] * old_unit == then[who] * unit }
  } by {
    prove lead(aim, settled, who) * old_unit == lead(aim, division, who) * unit
  }

  sums_outside_a_pair(now, old_unit, then, unit, pair)
}

proof fn sums_outside_a_pair(
  these: [Int],
  factor: Int,
  those: [Int],
  other_factor: Int,
  pair: Pair,
) {
  require pair.one < pair.other < these.size and these.size == those.size
  require every i in 0..these.size {
    i == pair.one or i == pair.other or these[i] * factor == those[i] * other_factor
  }

  claim (these.sum() - these[pair.one] - these[pair.other]) * factor
    == (those.sum() - those[pair.one] - those[pair.other]) * other_factor

  compare_sums(
    these.with_item_at(pair.one, 0).with_item_at(pair.other, 0),
    factor,
    those.with_item_at(pair.one, 0).with_item_at(pair.other, 0),
    other_factor,
  )
}

proof fn compare_sums(lows: [Int], low_factor: Int, highs: [Int], high_factor: Int) {
  require lows.size == highs.size
  require every i in 0..lows.size { lows[i] * low_factor <= highs[i] * high_factor }
  claim lows.sum() * low_factor <= highs.sum() * high_factor
  claim (lows.sum() * low_factor == highs.sum() * high_factor)
    == every i in 0..lows.size { lows[i] * low_factor == highs[i] * high_factor }

  if not lows.is_empty() { compare_sums(lows[1..], low_factor, highs[1..], high_factor) }
}
