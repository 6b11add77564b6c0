// What whole coins promise, for every set of claims and every estate. Nothing here runs.
import ./amounts { Amount, Estate, is_contested, largest_of, max_claimants }
import ./coins { due_at, in_coins, is_front_of_queue, is_nearest, rounded, steps, turn }
import ./division { divide }
import ./laws
import ./vessels { Level, Mark, Rule, find_level, held, held_at, volume }

// Enlarging the estate never takes a coin from anyone.
pub proof fn more_never_takes_a_coin(
  rule: Rule,
  amounts: [Amount],
  smaller: Estate,
  larger: Estate,
  who: Size,
) {
  require is_contested(amounts, larger) and smaller <= larger and who < amounts.size
  claim in_coins(rule, amounts, smaller)[who] <= in_coins(rule, amounts, larger)[who]

  fronts_nest(rule, amounts, in_coins(rule, amounts, smaller), in_coins(rule, amounts, larger), who)
}

// Of two with the same exact award, the one listed first never gets fewer coins.
pub proof fn the_first_listed_never_gets_fewer(
  rule: Rule,
  amounts: [Amount],
  estate: Estate,
  first: Size,
  later: Size,
) {
  require is_contested(amounts, estate) and first < later < amounts.size

  spec division = divide(rule, amounts, estate)
  spec coins = in_coins(rule, amounts, estate)
  claim if division.parts[first] == division.parts[later] { coins[first] >= coins[later] }

  if division.parts[first] == division.parts[later] and coins[first] < coins[later] {
    spec largest = largest_of(amounts)
    spec level = find_level(rule, amounts, estate)
    if rule is :proportional {
      laws.proportional_shares_are_even(amounts, estate, first)
      laws.proportional_shares_are_even(amounts, estate, later)
      prove estate > 0
      prove amounts[first] == amounts[later]
    } else {
      // No coin is paid that's due above the next mark, and there the two still hold the same.
      spec mark = if level.rise == 0 { level.mark } else { level.mark + 1 }
      marks_pay_the_front(rule, amounts, mark)
      fronts_nest(rule, amounts, coins, due_by(rule, amounts, mark), later)
      fills_evenly(rule, amounts[first], largest, level)
      fills_evenly(rule, amounts[later], largest, level)
      prove held(rule, amounts[first], largest, mark) == held(rule, amounts[later], largest, mark)
    }

    // So the last coin of the later one came due for the first one at the same height.
    prove coins[later] <= amounts[first]
    prove due_at(rule, amounts[first], largest, coins[later])
      == due_at(rule, amounts[later], largest, coins[later])
    coins_come_due_in_order(rule, amounts[first], largest, coins[first] + 1, coins[later])
  }
}

// The lemmas below are steps toward those claims.

proof fn coins_come_due_in_order(
  rule: Rule,
  amount: Amount,
  largest: Amount,
  coin: Int,
  later: Int,
) {
  require 1 <= coin <= later <= amount <= largest
  claim due_at(rule, amount, largest, coin) <= due_at(rule, amount, largest, later)
}

// Of two fronts of one queue, the longer has all of the shorter.
proof fn fronts_nest(rule: Rule, amounts: [Amount], shorter: [Int], longer: [Int], who: Size) {
  require is_front_of_queue(rule, amounts, shorter) and is_front_of_queue(rule, amounts, longer)
  require shorter.sum() <= longer.sum() and who < amounts.size
  claim shorter[who] <= longer[who]

  if shorter[who] > longer[who] {
    spec largest = largest_of(amounts)
    coins_come_due_in_order(rule, amounts[who], largest, longer[who] + 1, shorter[who])
    prove every other in 0..amounts.size { longer[other] <= shorter[other] } by {
      if longer[other] > shorter[other] {
        coins_come_due_in_order(rule, amounts[other], largest, shorter[other] + 1, longer[other])
      }
    }

    // That can't be so.
    prove longer.sum() < shorter.sum()
  }
}

// The coins of which each vessel holds at least half when the water is at `mark`.
spec fn due_by(rule: Rule, amounts: [Amount], mark: Mark) -> [Int] {
  require not amounts.is_empty()

  amounts.map(amount => (Int(held(rule, amount, largest_of(amounts), mark)) + 1) / 2)
}

proof fn marks_pay_the_front(rule: Rule, amounts: [Amount], mark: Mark) {
  require rule is not :proportional
    and 0 < amounts.size <= max_claimants
    and mark <= 2 * largest_of(amounts)
  claim is_front_of_queue(rule, amounts, due_by(rule, amounts, mark))
  claim 2 * due_by(rule, amounts, mark).sum() >= volume(rule, amounts, largest_of(amounts), mark)
}

// From one mark to the next, a vessel takes in half a zuz or nothing.
proof fn fills_evenly(rule: Rule, amount: Amount, largest: Amount, level: Level) {
  require rule is not :proportional and amount <= largest and level.mark < 2 * largest

  spec below = Int(held(rule, amount, largest, level.mark))
  spec above = Int(held(rule, amount, largest, level.mark + 1))
  claim below <= above <= below + 1
  claim held_at(rule, amount, largest, level)
    == below * level.span + if above == below { 0 } else { level.rise }
}

// Rounding pays just the coins that the water has reached, which are ahead of all the others.
pub proof fn rounding_pays_the_front(rule: Rule, amounts: [Amount], estate: Estate) {
  require is_contested(amounts, estate)

  spec division = divide(rule, amounts, estate)
  spec coins = rounded(division)
  claim is_front_of_queue(rule, amounts, coins)

  spec total = amounts.sum()
  if rule is :proportional {
    prove every who, amount in amounts {
      is_nearest(coins[who], amount * estate, total) and 0 <= coins[who] <= amount
    } by {
      laws.proportional_shares_are_even(amounts, estate, who)
      same_ratio_rounds_alike(
        coins[who],
        division.parts[who],
        division.denominator,
        amount * estate,
        total,
      )
    }

    prove every paid in 0..coins.size {
      every owed in 0..coins.size {
        if coins[paid] > 0 and coins[owed] < amounts[owed] {
          turn(rule, amounts, paid, coins[paid]) < turn(rule, amounts, owed, coins[owed] + 1)
        }
      }
    } by {
      if coins[paid] > 0 and coins[owed] < amounts[owed] {
        steps_are_fine_enough(
          2 * coins[paid] - 1,
          amounts[paid],
          2 * coins[owed] + 1,
          amounts[owed],
          estate,
          total,
        )
      }
    }
  } else {
    spec level = find_level(rule, amounts, estate)
    spec mark = if level.rise == level.span { level.mark + 1 } else { level.mark }
    prove every who, amount in amounts { coins[who] == due_by(rule, amounts, mark)[who] } by {
      rounds_as_at_a_mark(rule, amount, largest_of(amounts), level, coins[who])
    }

    // The prover finds this step by itself, but it's the reason that the lemma holds.
    marks_pay_the_front(rule, amounts, mark)
  }
}

proof fn rounds_as_at_a_mark(
  rule: Rule,
  amount: Amount,
  largest: Amount,
  level: Level,
  count: Int,
) {
  require rule is not :proportional and amount <= largest and level.mark < 2 * largest
  require is_nearest(count, held_at(rule, amount, largest, level), 2 * level.span)

  spec mark = if level.rise == level.span { level.mark + 1 } else { level.mark }
  claim count == (Int(held(rule, amount, largest, mark)) + 1) / 2
}

proof fn same_ratio_rounds_alike(
  count: Int,
  over: Int,
  under: Int,
  other_over: Int,
  other_under: Int,
) {
  require under > 0 and other_under > 0 and over * other_under == other_over * under
  require is_nearest(count, over, under)
  claim is_nearest(count, other_over, other_under)
}

// In proportional vessels, a height that the water has reached is some steps below one that it
// hasn't.
proof fn steps_are_fine_enough(
  water: Int,
  amount: Amount,
  other_water: Int,
  other: Amount,
  estate: Int,
  total: Int,
) {
  require total > 0 and water > 0 and other_water > 0
  require water * total <= 2 * amount * estate and 2 * other * estate < other_water * total
  claim steps * water / (2 * amount) < steps * other_water / (2 * other)

  spec height = steps * water / (2 * amount)
  prove (height + 1) * 2 * other * amount <= steps * other_water * amount
}
