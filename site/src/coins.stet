// Pays a rule's awards in whole coins.
//
// A coin comes due when the water in its claimant's vessel reaches half of it. That puts all the
// coins that are claimed in one queue, which is the same for any estate, and an estate pays as many
// from the front as it has. So a larger estate never takes a coin back.
import ./amounts { Amount, Estate, is_contested, largest_of, max_amount }
import ./coin_laws
import ./division { Division, divide }
import ./vessels { Rule }

// Heights are counted in so many steps to a mark that no two different ones come out the same.
pub const steps = 2 * max_amount * max_amount

// The height at which a claim's `coin`th coin comes due.
pub fn due_at(rule: Rule, amount: Amount, largest: Amount, coin: Int) -> Int {
  require 1 <= coin <= amount <= largest

  water = 2 * coin - 1
  match rule {
    :proportional => steps * water / (2 * amount)
    :equal_awards => steps * water
    :talmud if water <= amount => steps * water
    :equal_losses | :talmud => steps * (2 * (largest - amount) + water)
  }
}

// A coin's place in the queue. Of those that come due together, the first listed goes first.
pub fn turn(rule: Rule, amounts: [Amount], who: Size, coin: Int) -> (Int, Size) {
  require who < amounts.size and 1 <= coin <= amounts[who]

  (due_at(rule, amounts[who], largest_of(amounts), coin), who)
}

// Nobody has more than their claim, and each coin that's paid is ahead of each that isn't.
pub spec fn is_front_of_queue(rule: Rule, amounts: [Amount], coins: [Int]) -> Bool {
  coins.size == amounts.size
    and (every who in 0..coins.size { 0 <= coins[who] <= amounts[who] })
    and every paid in 0..coins.size {
      every owed in 0..coins.size {
        if coins[paid] > 0 and coins[owed] < amounts[owed] {
          turn(rule, amounts, paid, coins[paid]) < turn(rule, amounts, owed, coins[owed] + 1)
        }
      }
    }
}

// Whether `count` is the nearest whole number to `over / under`, where a half goes up.
pub spec fn is_nearest(count: Int, over: Int, under: Int) -> Bool {
  (2 * count - 1) * under <= 2 * over < (2 * count + 1) * under
}

// Each award to the nearest coin. These are the coins that have come due.
pub fn rounded(division: Division) -> List<Int> {
  claim result.size == division.parts.size
  claim every who, part in division.parts { is_nearest(result[who], part, division.denominator) }

  division.parts.map(part => (2 * part + division.denominator) / (2 * division.denominator))
}

pub fn in_coins(rule: Rule, amounts: [Amount], estate: Estate) -> List<Int> {
  require is_contested(amounts, estate)
  claim result.size == amounts.size and result.sum() == estate
  claim every who, amount in amounts { 0 <= result[who] <= amount }

  // Coins are only added or only taken back, so no fewer would do.
  spec nearest = rounded(divide(rule, amounts, estate))
  claim if nearest.sum() <= estate {
    every who, count in nearest { result[who] >= count }
  }

  claim if nearest.sum() >= estate {
    every who, count in nearest { result[who] <= count }
  }

  claim is_front_of_queue(rule, amounts, result)
  claim never panics
  claim terminates

  var coins = rounded(divide(rule, amounts, estate))
  proof coin_laws.rounding_pays_the_front(rule, amounts, estate)
  while coins.sum() < estate {
    invariant is_front_of_queue(rule, amounts, coins)
    invariant every who, count in nearest { coins[who] >= count }
    invariant coins == nearest or nearest.sum() < coins.sum() <= estate
    decreases estate - coins.sum()

    coins[next_to_be_paid(rule, amounts, coins)] += 1
  }

  spec topped_up = coins
  while coins.sum() > estate {
    invariant is_front_of_queue(rule, amounts, coins)
    invariant every who, count in topped_up { coins[who] <= count }
    invariant coins == topped_up or estate <= coins.sum() < topped_up.sum()
    decreases coins.sum()

    coins[last_paid(rule, amounts, coins)] -= 1
  }

  coins
}

fn next_to_be_paid(rule: Rule, amounts: [Amount], coins: [Int]) -> Size {
  proved require is_front_of_queue(rule, amounts, coins) and coins.sum() < amounts.sum()
  claim result < coins.size
  claim is_front_of_queue(rule, amounts, coins.with_item_at(result, coins[result] + 1))
  claim never panics

  everyone = List<Size>.filled_by(coins.size, who => who)
  owed = everyone.filter(who => coins[who] < amounts[who])
  prove any who in 0..coins.size { coins[who] < amounts[who] }
  prove every who in 0..coins.size {
    everyone[who] == who and owed.has(who) == (coins[who] < amounts[who])
  }

  owed.min_by(who => turn(rule, amounts, who, coins[who] + 1)) else panic("someone is owed a coin")
}

fn last_paid(rule: Rule, amounts: [Amount], coins: [Int]) -> Size {
  proved require is_front_of_queue(rule, amounts, coins) and coins.sum() > 0
  claim result < coins.size
  claim is_front_of_queue(rule, amounts, coins.with_item_at(result, coins[result] - 1))
  claim never panics

  everyone = List<Size>.filled_by(coins.size, who => who)
  paid = everyone.filter(who => coins[who] > 0)
  prove any who in 0..coins.size { coins[who] > 0 }
  prove every who in 0..coins.size { everyone[who] == who and paid.has(who) == (coins[who] > 0) }
  paid.max_by(who => turn(rule, amounts, who, coins[who])) else panic("someone has a coin")
}
