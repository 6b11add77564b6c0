// Pays a rule's awards in whole coins.
//
// A coin comes due when the water in its claimant's vessel reaches half of it. That puts all the
// coins that are claimed in one queue, which is the same for any estate, and an estate pays as many
// from the front as it has. So a larger estate never takes a coin back.
import ./amounts { Amount, Estate, is_contested, largest_of, max_amount }
import ./division { Division, divide }
import ./vessels { Rule }

// Heights are counted in so many steps to a mark that no two different ones come out the same.
const steps = 2 * max_amount * max_amount

// The height at which a claim's `coin`th coin comes due.
fn due_at(rule: Rule, amount: Amount, largest: Amount, coin: Int) -> Int {
  require 1 <= coin <= amount <= largest

  water = 2 * coin - 1
  match rule {
    :proportional => steps * water / (2 * amount)
    :equal_awards => steps * water
    :talmud if water <= amount => steps * water
    :equal_losses | :talmud => steps * (2 * (largest - amount) + water)
  }
}

// A coin's place in the queue. Of those that come due together, the first listed goes first.
fn turn(rule: Rule, amounts: [Amount], who: Size, coin: Int) -> (Int, Size) {
  (due_at(rule, amounts[who], largest_of(amounts), coin), who)
}

// Each award to the nearest coin, where a half goes up. These are the coins that have come due.
fn rounded(division: Division) -> List<Int> {
  division.parts.map(part => (2 * part + division.denominator) / (2 * division.denominator))
}

pub fn in_coins(rule: Rule, amounts: [Amount], estate: Estate) -> List<Int> {
  require is_contested(amounts, estate)

  everyone = List<Size>.filled_by(amounts.size, who => who)
  var coins = rounded(divide(rule, amounts, estate))
  while coins.sum() < estate {
    owed = everyone.filter(who => coins[who] < amounts[who])
    next = owed.min_by(who => turn(rule, amounts, who, coins[who] + 1))
      else panic("the estate is no more than the claims")
    coins[next] += 1
  }

  while coins.sum() > estate {
    paid = everyone.filter(who => coins[who] > 0)
    latest = paid.max_by(who => turn(rule, amounts, who, coins[who]))
      else panic("the estate isn't negative")
    coins[latest] -= 1
  }

  coins
}
