// Each rule is a set of linked vessels, one for each claim. The estate is poured in, the water
// finds one level in all of them, and each claimant is awarded what their vessel holds.
//
// Heights are counted in marks and water in half zuz, since the Talmud's rule halves each claim.
// Every vessel's shape then changes only at a mark, and it fills evenly from one mark to the next.
import ./amounts { Amount, Estate, is_contested, largest_of, max_amount, max_claimants }

pub type Rule = proportional | equal_awards | equal_losses | talmud

pub type Mark = Int where 0 <= it <= 2 * max_amount
pub type Water = Int where 0 <= it <= 2 * max_amount

// The mark at which every vessel is full. Proportional vessels are the same shape all the way up,
// so they need no marks in between.
pub fn top_mark(rule: Rule, largest: Amount) -> Mark {
  if rule is :proportional { 1 } else { 2 * largest }
}

// What the vessel for a claim holds when the water is at `mark`.
pub fn held(rule: Rule, amount: Amount, largest: Amount, mark: Mark) -> Water {
  headroom = max(2 * largest - mark, 0)
  match rule {
    // It's as wide as its claim.
    :proportional => if mark == 0 { 0 } else { 2 * amount }
    // It's as tall as its claim, and stands on the floor.
    :equal_awards => min(2 * amount, mark)
    // It's as tall as its claim, and hangs from the ceiling.
    :equal_losses => max(2 * amount - headroom, 0)
    // One half of it stands on the floor, and the other hangs from the ceiling.
    :talmud => min(amount, mark) + max(amount - headroom, 0)
  }
}

// What all the vessels hold between them.
pub fn volume(rule: Rule, amounts: [Amount], largest: Amount, mark: Mark) -> Int {
  require amounts.size <= max_claimants

  amounts.sum(amount => Int(held(rule, amount, largest, mark)))
}

// The largest claim's vessel has no neck, so the water can't rise unless more is poured in.
pub proof fn volume_rises(rule: Rule, amounts: [Amount], mark: Mark) {
  require 0 < amounts.size <= max_claimants

  spec largest = largest_of(amounts)

  require mark < top_mark(rule, largest)

  claim volume(rule, amounts, largest, mark) < volume(rule, amounts, largest, mark + 1)
}

// The water stands `rise / span` of the way from `mark` to the next one.
pub data Level { mark: Mark, rise: Int, span: Int }
  where mark < 2 * max_amount and 0 <= rise <= span and 0 < span <= 2 * max_claimants * max_amount

pub spec fn is_level_of(level: Level, rule: Rule, amounts: [Amount], estate: Estate) -> Bool {
  require is_contested(amounts, estate)

  largest = largest_of(amounts)
  below = volume(rule, amounts, largest, level.mark)
  level.mark < top_mark(rule, largest)
    and below + level.rise == 2 * estate
    and below + level.span == volume(rule, amounts, largest, level.mark + 1)
}

// Finds where the water settles, by a binary search of the marks.
pub fn find_level(rule: Rule, amounts: [Amount], estate: Estate) -> Level {
  require is_contested(amounts, estate)
  claim is_level_of(result, rule, amounts, estate)
  claim never panics
  claim terminates

  largest = largest_of(amounts)
  var low: Mark = 0, high = top_mark(rule, largest)
  while high - low > 1 {
    invariant low < high <= top_mark(rule, largest)
    invariant volume(rule, amounts, largest, low) <= 2 * estate
    invariant 2 * estate <= volume(rule, amounts, largest, high)

    middle = (low + high) / 2
    if volume(rule, amounts, largest, middle) <= 2 * estate { low = middle } else { high = middle }
  }

  proof volume_rises(rule, amounts, low)
  below = volume(rule, amounts, largest, low)
  Level { mark: low, rise: 2 * estate - below, span: volume(rule, amounts, largest, high) - below }
}

// What a vessel holds at `level`, in units of which `2 * level.span` make a zuz.
pub fn held_at(rule: Rule, amount: Amount, largest: Amount, level: Level) -> Int {
  below = Int(held(rule, amount, largest, level.mark))
  above = Int(held(rule, amount, largest, level.mark + 1))
  below * (level.span - level.rise) + above * level.rise
}

// Between two marks, the total fills as evenly as each vessel does.
pub proof fn total_held_at(rule: Rule, amounts: [Amount], largest: Amount, level: Level) {
  require amounts.size <= max_claimants
  claim amounts.sum(amount => held_at(rule, amount, largest, level))
    == volume(rule, amounts, largest, level.mark) * (level.span - level.rise)
      + volume(rule, amounts, largest, level.mark + 1) * level.rise

  if not amounts.is_empty() { total_held_at(rule, amounts[1..], largest, level) }
}
