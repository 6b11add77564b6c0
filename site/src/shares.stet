// The shares that a student proposes, which needn't add up to the estate yet.
import ./amounts { Amount, Estate, is_contested, max_amount, max_claimants, max_denominator }
import ./denominators { common_denominator, is_common, is_too_fine }
import ./division { Division }
import ./fraction { Fraction }
import ./garment { Pair, doubled_share_in, pool }

pub type Refusal = unreadable | over_claim | too_fine

// There's a field for each claim, which is none while it's empty.
pub type Shares { pub readonly amounts: List<Amount>, pub readonly fields: List<Fraction?> }
  claim 2 <= @amounts.size <= max_claimants and @fields.size == @amounts.size
  claim every who in 0..@fields.size { is_within(@fields[who], @amounts[who]) }
  claim not is_too_fine(@fields)

spec fn is_within(field: Fraction?, amount: Amount) -> Bool {
  if field is some(share) { share.numerator <= amount * share.denominator }
}

pub fn Shares.empty(amounts: [Amount]) -> Shares {
  require 2 <= amounts.size <= max_claimants
  claim result.amounts == amounts and result.is_empty()

  Shares { amounts, fields: List<Fraction?>.filled(amounts.size, none) }
}

pub fn Shares.awarded(division: Division) -> Shares {
  claim result.amounts == division.amounts
  claim every who in 0..division.parts.size { result.fields[who] == division.award(who) }

  fields = List<Fraction?>.filled_by(division.parts.size, who => division.award(who))
  prove is_common(division.denominator, fields)
  Shares { amounts: division.amounts, fields }
}

// A share of 0 that was typed or filled in is still a share.
pub fn Shares.is_empty(self) -> Bool { @fields.all(field => field is none) }

pub fn Shares.set(edit self, who: Size, field: Fraction?) {
  require who < @fields.size

  spec wanted = (old @fields).with_item_at(who, field)
  claim succeeds == (is_within(field, @amounts[who]) and not is_too_fine(wanted))
  claim if fails { self == old self } else { @fields == wanted and @amounts == old @amounts }

  if field is some(share) and share.is_more_than(Fraction(@amounts[who], 1)) {
    fail Refusal.over_claim
  }

  var fields = copy @fields
  fields[who] = field
  if common_denominator(fields) is none { fail Refusal.too_fine }
  @fields = fields
}

// A claim that's lowered below its share brings the share down with it.
pub fn Shares.set_amount(edit self, who: Size, amount: Amount) {
  require who < @fields.size
  claim @amounts == (old @amounts).with_item_at(who, amount)
  claim if is_within((old @fields)[who], amount) {
    @fields == old @fields
  } else {
    @fields == (old @fields).with_item_at(who, Fraction(amount, 1))
  }

  in_full = Fraction(amount, 1)
  if @fields[who] is some(share) and share.is_more_than(in_full) { @fields[who] = in_full }
  @amounts[who] = amount
}

pub fn Shares.add(edit self, amount: Amount) {
  require @fields.size < max_claimants
  claim @amounts == old @amounts + [amount] and @fields == old @fields + [none]

  @amounts.push(amount)
  @fields.push(none)
}

pub fn Shares.remove(edit self, who: Size) {
  require who < @fields.size and @fields.size > 2
  claim @amounts == (old @amounts).without(who) and @fields == (old @fields).without(who)

  _ = @amounts.remove(who)
  _ = @fields.remove(who)
}

pub spec fn Shares.are_awards_of(self, division: Division) -> Bool {
  division.amounts == @amounts and every who in 0..@fields.size {
    has_value(@fields[who], division.parts[who], division.denominator)
  }
}

pub spec fn has_value(field: Fraction?, over: Int, under: Int) -> Bool {
  if field is some(share) { share.is_ratio(over, under) } else { over == 0 }
}

// These two count in parts, of which `unit` make a zuz.
pub spec fn parts_of(field: Fraction?, unit: Int) -> Int {
  if field is some(share) { share.numerator * unit / share.denominator } else { 0 }
}

pub spec fn Shares.total_in(self, unit: Int) -> Int {
  @fields.map(field => parts_of(field, unit)).sum()
}

pub proof fn parts_have_the_value(field: Fraction?, unit: Int) {
  require unit > 0 and (if field is some(it) { unit % it.denominator == 0 })
  claim has_value(field, parts_of(field, unit), unit)
}

// How the shares compare with the estate. Only if they add up to it are they a division.
pub type Balance = short(Fraction) | over(Fraction) | exact(Division)

pub fn Shares.balance(self, estate: Estate) -> Balance {
  require is_contested(@amounts, estate)
  claim if result is :exact(division) { @are_awards_of(division) and division.estate == estate }
  claim common_denominator(@fields) is some(unit) and match result {
    :short(gap) => gap.numerator > 0 and gap.is_ratio(estate * unit - @total_in(unit), unit)
    :over(gap) => gap.numerator > 0 and gap.is_ratio(@total_in(unit) - estate * unit, unit)
    :exact(_) => @total_in(unit) == estate * unit
  }

  claim never panics

  unit = common_denominator(@fields) else panic("shares are never too fine")
  parts = @fields.map(field => parts_in(field, unit))
  prove every who in 0..parts.size { 0 <= parts[who] <= @amounts[who] * unit }
  prove every part in parts { 0 <= part <= max_amount * max_denominator }
  prove parts.size <= max_claimants
  prove parts.sum() == @total_in(unit)
  left = estate * unit - parts.sum()
  if left > 0 { return :short(Fraction(left, unit)) }
  if left < 0 { return :over(Fraction(-left, unit)) }
  :exact(Division(@amounts, estate, parts, unit))
}

// A share in parts, of which `unit` make a zuz. An empty field counts as 0.
fn parts_in(field: Fraction?, unit: Int) -> Int {
  proved require 0 < unit <= max_denominator and is_within(field, max_amount)
  proved require if field is some(it) { unit % it.denominator == 0 }
  claim has_value(field, result, unit) and result == parts_of(field, unit)
  claim 0 <= result <= max_amount * max_denominator
  claim never panics

  share = field else return 0
  share.numerator * (unit / share.denominator)
}

// The fields, once a pair have their garment shares and the others are left alone.
pub spec fn Shares.settled(self, division: Division, pair: Pair) -> [Fraction?] {
  require @are_awards_of(division) and pair.one < pair.other < @fields.size

  worked = pool(division, pair.one, pair.other)
  @fields.with_item_at(pair.one, worked.first.share).with_item_at(pair.other, worked.second.share)
}

pub fn Shares.settle(edit self, division: Division, pair: Pair) {
  proved require @are_awards_of(division) and pair.one < pair.other < @fields.size

  spec wanted = (old self).settled(division, pair)
  claim succeeds == not is_too_fine(wanted)
  claim if fails { self == old self } else { @fields == wanted and @amounts == old @amounts }
  claim never panics

  worked = pool(division, pair.one, pair.other)
  proof garment_share_is_within_the_claim(division, pair.one, pair.other, worked.first.share)
  proof garment_share_is_within_the_claim(division, pair.other, pair.one, worked.second.share)
  var fields = copy @fields
  fields[pair.one] = worked.first.share
  fields[pair.other] = worked.second.share
  if common_denominator(fields) is none { fail Refusal.too_fine }
  @fields = fields
}

proof fn garment_share_is_within_the_claim(
  division: Division,
  who: Size,
  rival: Size,
  share: Fraction,
) {
  require who < division.parts.size and rival < division.parts.size
  require share.is_ratio(doubled_share_in(division, who, rival), 2 * division.denominator)
  claim is_within(share, division.amounts[who])

  prove doubled_share_in(division, who, rival) <= 2 * division.amounts[who] * division.denominator
}
