// A student's work is a dispute, and the shares that they propose for it. Those needn't add up to
// the estate yet.
import ./amounts { Amount }
import ./denominators { common_denominator, is_common, is_too_fine }
import ./dispute { Dispute }
import ./division { Division }
import ./fraction { Fraction }
import ./garment { Pair, doubled_share_in, pool }
import ./vessels { Rule }

pub type Refusal = unreadable | over_claim | too_fine

// Each claimant has a share, which is none while its field is empty. Only this file can change a
// Work, so the shares always fit the very claims that are being divided.
pub type Work { pub readonly dispute: Dispute, pub readonly shares: List<Fraction?> }
  claim @shares.size == @dispute.claimants.size
  claim every who in 0..@shares.size { is_within(@shares[who], @dispute.claimants[who].amount) }
  claim not is_too_fine(@shares)

pub spec fn is_within(field: Fraction?, amount: Amount) -> Bool {
  if field is some(share) { share.numerator <= amount * share.denominator }
}

pub fn Work.new(take dispute: Dispute) -> Work {
  claim result.dispute == dispute and not result.has_shares()

  Work { shares: List<Fraction?>.filled(dispute.claimants.size, none), dispute }
}

// A share of 0 that was typed or filled in is still a share.
pub fn Work.has_shares(self) -> Bool { @shares.any(share => share is not none) }

// These change the dispute, and the shares follow.

pub fn Work.set_estate(edit self, wanted: Int) {
  claim @dispute.claimants == old @dispute.claimants and @shares == old @shares
  claim @dispute.estate == min(max(wanted, 0), @dispute.total())

  @dispute.set_estate(wanted)
}

pub fn Work.rename(edit self, who: Size, name: Str) {
  require who < @shares.size
  claim @dispute.claimants[who].name == name and @shares == old @shares
  claim @dispute.amounts() == old @dispute.amounts() and @dispute.estate == old @dispute.estate

  @dispute.rename(who, name)
}

// A claim that's lowered below its share brings the share down with it.
pub fn Work.set_amount(edit self, who: Size, amount: Amount) {
  require who < @shares.size
  claim @dispute.amounts() == (old @dispute.amounts()).with_item_at(who, amount)
  claim @dispute.estate == min(old @dispute.estate, @dispute.total())
  claim if is_within((old @shares)[who], amount) {
    @shares == old @shares
  } else {
    @shares == (old @shares).with_item_at(who, Fraction(amount, 1))
  }

  in_full = Fraction(amount, 1)
  if @shares[who] is some(share) and share.is_more_than(in_full) { @shares[who] = in_full }
  @dispute.set_amount(who, amount)
}

pub fn Work.add_claimant(edit self) {
  require @dispute.can_add()
  claim (old @dispute.claimants).is_prefix_of(@dispute.claimants)
  claim @dispute.estate == old @dispute.estate and @shares == old @shares + [none]

  @dispute.add()
  @shares.push(none)
}

pub fn Work.remove_claimant(edit self, who: Size) {
  require who < @shares.size and @dispute.can_remove()
  claim @dispute.claimants == (old @dispute.claimants).without(who)
  claim @dispute.estate == min(old @dispute.estate, @dispute.total())
  claim @shares == (old @shares).without(who)

  @dispute.remove(who)
  _ = @shares.remove(who)
}

// These change the shares, and leave the dispute alone.

pub fn Work.set_share(edit self, who: Size, field: Fraction?) {
  require who < @shares.size

  spec wanted = (old @shares).with_item_at(who, field)
  claim succeeds == (is_within(field, @dispute.claimants[who].amount) and not is_too_fine(wanted))
  claim if fails { self == old self } else { @shares == wanted and @dispute == old @dispute }

  if field is some(share) and share.is_more_than(Fraction(@dispute.claimants[who].amount, 1)) {
    fail Refusal.over_claim
  }

  var shares = copy @shares
  shares[who] = field
  if common_denominator(shares) is none { fail Refusal.too_fine }
  @shares = shares
}

pub fn Work.fill_shares(edit self, rule: Rule) {
  claim @dispute == old @dispute
  claim every who, share in @shares { share == @dispute.divided_by(rule).award(who) }

  division = @dispute.divided_by(rule)
  shares = List<Fraction?>.filled_by(division.parts.size, who => division.award(who))
  prove is_common(division.denominator, shares)
  prove every who in 0..shares.size { is_within(shares[who], division.amounts[who]) }
  @shares = shares
}

pub fn Work.clear_shares(edit self) {
  claim @dispute == old @dispute and not @has_shares()

  @shares.fill(none)
}

// Whether `division` is of this dispute, and has these shares for its awards.
pub spec fn Work.is_divided_as(self, division: Division) -> Bool {
  division.amounts == @dispute.amounts()
    and division.estate == @dispute.estate
    and every who in 0..@shares.size {
      has_value(@shares[who], division.parts[who], division.denominator)
    }
}

pub spec fn has_value(field: Fraction?, over: Int, under: Int) -> Bool {
  if field is some(share) { share.is_ratio(over, under) } else { over == 0 }
}

// The shares, once a pair have their garment shares and the others are left alone.
pub spec fn Work.settled(self, division: Division, pair: Pair) -> [Fraction?] {
  require @is_divided_as(division) and pair.one < pair.other < @shares.size

  worked = pool(division, pair.one, pair.other)
  @shares.with_item_at(pair.one, worked.first.share).with_item_at(pair.other, worked.second.share)
}

pub fn Work.settle(edit self, division: Division, pair: Pair) {
  proved require @is_divided_as(division) and pair.one < pair.other < @shares.size

  spec wanted = (old self).settled(division, pair)
  claim succeeds == not is_too_fine(wanted)
  claim if fails { self == old self } else { @shares == wanted and @dispute == old @dispute }
  claim never panics

  worked = pool(division, pair.one, pair.other)
  proof garment_share_is_within_the_claim(division, pair.one, pair.other, worked.first.share)
  proof garment_share_is_within_the_claim(division, pair.other, pair.one, worked.second.share)
  var shares = copy @shares
  shares[pair.one] = worked.first.share
  shares[pair.other] = worked.second.share
  if common_denominator(shares) is none { fail Refusal.too_fine }
  @shares = shares
}

proof fn garment_share_is_within_the_claim(
  division: Division,
  who: Size,
  rival: Size,
  share: Fraction,
) {
  require who < division.parts.size and rival < division.parts.size
  require share.is_ratio(doubled_share_in(division, who, rival), 2 * division.denominator)
  claim is_within(share, division.amounts[who])

  prove doubled_share_in(division, who, rival) <= 2 * division.amounts[who] * division.denominator
}
