// The work that's on the page, the case that heads it, and every way to change them.
import widgets/toasts
import ./address
import ./amounts { Amount, max_claimants }
import ./cases
import ./division { Division }
import ./fraction { Fraction }
import ./garment { Pair }
import ./heading { Case, Headed, differs_only_in_estate, differs_only_in_shares, have_same_heading }
import ./offers { Offer }
import ./pouring
import ./settling
import ./shelf { SavedCase }
import ./vessels { Rule }
import ./work { Work }

// Views read the live values, so that each is redrawn only when its own part changes. Claims name
// the var, since a proof can't look back at a live value.
pub var headed = Headed.guessed(address.start(), cases.saved)
pub live work = @headed.work
pub live current = @headed.work.dispute
pub live shares = @headed.work.shares
pub live named_case = @headed.case

// Every change to the work but an opening comes through here, so that the offers of Undo, the
// settling and the heading all follow it.
fn revise(work: Work) {
  spec before = old @headed.work
  spec has_same_claimants = work.dispute.claimants == before.dispute.claimants
  claim @headed.work == work and pouring.is_on == old pouring.is_on
  claim if has_same_claimants { have_same_heading(old @headed, @headed) }
  claim if has_same_claimants and work.shares == before.shares {
    offers.standing == old offers.standing
  } else {
    offers.standing.is_empty()
  }

  if work.dispute.claimants != @current.claimants or work.shares != @shares { offers.end_all() }
  settling.follow(@work, work)
  @headed.revise(work, cases.saved)
}

fn change<E>(make_change: fn(edit Work) fails E) {
  var changed = copy @work
  make_change(edit changed)
  revise(changed)
}

// Cases and Undo.

// This doesn't go through `revise`, which would guess at the heading, and end the offer for an
// earlier opening.
pub fn open(case: Case) {
  claim @headed == Headed.opened(case) and not @headed.work.has_shares()
  claim not pouring.is_on
  claim every offer in old offers.standing {
    offers.standing.has(offer) == (offer.undoes == :opening)
  }

  claim if old @headed.case is none or old @headed.work.has_shares() {
    offers.standing.last()?.earlier == old @headed.work
  }

  pouring.stop()
  offers.end_removals()
  if @named_case is none or @work.has_shares() { offers.add(:opening, @work, @named_case) }
  @headed = Headed.opened(case)
  settling.choose_pair(none)
}

// Heads the page with the case that was just saved. That neither makes an offer nor ends one.
pub fn entitle(title: Str) {
  claim @headed.case == Case.saved(SavedCase { title, dispute: @headed.work.dispute })
  claim not pouring.is_on
  claim offers.standing == old offers.standing and @headed.work == old @headed.work

  pouring.stop()
  @headed.entitle(title)
}

// The press on Undo may itself have ended the offer, by entering a figure that was being typed.
pub fn undo(offer: Offer) {
  claim if (old offers.standing).has(offer) { @headed.work == offer.earlier and not pouring.is_on }
  claim if not (old offers.standing).has(offer) { @headed == old @headed }

  if not offers.standing.has(offer) { return }
  pouring.stop()
  revise(offer.earlier)

  // A case that was opened over shares may have the very same claimants as the one that's back.
  if @named_case != offer.case { @headed.choose_again(cases.saved) }
}

// A change to the saved cases, in this tab or another, never touches the names or the figures.
pub fn follow_saved_cases() {
  claim @headed.work == old @headed.work

  @headed.follow(cases.saved)
}

// The estate and the claimants.

pub fn set_estate(estate: Int) {
  claim @headed.work.dispute.estate == min(max(estate, 0), @headed.work.dispute.total())
  claim differs_only_in_estate(old @headed, @headed)
  claim not pouring.is_on and offers.standing == old offers.standing

  pouring.stop()
  change(it => it.set_estate(estate))
}

// One frame of pouring. It never changes a claim or the heading, and never lowers the estate.
pub fn pour_to(level: Int) {
  spec before = old @headed.work.dispute
  claim differs_only_in_estate(old @headed, @headed)
  claim @headed.work.dispute.estate >= before.estate
  claim if before.estate <= level <= before.total() { @headed.work.dispute.estate == level }
  claim offers.standing == old offers.standing

  if level > @current.estate { change(it => it.set_estate(level)) }
}

pub fn rename(who: Size, name: Str) {
  spec before = old @headed.work.dispute
  claim @headed.work.dispute.claimants[who].name == name
  claim @headed.work.dispute.amounts() == before.amounts()
    and @headed.work.dispute.estate == before.estate
  claim offers.standing.is_empty() or @headed.work.dispute.claimants == before.claimants
  claim @headed.work.shares == old @headed.work.shares

  change(it => it.rename(who, name))
}

pub fn set_amount(who: Size, amount: Amount) {
  estate = @current.estate
  change_amount(who, amount)
  tell_if_lowered(estate)
}

// This and `drop_claimant` leave the toast to their callers, since a proof can't see past one.
fn change_amount(who: Size, amount: Amount) {
  spec before = old @headed.work.dispute
  claim @headed.work.dispute.amounts() == before.amounts().with_item_at(who, amount)
  claim @headed.work.dispute.estate == min(before.estate, @headed.work.dispute.total())
  claim not pouring.is_on
  claim offers.standing.is_empty() or @headed.work.dispute.claimants == before.claimants

  pouring.stop()
  change(it => it.set_amount(who, amount))
}

pub fn add_claimant() {
  spec before = old @headed.work.dispute
  claim before.claimants.is_prefix_of(@headed.work.dispute.claimants)
  claim @headed.work.dispute.claimants.size == min(before.claimants.size + 1, max_claimants)
  claim @headed.work.dispute.estate == before.estate
  claim not pouring.is_on
  claim offers.standing.is_empty() or @headed.work.dispute.claimants == before.claimants

  pouring.stop()
  if @current.can_add() { change(it => it.add_claimant()) }
}

pub fn remove_claimant(who: Size) {
  if not @current.can_remove() or who >= @current.claimants.size { return }
  estate = @current.estate
  drop_claimant(who)
  tell_if_lowered(estate)
}

fn drop_claimant(who: Size) {
  spec before = old @headed.work.dispute
  claim @headed.work.dispute.claimants == before.claimants.without(who)
  claim @headed.work.dispute.estate == min(before.estate, @headed.work.dispute.total())
  claim @headed.work.shares == (old @headed.work.shares).without(who)
  claim not pouring.is_on
  claim offers.standing is [offer]
    and offer.undoes == :removal(who)
    and offer.earlier == old @headed.work

  pouring.stop()

  // The offer comes after the change, which would end it.
  earlier = copy @headed
  change(it => it.remove_claimant(who))
  offers.add(:removal(who), earlier.work, earlier.case)
}

fn tell_if_lowered(earlier_estate: Int) {
  if @current.estate < earlier_estate {
    toasts.show("The estate is now {@current.estate.with_commas()}, which is all that is claimed.")
  }
}

// The shares.

pub fn set_share(who: Size, field: Fraction?) {
  claim differs_only_in_shares(old @headed, @headed) and not pouring.is_on
  claim offers.standing.is_empty() or @headed.work.shares == old @headed.work.shares
  claim if fails {
    @headed.work.shares == old @headed.work.shares and offers.standing == old offers.standing
  } else {
    @headed.work.shares == (old @headed.work.shares).with_item_at(who, field)
  }

  pouring.stop()
  change(it => it.set_share(who, field))
}

pub fn fill_shares(rule: Rule) {
  claim differs_only_in_shares(old @headed, @headed) and not pouring.is_on
  claim offers.standing.is_empty() or @headed.work.shares == old @headed.work.shares
  claim every who, share in @headed.work.shares {
    share == @headed.work.dispute.divided_by(rule).award(who)
  }

  pouring.stop()
  change(it => it.fill_shares(rule))
}

pub fn clear_shares() {
  claim differs_only_in_shares(old @headed, @headed) and not pouring.is_on
  claim offers.standing.is_empty() or @headed.work.shares == old @headed.work.shares
  claim not @headed.work.has_shares()

  pouring.stop()
  change(it => it.clear_shares())
}

pub fn settle_shares(division: Division, pair: Pair) {
  proved require @headed.work.is_divided_as(division)
    and pair.one < pair.other < division.parts.size
  claim differs_only_in_shares(old @headed, @headed) and not pouring.is_on
  claim offers.standing.is_empty() or @headed.work.shares == old @headed.work.shares

  pouring.stop()
  change(it => it.settle(division, pair))
}
