// The dispute that's being studied, the case that heads it, the student's shares, the ways to
// change them, and Undo.
import widgets/toasts
import ./address
import ./amounts { Amount, max_claimants }
import ./cases
import ./dispute { Dispute }
import ./division { Division }
import ./fraction { Fraction }
import ./garment { Pair }
import ./heading { Case, Headed }
import ./objections { Objection, loudest_pair, objection_in }
import ./shares { Shares }
import ./vessels { Rule }

var headed = Headed.guessed(address.start().dispute, cases.saved)
pub live current = @headed.dispute
pub live named_case = @headed.case
pub var is_pouring = false
pub var proposal = address.start().shares

// The pair that the student has chosen since the shares last changed.
var chosen_pair: Pair? = none

pub type Settlement = made(Objection) | too_fine

// What came of the last press on "Let them settle", until the shares, a claim or the pair changes.
pub var settlement: Settlement? = none

// The shares are held to the very claims that are on the page.
tested claim @proposal.amounts == @current.amounts()

pub type Undoable = opening | removal(who: Size)

// An offer of Undo, which would go back to `earlier` and `shares`. `case` headed the page then.
pub data Offer { key number: Int, undoes: Undoable, earlier: Dispute, shares: Shares, case: Case? }

pub var offers: List<Offer> = []
var offers_made = 0

// While a removal can be undone, Undo would keep every name, claim and share that's on the page.
tested claim every offer in @offers {
  if offer.undoes is :removal(who) {
    offer.earlier.claimants[..who] == @current.claimants[..who]
      and offer.earlier.claimants[who + 1..] == @current.claimants[who..]
      and offer.shares.fields[..who] == @proposal.fields[..who]
      and offer.shares.fields[who + 1..] == @proposal.fields[who..]
  }
}

// While an opening can be undone, there's no share on the page for Undo to take away.
tested claim every offer in @offers {
  if offer.undoes == :opening { @proposal.is_empty() }
}

pub fn open(case: Case) {
  claim @headed == Headed.opened(case)
  claim not @is_pouring
  claim every offer in old @offers { @offers.has(offer) == (offer.undoes == :opening) }
  claim @proposal.is_empty() and @proposal.amounts == @headed.dispute.amounts()
  claim if old @headed.case is none or not old @proposal.is_empty() {
    @offers.last()?.earlier == old @headed.dispute and @offers.last()?.shares == old @proposal
  }

  @offers.retain(offer => offer.undoes == :opening)
  if @named_case is none or not @proposal.is_empty() { @offers.push(new_offer(:opening)) }
  head_with(case)
  @proposal = Shares.empty(@current.amounts())
  choose_pair(none)
}

// Saving calls this directly, since it neither makes an offer nor ends one, and keeps the shares.
pub fn head_with(case: Case) {
  claim @headed == Headed.opened(case)
  claim not @is_pouring
  claim @offers == old @offers and @proposal == old @proposal

  stop_pouring()
  @headed = Headed.opened(case)
}

// An offer to come back to what's on the page now.
fn new_offer(undoes: Undoable) -> Offer {
  @offers_made += 1
  Offer { number: @offers_made, undoes, earlier: @current, shares: @proposal, case: @named_case }
}

pub fn withdraw(offer: Offer) { @offers.retain(other => other != offer) }

// The press on Undo may itself have ended the offer, by entering a figure that was being typed.
pub fn undo(offer: Offer) {
  claim if (old @offers).has(offer) {
    @headed.dispute == offer.earlier and @proposal == offer.shares and not @is_pouring
  }

  claim if not (old @offers).has(offer) { @headed == old @headed and @proposal == old @proposal }

  if not @offers.has(offer) { return }
  stop_pouring()
  change(it => it = offer.earlier)
  change_shares(it => it = offer.shares)

  // A case that was opened over shares may have the very same claimants as the one that's back.
  if @named_case != offer.case { @headed.choose_again(cases.saved) }
}

// A change to the saved cases, in this tab or another, never touches the names or the figures.
pub fn follow_saved_cases() {
  claim @headed.dispute == old @headed.dispute

  @headed.follow(cases.saved)
}

fn change(make_change: fn(edit Dispute)) {
  var dispute = copy @current
  make_change(edit dispute)
  if dispute.claimants != @current.claimants { @offers.clear() }
  @headed.revise(dispute, cases.saved)
}

spec fn differs_only_in_estate(before: Headed, after: Headed) -> Bool {
  after.dispute.claimants == before.dispute.claimants and after.case == before.case
}

pub fn set_estate(estate: Int) {
  claim @headed.dispute.estate == min(max(estate, 0), @headed.dispute.total())
  claim differs_only_in_estate(old @headed, @headed)
  claim not @is_pouring
  claim @offers == old @offers and @proposal == old @proposal

  stop_pouring()
  change(it => it.set_estate(estate))
}

pub fn rename(who: Size, name: Str) {
  claim @headed.dispute.claimants[who].name == name
  claim @headed.dispute.amounts() == old @headed.dispute.amounts()
  claim @headed.dispute.estate == old @headed.dispute.estate
  claim @offers.is_empty() or @headed.dispute.claimants == old @headed.dispute.claimants
  claim @proposal == old @proposal

  change(it => it.rename(who, name))
}

pub fn set_amount(who: Size, amount: Amount) {
  estate = @current.estate
  change_amount(who, amount)
  tell_if_lowered(estate)
}

// This and `drop_claimant` leave the toast to their callers, since a proof can't see past one.
fn change_amount(who: Size, amount: Amount) {
  spec before = old @headed.dispute
  claim @headed.dispute.amounts() == before.amounts().with_item_at(who, amount)
  claim @headed.dispute.estate == min(before.estate, @headed.dispute.total())
  claim not @is_pouring
  claim @offers.is_empty() or @headed.dispute.claimants == before.claimants
  claim @proposal.amounts == (old @proposal.amounts).with_item_at(who, amount)

  stop_pouring()
  change(it => it.set_amount(who, amount))
  change_shares(it => it.set_amount(who, amount))
}

pub fn add_claimant() {
  spec before = old @headed.dispute
  claim before.claimants.is_prefix_of(@headed.dispute.claimants)
  claim @headed.dispute.claimants.size == min(before.claimants.size + 1, max_claimants)
  claim @headed.dispute.estate == before.estate
  claim not @is_pouring
  claim @offers.is_empty() or @headed.dispute.claimants == before.claimants

  stop_pouring()
  if not @current.can_add() { return }
  change(it => it.add())
  newcomer = @current.claimants[@current.claimants.size - 1]
  change_shares(it => it.add(newcomer.amount))
}

pub fn remove_claimant(who: Size) {
  if not @current.can_remove() or who >= @current.claimants.size { return }
  estate = @current.estate
  drop_claimant(who)
  tell_if_lowered(estate)
}

fn drop_claimant(who: Size) {
  spec before = old @headed.dispute
  claim @headed.dispute.claimants == before.claimants.without(who)
  claim @headed.dispute.estate == min(before.estate, @headed.dispute.total())
  claim not @is_pouring
  claim @offers is [offer] and offer.undoes == :removal(who) and offer.earlier == before
  claim @offers[0].shares == old @proposal
  claim @proposal.fields == (old @proposal.fields).without(who)

  stop_pouring()
  offer = new_offer(:removal(who))
  change(it => it.remove(who))
  prove @headed.dispute.claimants == before.claimants.without(who)
  prove @headed.dispute.estate == min(before.estate, @headed.dispute.total())
  spec headed_then = @headed
  change_shares(it => it.remove(who))
  prove @headed == headed_then
  prove @proposal.fields == (old @proposal.fields).without(who)
  @offers.push(offer)
}

fn tell_if_lowered(earlier_estate: Int) {
  if @current.estate < earlier_estate {
    toasts.show("The estate is now {@current.estate.with_commas()}, which is all that is claimed.")
  }
}

fn change_shares<E>(make_change: fn(edit Shares) fails E) {
  stop_pouring()
  var changed = copy @proposal
  make_change(edit changed)
  if changed.fields != @proposal.fields {
    @offers.clear()
    @chosen_pair = none
  }

  if changed != @proposal { @settlement = none }
  @proposal = changed
}

// Changing the shares never changes a name, a claim, the estate or the heading. It ends every
// offer.
pub fn set_share(who: Size, field: Fraction?) {
  claim @headed == old @headed and not @is_pouring
  claim @offers.is_empty() or @proposal.fields == old @proposal.fields
  claim if fails {
    @proposal == old @proposal and @offers == old @offers
  } else {
    @proposal.fields == (old @proposal.fields).with_item_at(who, field)
  }

  change_shares(it => it.set(who, field))
}

pub fn fill_shares(rule: Rule) {
  claim @headed == old @headed and not @is_pouring
  claim @offers.is_empty() or @proposal.fields == old @proposal.fields
  claim @proposal == Shares.awarded(@headed.dispute.divided_by(rule))

  change_shares(it => it = Shares.awarded(@current.divided_by(rule)))
}

pub fn clear_shares() {
  claim @headed == old @headed and not @is_pouring
  claim @offers.is_empty() or @proposal.fields == old @proposal.fields
  claim @proposal.is_empty()

  change_shares(it => it = Shares.empty(@current.amounts()))
}

pub fn choose_pair(pair: Pair?) {
  @chosen_pair = pair
  @settlement = none
}

// The pair whose working is shown.
pub fn heard_pair(division: Division) -> Pair { @chosen_pair else loudest_pair(division) }

// The press may itself have entered a figure that was being typed, so this looks at the shares
// afresh.
pub fn settle() {
  claim @headed == old @headed
  claim @proposal.fields == old @proposal.fields or (@offers.is_empty() and not @is_pouring)

  :exact(division) = @proposal.balance(@current.estate) else return
  pair = heard_pair(division)
  objection = objection_in(division, pair) else return
  change_shares(it => it.settle(division, pair)) catch _ {
    @settlement = :too_fine
    return
  }

  @settlement = :made(objection)
}

// Pours from where the estate is now, or from empty if it's full.
pub fn start_pouring() {
  spec before = old @headed.dispute
  claim @headed.dispute.estate == if before.estate == before.total() { 0 } else { before.estate }
  claim differs_only_in_estate(old @headed, @headed)
  claim @is_pouring
  claim @offers == old @offers and @proposal == old @proposal

  if @current.estate == @current.total() { change(it => it.set_estate(0)) }
  @is_pouring = true
}

pub fn stop_pouring() { @is_pouring = false }

// One frame of pouring. It never changes a claim or the heading, and never lowers the estate.
pub fn pour_to(level: Int) {
  spec before = old @headed.dispute
  claim differs_only_in_estate(old @headed, @headed)
  claim @headed.dispute.estate >= before.estate
  claim if before.estate <= level <= before.total() { @headed.dispute.estate == level }
  claim @offers == old @offers and @proposal == old @proposal

  if level > @current.estate { change(it => it.set_estate(level)) }
}
