// The work that's on the page, the case that heads it, the ways to change them, and Undo.
import widgets/toasts
import ./address
import ./amounts { Amount, max_claimants }
import ./balance { balance_of }
import ./cases
import ./division { Division }
import ./fraction { Fraction }
import ./garment { Pair }
import ./heading { Case, Headed, differs_only_in_estate, differs_only_in_shares }
import ./objections { Objection, loudest_pair, objection_in }
import ./shelf { SavedCase }
import ./vessels { Rule }
import ./work { Work }

var headed = Headed.guessed(address.start(), cases.saved)
pub live work = @headed.work
pub live current = @headed.work.dispute
pub live shares = @headed.work.shares
pub live named_case = @headed.case
pub var is_pouring = false

// The pair that the student has chosen since the shares last changed.
var chosen_pair: Pair? = none

pub type Settlement = made(Objection) | too_fine

// What came of the last press on "Let them settle", until the shares, a claim or the pair changes.
pub var settlement: Settlement? = none

pub type Undoable = opening | removal(who: Size)

// An offer of Undo, which would go back to `earlier`. `case` headed the page then.
pub data Offer { key number: Int, undoes: Undoable, earlier: Work, case: Case? }

pub var offers: List<Offer> = []
var offers_made = 0

// While a removal can be undone, Undo would keep every name, claim and share that's on the page.
tested claim every offer in @offers {
  if offer.undoes is :removal(who) {
    offer.earlier.dispute.claimants[..who] == @current.claimants[..who]
      and offer.earlier.dispute.claimants[who + 1..] == @current.claimants[who..]
      and offer.earlier.shares[..who] == @shares[..who]
      and offer.earlier.shares[who + 1..] == @shares[who..]
  }
}

// While an opening can be undone, there's no share on the page for Undo to take away.
tested claim every offer in @offers {
  if offer.undoes == :opening { not @work.has_shares() }
}

// This doesn't go through `change`, which would guess at the heading, and end the offer for an
// earlier opening.
pub fn open(case: Case) {
  claim @headed == Headed.opened(case) and not @work.has_shares()
  claim not @is_pouring
  claim every offer in old @offers { @offers.has(offer) == (offer.undoes == :opening) }
  claim if old @headed.case is none or old @headed.work.has_shares() {
    @offers.last()?.earlier == old @headed.work
  }

  stop_pouring()
  @offers.retain(offer => offer.undoes == :opening)
  if @named_case is none or @work.has_shares() { @offers.push(new_offer(:opening)) }
  @headed = Headed.opened(case)
  choose_pair(none)
}

// Heads the page with the case that was just saved. That neither makes an offer nor ends one.
pub fn entitle(title: Str) {
  claim @named_case == Case.saved(SavedCase { title, dispute: @current })
  claim not @is_pouring
  claim @offers == old @offers and @work == old @headed.work

  stop_pouring()
  @headed.entitle(title)
}

// An offer to come back to what's on the page now.
fn new_offer(undoes: Undoable) -> Offer {
  @offers_made += 1
  Offer { number: @offers_made, undoes, earlier: @work, case: @named_case }
}

pub fn withdraw(offer: Offer) { @offers.retain(other => other != offer) }

// The press on Undo may itself have ended the offer, by entering a figure that was being typed.
pub fn undo(offer: Offer) {
  claim if (old @offers).has(offer) { @work == offer.earlier and not @is_pouring }
  claim if not (old @offers).has(offer) { @headed == old @headed }

  if not @offers.has(offer) { return }
  stop_pouring()
  change(it => it = offer.earlier)

  // A case that was opened over shares may have the very same claimants as the one that's back.
  if @named_case != offer.case { @headed.choose_again(cases.saved) }
}

// A change to the saved cases, in this tab or another, never touches the names or the figures.
pub fn follow_saved_cases() {
  claim @work == old @headed.work

  @headed.follow(cases.saved)
}

fn change<E>(make_change: fn(edit Work) fails E) {
  var changed = copy @work
  make_change(edit changed)
  has_new_shares = changed.shares != @shares
  if has_new_shares or changed.dispute.claimants != @current.claimants { @offers.clear() }
  if has_new_shares { @chosen_pair = none }
  if has_new_shares or changed.dispute.amounts() != @current.amounts() { @settlement = none }
  @headed.revise(changed, cases.saved)
}

pub fn set_estate(estate: Int) {
  claim @current.estate == min(max(estate, 0), @current.total())
  claim differs_only_in_estate(old @headed, @headed)
  claim not @is_pouring and @offers == old @offers

  stop_pouring()
  change(it => it.set_estate(estate))
}

pub fn rename(who: Size, name: Str) {
  spec before = old @headed.work.dispute
  claim @current.claimants[who].name == name
  claim @current.amounts() == before.amounts() and @current.estate == before.estate
  claim @offers.is_empty() or @current.claimants == before.claimants
  claim @shares == old @headed.work.shares

  change(it => it.rename(who, name))
}

pub fn set_amount(who: Size, amount: Amount) {
  estate = @current.estate
  change_amount(who, amount)
  tell_if_lowered(estate)
}

// This and `drop_claimant` leave the toast to their callers, since a proof can't see past one.
fn change_amount(who: Size, amount: Amount) {
  spec before = old @headed.work.dispute
  claim @current.amounts() == before.amounts().with_item_at(who, amount)
  claim @current.estate == min(before.estate, @current.total())
  claim not @is_pouring
  claim @offers.is_empty() or @current.claimants == before.claimants

  stop_pouring()
  change(it => it.set_amount(who, amount))
}

pub fn add_claimant() {
  spec before = old @headed.work.dispute
  claim before.claimants.is_prefix_of(@current.claimants)
  claim @current.claimants.size == min(before.claimants.size + 1, max_claimants)
  claim @current.estate == before.estate
  claim not @is_pouring
  claim @offers.is_empty() or @current.claimants == before.claimants

  stop_pouring()
  if @current.can_add() { change(it => it.add_claimant()) }
}

pub fn remove_claimant(who: Size) {
  if not @current.can_remove() or who >= @current.claimants.size { return }
  estate = @current.estate
  drop_claimant(who)
  tell_if_lowered(estate)
}

fn drop_claimant(who: Size) {
  spec before = old @headed.work.dispute
  claim @current.claimants == before.claimants.without(who)
  claim @current.estate == min(before.estate, @current.total())
  claim @shares == (old @headed.work.shares).without(who)
  claim not @is_pouring
  claim @offers is [offer] and offer.undoes == :removal(who) and offer.earlier == old @headed.work

  stop_pouring()
  offer = new_offer(:removal(who))
  change(it => it.remove_claimant(who))
  @offers.push(offer)
}

fn tell_if_lowered(earlier_estate: Int) {
  if @current.estate < earlier_estate {
    toasts.show("The estate is now {@current.estate.with_commas()}, which is all that is claimed.")
  }
}

pub fn set_share(who: Size, field: Fraction?) {
  claim differs_only_in_shares(old @headed, @headed) and not @is_pouring
  claim @offers.is_empty() or @shares == old @headed.work.shares
  claim if fails {
    @shares == old @headed.work.shares and @offers == old @offers
  } else {
    @shares == (old @headed.work.shares).with_item_at(who, field)
  }

  stop_pouring()
  change(it => it.set_share(who, field))
}

pub fn fill_shares(rule: Rule) {
  claim differs_only_in_shares(old @headed, @headed) and not @is_pouring
  claim @offers.is_empty() or @shares == old @headed.work.shares
  claim every who, share in @shares { share == @current.divided_by(rule).award(who) }

  stop_pouring()
  change(it => it.fill_shares(rule))
}

pub fn clear_shares() {
  claim differs_only_in_shares(old @headed, @headed) and not @is_pouring
  claim @offers.is_empty() or @shares == old @headed.work.shares
  claim not @work.has_shares()

  stop_pouring()
  change(it => it.clear_shares())
}

pub fn choose_pair(pair: Pair?) {
  @chosen_pair = pair
  @settlement = none
}

// The pair whose working is shown.
pub fn heard_pair(division: Division) -> Pair { @chosen_pair else loudest_pair(division) }

// The press may itself have entered a figure that was being typed, so this looks at the shares
// afresh.
pub fn settle() {
  claim differs_only_in_shares(old @headed, @headed)
  claim @shares == old @headed.work.shares or (@offers.is_empty() and not @is_pouring)

  :exact(division) = balance_of(@work) else return
  pair = heard_pair(division)
  objection = objection_in(division, pair) else return
  stop_pouring()
  change(it => it.settle(division, pair)) catch _ {
    @settlement = :too_fine
    return
  }

  @settlement = :made(objection)
}

// Pours from where the estate is now, or from empty if it's full.
pub fn start_pouring() {
  spec before = old @headed.work.dispute
  claim @current.estate == if before.estate == before.total() { 0 } else { before.estate }
  claim differs_only_in_estate(old @headed, @headed)
  claim @is_pouring and @offers == old @offers

  if @current.estate == @current.total() { change(it => it.set_estate(0)) }
  @is_pouring = true
}

pub fn stop_pouring() { @is_pouring = false }

// One frame of pouring. It never changes a claim or the heading, and never lowers the estate.
pub fn pour_to(level: Int) {
  spec before = old @headed.work.dispute
  claim differs_only_in_estate(old @headed, @headed)
  claim @current.estate >= before.estate
  claim if before.estate <= level <= before.total() { @current.estate == level }
  claim @offers == old @offers

  if level > @current.estate { change(it => it.set_estate(level)) }
}
