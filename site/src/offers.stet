// The offers of Undo for an opening or a removal. study.stet makes and ends them, and
// undo_offers.stet shows them.
import ./heading { Case }
import ./study
import ./work { Work }

pub type Undoable = opening | removal(who: Size)

// Undo would go back to `earlier`. `case` headed the page then.
pub data Offer { key number: Int, undoes: Undoable, earlier: Work, case: Case? }

pub var standing: List<Offer> = []
var made = 0

// While a removal can be undone, Undo would keep every name, claim and share that's on the page.
tested claim every offer in @standing {
  if offer.undoes is :removal(who) {
    offer.earlier.dispute.claimants[..who] == study.current.claimants[..who]
      and offer.earlier.dispute.claimants[who + 1..] == study.current.claimants[who..]
      and offer.earlier.shares[..who] == study.shares[..who]
      and offer.earlier.shares[who + 1..] == study.shares[who..]
  }
}

// While an opening can be undone, there's no share on the page for Undo to take away.
tested claim every offer in @standing {
  if offer.undoes == :opening { not study.work.has_shares() }
}

pub fn add(undoes: Undoable, take earlier: Work, take case: Case?) {
  @made += 1
  @standing.push(Offer { number: @made, undoes, earlier, case })
}

pub fn end(offer: Offer) { @standing.retain(other => other != offer) }
pub fn end_removals() { @standing.retain(offer => offer.undoes == :opening) }
pub fn end_all() { @standing.clear() }
