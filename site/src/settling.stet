// Which pair of the student's division is being heard, and what came of letting them settle.
import ./balance { balance_of }
import ./division { Division }
import ./garment { Pair }
import ./heading { differs_only_in_shares }
import ./objections { Objection, loudest_pair, objection_in }
import ./offers
import ./pouring
import ./study
import ./work { Work }

// The pair that the student has chosen since the shares last changed.
var chosen_pair: Pair? = none

pub type Settlement = made(Objection) | too_fine

// What came of the last press on "Let them settle", until the shares, a claim or the pair changes.
pub var settlement: Settlement? = none

pub fn choose_pair(pair: Pair?) {
  @chosen_pair = pair
  @settlement = none
}

// The pair whose working is shown.
pub fn heard_pair(division: Division) -> Pair { @chosen_pair else loudest_pair(division) }

// Forgets whatever a change to the work puts out of date. A new name or estate leaves it all.
pub fn follow(before: Work, after: Work) {
  if after.shares != before.shares { choose_pair(none) }
  if after.dispute.amounts() != before.dispute.amounts() { @settlement = none }
}

// The press may itself have entered a figure that was being typed, so this looks at the shares
// afresh.
pub fn settle() {
  claim differs_only_in_shares(old study.headed, study.headed)
  claim study.headed.work.shares == old study.headed.work.shares
    or (offers.standing.is_empty() and not pouring.is_on)

  :exact(division) = balance_of(study.work) else return
  pair = heard_pair(division)
  objection = objection_in(division, pair) else return
  study.settle_shares(division, pair) catch _ {
    @settlement = :too_fine
    return
  }

  @settlement = :made(objection)
}
