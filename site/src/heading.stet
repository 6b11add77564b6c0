// Which case the page is headed with. The figures can't tell, since cases may share all of them.
import ./classics { Classic }
import ./dispute { Dispute }
import ./shelf { SavedCase }

pub type Case = classic(Classic) | saved(SavedCase)

fn Case.dispute(self) -> Dispute {
  match self {
    :classic(classic) => classic.dispute
    :saved(saved) => saved.dispute
  }
}

// A dispute, and the case that it goes by. `is_guess` is false if the student opened or saved that
// case, and true if nothing says which one is meant.
pub type Headed { pub readonly dispute: Dispute, pub readonly case: Case?, is_guess: Bool }
  // The heading never names a case whose names or claims differ from those on the page.
  claim if @case is some(case) { case.dispute().claimants == @dispute.claimants }

pub fn Headed.opened(case: Case) -> Headed {
  claim result.case == case and result.dispute == case.dispute() and not result.is_guess

  Headed { dispute: case.dispute(), case, is_guess: false }
}

pub fn Headed.guessed(take dispute: Dispute, saved: [SavedCase]) -> Headed {
  claim result.case == likeliest(dispute, saved) and result.dispute == dispute and result.is_guess

  Headed { case: likeliest(dispute, saved), dispute, is_guess: true }
}

pub fn Headed.revise(edit self, dispute: Dispute, saved: [SavedCase]) {
  claim @dispute == dispute

  // Moving the estate never changes the heading.
  claim if dispute.claimants == old @dispute.claimants {
    @case == old @case and @is_guess == old @is_guess
  } else {
    self == Headed.guessed(dispute, saved)
  }

  if dispute.claimants == @dispute.claimants {
    @dispute = dispute
  } else {
    self = Headed.guessed(dispute, saved)
  }
}

// For when the saved cases have changed. A heading stays for as long as its case is there.
pub fn Headed.follow(edit self, saved: [SavedCase]) {
  spec is_there = old @case is some(case) and (if case is :saved(it) { saved.has(it) })
  claim self == if is_there { old self } else { Headed.guessed(old @dispute, saved) }

  match @case {
    some(:classic(_)) => {}
    some(:saved(case)) if saved.has(case) => {}
    else => self = Headed.guessed(@dispute, saved)
  }
}

// A case that the student opened or saved is left as it is.
pub fn Headed.guess_again(edit self, saved: [SavedCase]) {
  claim self == if old @is_guess { Headed.guessed(old @dispute, saved) } else { old self }

  if @is_guess { self = Headed.guessed(@dispute, saved) }
}

// `saved` has the newest first.
fn likeliest(dispute: Dispute, saved: [SavedCase]) -> Case? {
  spec best = if result is some(case) { fit(case.dispute(), dispute) } else { 0 }
  claim (result is none) == (best == 0)
  claim every classic in classics.all { fit(classic.dispute, dispute) <= best }
  claim every case in saved { fit(case.dispute, dispute) <= best }

  // A tie goes to a classic case, and then to the newest.
  claim if result is some(:classic(classic)) { classics.all.has(classic) }
  claim if result is some(:saved(case)) {
    saved.first_where(it => fit(it.dispute, dispute) == best) == case
      and every classic in classics.all { fit(classic.dispute, dispute) < best }
  }

  if first_case(saved, it => it == dispute) is some(case) { return case }
  first_case(saved, it => it.claimants == dispute.claimants)
}

// A case fits only if it has exactly these names and claims, and fits best at this very estate.
spec fn fit(candidate: Dispute, dispute: Dispute) -> Int {
  if candidate.claimants != dispute.claimants { return 0 }
  if candidate.estate == dispute.estate { 2 } else { 1 }
}

fn first_case(saved: [SavedCase], fits: fn(Dispute) -> Bool) -> Case? {
  if classics.all.first_where(it => fits(it.dispute)) is some(classic) { return :classic(classic) }
  :saved(try saved.first_where(it => fits(it.dispute)))
}
