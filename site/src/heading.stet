// Which case the page is headed with. The figures can't tell, since cases may share all of them.
import ./classics { Classic }
import ./dispute { Dispute }
import ./shelf { SavedCase }
import ./work { Work }

pub type Case = classic(Classic) | saved(SavedCase)

fn Case.dispute(self) -> Dispute {
  match self {
    :classic(classic) => classic.dispute
    :saved(saved) => saved.dispute
  }
}

// A student's work, and the case that it goes by. `lost` has the cases that were deleted while they
// headed the page, since the student last opened or saved one.
pub type Headed { pub readonly work: Work, pub readonly case: Case?, lost: List<SavedCase> }
  // The heading never names a case whose names or claims differ from those on the page.
  claim if @case is some(case) { case.dispute().claimants == @work.dispute.claimants }

pub spec fn have_same_heading(before: Headed, after: Headed) -> Bool {
  after.case == before.case and after.lost == before.lost
}

pub spec fn differs_only_in_estate(before: Headed, after: Headed) -> Bool {
  after.work.dispute.claimants == before.work.dispute.claimants
    and after.work.shares == before.work.shares
    and have_same_heading(before, after)
}

pub spec fn differs_only_in_shares(before: Headed, after: Headed) -> Bool {
  after.work.dispute == before.work.dispute and have_same_heading(before, after)
}

pub fn Headed.opened(case: Case) -> Headed {
  claim result.case == case and result.work == Work(case.dispute()) and result.lost.is_empty()

  Headed { work: Work(case.dispute()), case, lost: [] }
}

pub fn Headed.guessed(take work: Work, saved: [SavedCase]) -> Headed {
  claim result.case == likeliest(work.dispute, saved) and result.work == work
  claim result.lost.is_empty()

  Headed { case: likeliest(work.dispute, saved), work, lost: [] }
}

// For when the dispute has just been saved under `title`.
pub fn Headed.entitle(edit self, title: Str) {
  claim @case == Case.saved(SavedCase { title, dispute: @work.dispute })
  claim @work == old @work and @lost.is_empty()

  @case = :saved(SavedCase { title, dispute: @work.dispute })
  @lost.clear()
}

pub fn Headed.revise(edit self, take work: Work, saved: [SavedCase]) {
  claim @work == work and @lost == old @lost

  // Moving the estate never changes the heading, and nor does changing a share.
  claim @case
    == if work.dispute.claimants == old @work.dispute.claimants {
      old @case
    } else {
      likeliest(work.dispute, saved)
    }

  if work.dispute.claimants != @work.dispute.claimants { @case = likeliest(work.dispute, saved) }
  @work = work
}

pub fn Headed.choose_again(edit self, saved: [SavedCase]) {
  claim @case == likeliest(@work.dispute, saved) and @work == old @work and @lost == old @lost

  @case = likeliest(@work.dispute, saved)
}

// For when the saved cases have changed, in any tab. A heading stays for as long as its case is
// there, unless a lost case has come back, since that heading was guessed without it.
pub fn Headed.follow(edit self, saved: [SavedCase]) {
  spec is_there = old @case is some(case) and (if case is :saved(it) { saved.has(it) })
  spec is_one_back = any case in old @lost { saved.has(case) }
  claim @work == old @work
  claim @case
    == if is_there and not is_one_back { old @case } else { likeliest(@work.dispute, saved) }
  claim every case: SavedCase {
    @lost.has(case)
      == (not saved.has(case) and ((old @lost).has(case) or old @case == Case.saved(case)))
  }

  var must_choose = @case is none or @lost.any(case => saved.has(case))
  @lost.retain(case => not saved.has(case))
  if @case is some(:saved(case)) and not saved.has(case) {
    @lost.push(case)
    must_choose = true
  }

  if must_choose { @case = likeliest(@work.dispute, saved) }
}

// `saved` has the newest first.
fn likeliest(dispute: Dispute, saved: [SavedCase]) -> Case? {
  spec best = if result is some(case) { fit(case.dispute(), dispute) } else { 0 }
  claim (result is none) == (best == 0)
  claim every classic in classics.all { fit(classic.dispute, dispute) <= best }
  claim every case in saved { fit(case.dispute, dispute) <= best }

  // A tie goes to a classic case, and then to the newest.
  claim if result is some(:classic(classic)) { classics.all.has(classic) }
  claim if result is some(:saved(case)) {
    saved.first_where(it => fit(it.dispute, dispute) == best) == case
      and every classic in classics.all { fit(classic.dispute, dispute) < best }
  }

  if first_case(saved, it => it == dispute) is some(case) { return case }
  first_case(saved, it => it.claimants == dispute.claimants)
}

// A case fits only if it has exactly these names and claims, and fits best at this very estate.
spec fn fit(candidate: Dispute, dispute: Dispute) -> Int {
  if candidate.claimants != dispute.claimants { return 0 }
  if candidate.estate == dispute.estate { 2 } else { 1 }
}

fn first_case(saved: [SavedCase], fits: fn(Dispute) -> Bool) -> Case? {
  if classics.all.first_where(it => fits(it.dispute)) is some(classic) { return :classic(classic) }
  :saved(try saved.first_where(it => fits(it.dispute)))
}
