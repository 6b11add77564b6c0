// Pours the estate in, a frame at a time. It's kept out of study.stet so that it can't assign to
// the work, and has to go through that file's functions.
import ./heading { Headed, differs_only_in_estate }
import ./offers
import ./study

// How long it takes to pour from an empty estate to a full one.
const pouring_ms = 12_000.0

pub var is_on = false

// Pours from where the estate is now, or from empty if it's full.
pub fn start() {
  spec before = old study.headed.work.dispute
  claim study.headed.work.dispute.estate
    == if before.estate == before.total() { 0 } else { before.estate }
  claim differs_only_in_estate(old study.headed, study.headed)
  claim @is_on and offers.standing == old offers.standing

  if study.current.estate == study.current.total() { study.set_estate(0) }
  @is_on = true
}

pub fn stop() { @is_on = false }

task pour {
  run while @is_on

  // It changes the work and the heading only by `pour_to`. These are all of heading.stet's ways to
  // make or change a Headed.
  claim never uses Headed.revise except [study.pour_to]
  claim never uses Headed.opened
  claim Headed.guessed never called
  claim Headed.follow never called
  claim never uses Headed.entitle
  claim never uses Headed.choose_again

  total = study.current.total()
  var poured = F64(study.current.estate)
  var last_frame = await Window.next_frame()
  while study.current.estate < total {
    now = await Window.next_frame()

    // A hidden tab gets no frames, and shouldn't jump ahead when it's shown again.
    poured += F64(total) * min(now - last_frame, 100.0) / pouring_ms
    last_frame = now
    study.pour_to(poured.to_int_clamped(0, total))
  }

  stop()
}
