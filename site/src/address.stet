// Keeps the dispute and the shares in the page's address, so that a reload or a link comes back to
// them.
import browser
import json
import router
import widgets/toasts
import ./classics
import ./dispute { Dispute }
import ./notation { read_share, write_share }
import ./pouring
import ./study
import ./warnings { warn }
import ./work { Work }

// What the page starts with.
pub fn start() -> Work { linked() else Work(classics.opening.dispute) }

// An address that holds no dispute stands for the opening case.
fn linked_dispute() -> Dispute? {
  text = router.query("case") else return classics.opening.dispute
  json.try_decode<Dispute>(text)
}

// What the address holds, or none if it's damaged. It has the text of each share's field, which is
// held to the same rules as if it had been typed.
fn linked() -> Work? {
  var work = Work(try linked_dispute())
  text = router.query("shares") else return work
  texts = try json.try_decode<List<Text>>(text)
  if texts.size != work.shares.size { return none }
  for who, share in texts {
    work.set_share(who, read_share(share)) catch _ { return none }
  }

  work
}

// This comes before the task that writes over the link.
task report_a_damaged_link {
  if linked() is none {
    warn("That link’s case couldn’t be read, so here is the opening case.")
  }
}

task follow_the_page {
  restart on study.work

  catch_up()
}

// Browsers limit how often a page may change its address, so this rests after each change.
action catch_up() {
  skip if running

  while linked() != study.work {
    write()
    await sleep(400ms)
  }
}

fn write() {
  if linked() == study.work { return }
  case = json.encode(study.current)
  if study.work.has_shares() {
    router.replace("?case={case}&shares={json.encode(study.shares.map(write_share))}")
  } else {
    router.replace("?case={case}")
  }
}

pub action copy_link() {
  skip if running

  pouring.stop()
  write()
  if await Clipboard.write(window.location.href) {
    toasts.show("Copied a link to this case.")
  } else {
    warn("This browser wouldn’t copy. The link is in its address bar.", duration: 5s)
  }
}
