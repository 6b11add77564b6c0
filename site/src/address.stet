// Keeps the dispute in the page's address, so that a reload or a link comes back to it.
import browser
import json
import router
import widgets/toasts
import ./classics
import ./dispute { Dispute }
import ./study

// The dispute that the address holds. One that holds none stands for the opening case.
pub fn linked() -> Dispute? {
  text = router.query("case") else return classics.opening.dispute
  json.try_decode<Dispute>(text)
}

// This comes before the task that writes over the link.
task report_a_damaged_link {
  if linked() is none {
    toasts.show(
      "That link’s case couldn’t be read, so here is the opening case.",
      kind: :warning,
      duration: 10s,
    )
  }
}

task follow_the_dispute {
  restart on study.current

  catch_up()
}

// Browsers limit how often a page may change its address, so this rests after each change.
action catch_up() {
  skip if running

  while linked() != study.current {
    write()
    await sleep(400ms)
  }
}

fn write() {
  if linked() != study.current { router.replace("?case={json.encode(study.current)}") }
}

pub action copy_link() {
  skip if running

  study.stop_pouring()
  write()
  if await Clipboard.write(window.location.href) {
    toasts.show("Copied a link to this case.")
  } else {
    toasts.show("This browser wouldn’t copy. The link is in its address bar.", kind: :warning)
  }
}
