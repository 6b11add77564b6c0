// Keeps the dispute and the shares in the page's address, so that a reload or a link comes back to
// them.
import browser
import json
import router
import widgets/toasts
import ./classics
import ./dispute { Dispute }
import ./notation { read_share, write_share }
import ./shares { Shares }
import ./study

pub data Link { dispute: Dispute, shares: Shares }

live on_the_page = Link { dispute: study.current, shares: study.proposal }

// What the page starts with.
pub fn start() -> Link {
  dispute = classics.opening.dispute
  linked() else Link { dispute, shares: Shares.empty(dispute.amounts()) }
}

// What the address holds, or none if it's damaged.
fn linked() -> Link? {
  dispute = try linked_dispute()
  Link { shares: try linked_shares(dispute), dispute }
}

// An address that holds no dispute stands for the opening case.
fn linked_dispute() -> Dispute? {
  text = router.query("case") else return classics.opening.dispute
  json.try_decode<Dispute>(text)
}

// The address has each field's text, which is held to the same rules as if it had been typed.
fn linked_shares(dispute: Dispute) -> Shares? {
  var shares = Shares.empty(dispute.amounts())
  text = router.query("shares") else return shares
  texts = try json.try_decode<List<Text>>(text)
  if texts.size != shares.fields.size { return none }
  for who, share in texts {
    shares.set(who, read_share(share)) catch _ { return none }
  }

  shares
}

// This comes before the task that writes over the link.
task report_a_damaged_link {
  if linked() is none {
    toasts.show(
      "That link’s case couldn’t be read, so here is the opening case.",
      kind: :warning,
      duration: 10s,
    )
  }
}

task follow_the_page {
  restart on @on_the_page

  catch_up()
}

// Browsers limit how often a page may change its address, so this rests after each change.
action catch_up() {
  skip if running

  while linked() != @on_the_page {
    write()
    await sleep(400ms)
  }
}

fn write() {
  if linked() == @on_the_page { return }
  case = json.encode(study.current)
  if study.proposal.is_empty() {
    router.replace("?case={case}")
  } else {
    router.replace("?case={case}&shares={json.encode(study.proposal.fields.map(write_share))}")
  }
}

pub action copy_link() {
  skip if running

  study.stop_pouring()
  write()
  if await Clipboard.write(window.location.href) {
    toasts.show("Copied a link to this case.")
  } else {
    toasts.show("This browser wouldn’t copy. The link is in its address bar.", kind: :warning)
  }
}
