// Plays generated sessions on the page and on a plain model of what README.md says about Undo for
// an opening or a removal.
import test_tabs { BrowserTab, open_tab, wait }
import ./dispute { letter }
import ./helpers { enter, fields, offers_shown, save_as }

with test_tabs

type Step =
  | open_sons
  | remove(u8)
  | undo
  | add
  | rename(u8)
  | change_claim(u8)
  | retype_claim(u8)
  | move_estate(u8)
  | change_share(u8)
  | clear_shares
  | save
  | let_offers_lapse

// So few steps take less than the ten seconds that an offer lasts.
type Steps = List<Step> where it.size <= 8

data Work { names: List<Text>, amounts: List<Int>, shares: List<Int?>, estate: Int }
data Offer { notice: Text, earlier: Work }

// No case is deleted here, so there's never more than one offer.
data Model { work: Work, offer: Offer? = none }

const replaced = "This replaced your unsaved claims."
const cleared = "This cleared your shares."

const sons = Work {
  names: ["Reuben", "Simeon", "Levi", "Judah"],
  amounts: [120, 60, 40, 30],
  shares: [none, none, none, none],
  estate: 120,
}

fn play(step: Step, tab: BrowserTab, edit model: Model) {
  earlier = model.work
  size = earlier.names.size
  has_shares = earlier.shares.any(share => share is not none)
  match step {
    :open_sons => {
      if model.offer?.notice != replaced and model.offer?.notice != cleared { model.offer = none }
      if has_shares { model.offer = Offer { notice: cleared, earlier } }
      if tab.is_visible("A case of your own.") { model.offer = Offer { notice: replaced, earlier } }
      tab.click("Open Jacob’s four sons, estate of 120")
      model.work = sons
    }
    :remove(pick) => if size > 2 {
      who = Int(pick) % size
      tab.click("Remove {letter(who)}")
      name = model.work.names.remove(who)
      _ = model.work.amounts.remove(who)
      _ = model.work.shares.remove(who)
      called = if name.is_empty() { "Claimant {letter(who)}" } else { name }
      model.offer = Offer { notice: "Removed {called}.", earlier }
    }
    :undo => if model.offer.take() is some(offer) {
      tab.click("Undo")
      model.work = offer.earlier
    }
    :add => if size < 8 {
      tab.click("Add a claimant")
      model.work.names.push("")
      model.work.amounts.push(earlier.amounts[size - 1])
      model.work.shares.push(none)
      model.offer = none
    }
    :rename(pick) => {
      who = Int(pick) % size
      model.work.names[who] += "x"
      tab.type("Name of {letter(who)}", model.work.names[who])
      model.offer = none
    }
    :change_claim(pick) | :retype_claim(pick) => {
      who = Int(pick) % size
      if step is :change_claim(_) {
        model.work.amounts[who] -= 1
        model.work.shares[who] = earlier.shares[who].map(it => min(it, earlier.amounts[who] - 1))
        model.offer = none
      }

      // The zero makes it a new text, even if it's the same claim.
      enter(tab, "Claim of {letter(who)}", "0{model.work.amounts[who]}")
      tab.focus("Slide the estate")
    }
    :move_estate(estate) => {
      enter(tab, "Estate", "{estate}")
      model.work.estate = estate
    }
    // The share is nothing, the whole claim, or too much.
    :change_share(pick) => {
      who = Int(pick) % size
      share = [earlier.amounts[who], 0, earlier.amounts[who] + 1][Int(pick) / size % 3]
      enter(tab, "Share of {letter(who)}", "{2 * share}/2")
      if share <= earlier.amounts[who] { model.work.shares[who] = share }
      if model.work != earlier { model.offer = none }
    }
    :clear_shares => {
      tab.click("Clear")
      model.work.shares.fill(none)
      if has_shares { model.offer = none }
    }
    :save => save_as(tab, "Kept")
    :let_offers_lapse => {
      wait(11s)
      model.offer = none
    }
  }

  model.work.estate = min(model.work.estate, model.work.amounts.sum())
}

test "Undo is offered just while it would lose nothing, and gives back what was there" (
  steps: Steps,
) {
  set_time_limit(120s)
  tab = open_tab("/")
  var model = Model { work: sons }

  // Every session starts with a share and an offer, and ends by taking any that still stands.
  start: List<Step> = [:open_sons, :change_share(2), :remove(1)]
  for step in start + steps + [:undo] {
    play(step, tab, edit model)

    // The next press isn't then the second half of a double click.
    wait(600ms)
    expect fields(tab, "Name") == model.work.names
    expect fields(tab, "Claim").filter_map(text => text.to_int()) == model.work.amounts
    expect fields(tab, "Share").map(text => text.to_int()) == model.work.shares
    expect tab.value("Estate") == "{model.work.estate}"
    expect offers_shown(tab) == if model.offer is some(offer) { [offer.notice] } else { [] }
  }
}
