import json
import test_tabs { BrowserTab, css, open_blank_tab }
import ./amounts { Amount, Estate }
import ./dispute { Claimant, Dispute, letter }
import ./notation { read_share }
import ./vessels { Rule }
import ./work { Work }

// Any claims that the limits allow, for a test to have generated.
pub type Claims = List<Amount> where 2 <= it.size <= 8

// A dispute whose claimants have no names.
pub fn dispute_of(amounts: [Amount], estate: Estate) -> Dispute {
  claimants = amounts.map(amount => Claimant { name: "", amount })
  Dispute.of(claimants, estate) else panic("the test's dispute isn't valid")
}

pub fn work_of(amounts: [Amount], estate: Estate, shares: [Str]) -> Work {
  var work = Work(dispute_of(amounts, estate))
  for who, text in shares { work.set_share(who, read_share(text)) }
  work
}

pub fn open_touch_tab(address: Str = "/", width: Int = 390, height: Int = 800) -> BrowserTab {
  tab = open_blank_tab()
  tab.add_touch_screen()
  tab.resize(width, height)
  tab.visit(address)
  tab
}

// Types in a field and presses Enter.
pub fn enter(tab: BrowserTab, field: Str, text: Str) {
  tab.type(field, text)
  tab.press("enter")
}

pub fn enter_shares(tab: BrowserTab, texts: [Str]) {
  for who, text in texts { enter(tab, "Share of {letter(who)}", text) }
}

pub type Pointer = finger | mouse

// Presses at one point of `target`, drags to `to` if that's elsewhere, and lets go.
pub fn stroke(tab: BrowserTab, pointer: Pointer, target: Str, from: F64, to: F64, y: F64) {
  match pointer {
    :finger => {
      tab.finger_down(target, from, y)
      if to != from { tab.finger_move(target, to, y) }
      tab.finger_up()
    }
    :mouse => {
      tab.point_at(target, from, y)
      tab.pointer_down()
      if to != from { tab.point_at(target, to, y) }
      tab.pointer_up()
    }
  }
}

// Here `from` and `to` are parts of the slider's length.
pub fn stroke_slider(tab: BrowserTab, pointer: Pointer, from: F64, to: F64) {
  slider = tab.bounding_box("Slide the estate")
  stroke(
    tab,
    pointer,
    "Slide the estate",
    slider.width * from,
    slider.width * to,
    slider.height / 2.0,
  )
}

pub fn save_as(tab: BrowserTab, title: Str) {
  tab.click("Save case")
  enter(tab, "Title", title)
}

// What's in each claimant's "Name", "Claim" or "Share" field.
pub fn fields(tab: BrowserTab, label: Str) -> List<Text> {
  List.filled_by(tab.count(css(".claimant")), who => tab.value("{label} of {letter(who)}"))
}

// The title above the claims, without any story.
pub fn title_shown(tab: BrowserTab) -> Text { tab.texts(css(".case-strip strong")).join("|") }

// The titles under "Your cases".
pub fn saved_titles(tab: BrowserTab) -> List<Text> { tab.texts(css(".saved h3")) }

// What each toast says before its Undo button.
pub fn offers_shown(tab: BrowserTab) -> List<Text> {
  var notices = List<Text>()
  for text in tab.texts(css(".toast")) {
    if text.cut_text(" Undo") is (notice, some(_)) { notices.push(notice) }
  }

  notices
}

pub fn awards_shown(tab: BrowserTab, rule: Rule) -> List<Text> {
  tab.texts(css(".rule-{rule.name} dd"))
}

pub fn number_in(tab: BrowserTab, selector: Str, attribute: Str) -> F64 {
  tab.attribute(css(selector), attribute)?.to_float() else panic("{attribute} isn't a number")
}

// The letters of those whom each rule favors, on a case's card.
pub fn favored_shown(tab: BrowserTab, card: Str) -> List<Text> {
  List.filled_by(4, rule => {
    var letters = ""
    for who in 0..8 {
      seal = css("{card} .favors:nth-of-type({2 * rule + 2}) .who-{who}")
      if tab.count(seal) > 0 { letters.add(tab.attribute(seal, "aria-label") else "?") }
    }

    letters
  })
}

// Full, nearly full, half, nearly empty and empty.
pub fn estates_up_to(total: Int) -> List<Int> { [total, total - 1, total / 2, 1, 0] }

// As the page writes a fraction that's between 0 and 1.
pub fn in_lowest_terms(over: Int, under: Int) -> Text {
  common = over.gcd(under)
  "{(over / common).with_commas()}/{(under / common).with_commas()}"
}

pub fn link_to(dispute: Dispute) -> Text { "/?case={json.encode(dispute)}" }

// The address of a case in which a slip gives a different figure. Its claims are 2, 9 and 4, so the
// largest is in the middle and the total is odd.
pub fn uneven_link(estate: Estate) -> Text { link_to(dispute_of([2, 9, 4], estate)) }

// The address of a case with eight long names, large claims and long fractions.
pub fn crowded_link() -> Text {
  amounts: List<Amount> = [1_000_000, 999_983, 3, 750_019, 999_983, 41, 500_009, 250_007]
  claimants = amounts.map(amount => Claimant { name: "The heirs of Yehoshua ben Gamla", amount })
  link_to(Dispute.of(claimants, 3_141_593) else panic("the test's dispute isn't valid"))
}
