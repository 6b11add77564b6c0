import test_tabs { BrowserTab, css, open_tab }
import ./amounts { Amount }
import ./helpers { dispute_of, enter, estates_up_to, in_lowest_terms, link_to, open_touch_tab }
import ./vessels { Rule }
import ./wording

with test_tabs

fn row_shown(tab: BrowserTab, place: Int) -> List<Text> {
  tab.texts(css(".comparison tbody tr:nth-child({place}) :is(th, td)"))
}

fn paragraph(tab: BrowserTab) -> Text { tab.texts(css(".comparison hgroup p")).join("|") }

test "a full or an empty estate is said to favor nobody" {
  tab = open_tab("/")
  enter(tab, "Estate", "600")
  expect paragraph(tab) == "The estate pays every claim in full, so no rule favors anyone."
  enter(tab, "Estate", "0")
  expect paragraph(tab) == "There is nothing to divide, so no rule favors anyone."
  enter(tab, "Estate", "599")
  expect paragraph(tab)
    == "The estate could pay everyone 599/600 of their claim, which is the notch on each bar. "
      + "A rule favors whoever it pays more than that."
}

test "no rule is said to favor anyone just when the estate is full or empty" (
  one: Amount,
  other: Amount,
) {
  total = Int(one) + other
  tab = open_tab(link_to(dispute_of([one, other], 0)))
  for estate in estates_up_to(total) {
    tab.type("Slide the estate", "{estate}")
    is_partial = 0 < estate < total
    expect paragraph(tab).ends_with("no rule favors anyone.") == not is_partial
    expect is_partial or tab.count(css(".comparison .favored")) == 0
  }
}

fn times_said(page: Str, words: Str) -> Int { page.split_text(words).list().size - 1 }

// This reads the whole page, so it covers any other sentence that's worded in this way. It leaves
// just the proportional card's, which may have a decimal, to vessel_cards.tests.
test "a part of a claim is only ever given as a true fraction" (one: Amount, other: Amount) {
  total = Int(one) + other
  tab = open_tab(link_to(dispute_of([one, other], 0)))
  for estate in estates_up_to(total) {
    tab.type("Slide the estate", "{estate}")
    on_the_card = tab.texts(css(".rule-proportional .reading"))[0]
    page = tab.texts(css("main"))[0].replace(on_the_card, "")
    mentions = times_said(page, " of their claim")
    expect (mentions > 0) == (0 < estate < total)
    expect times_said(page, " {in_lowest_terms(estate, total)} of their claim") == mentions
  }
}

test "the table has each award, who is favored, and each claimant's best rule" {
  tab = open_tab("/")
  expect tab.texts(css(".comparison hgroup .exact")) == ["1/3"]
  expect row_shown(tab, 1)
    == ["First wife", "100", "33 1/3", "66 2/3 favored", "0", "50 favored", "Equal awards"]
  expect row_shown(tab, 2)
    == ["Second wife", "200", "66 2/3", "66 2/3", "50", "75 favored", "Talmud"]
  expect row_shown(tab, 3)
    == ["Third wife", "300", "100", "66 2/3", "150 favored", "75", "Equal losses"]
}

test "a bar shows the part of the claim that's paid, and its notch what everyone could be paid" {
  tab = open_tab("/")
  cell = ".comparison tbody tr:nth-child(2) td:nth-child(6)"
  expect tab.attribute(css("{cell} .paid"), "style") == "width: 37.5%;"
  expect tab.attribute(css("{cell} .notch"), "style") == "left: 33.33%;"
}

test "rules that tie are all named" {
  tab = open_tab("/")
  enter(tab, "Estate", "100")
  expect row_shown(tab, 1).last() == "Equal awards or Talmud"
  enter(tab, "Estate", "600")
  expect row_shown(tab, 1).last() == "Any rule"
}

test "a sorted table keeps each award with its claimant, as claimants come and go" {
  tab = open_tab("/")
  enter(tab, "Claim of A", "400")
  tab.click("Claim")
  expect row_shown(tab, 3)[..3] == ["First wife", "400", "88 8/9"]
  tab.click("Remove B")
  expect row_shown(tab, 1)[..3] == ["Third wife", "300", "85 5/7"]
  expect tab.count(css(".comparison tbody tr")) == 2
}

test "on an upright tablet, the proportional award has its label, and the bars line up" {
  tab = open_touch_tab(width: each(640, 700, 768))
  cell = ".comparison tbody tr:nth-child(1) td:nth-child(3)"
  expect tab.attribute(css(cell), "data-label") == "Proportional"
  expect tab.texts(css(cell)) == ["33 1/3"]
  bars = tab.bounding_boxes(css(".comparison tbody tr:nth-child(1) .bar"))
  expect bars.size == 4 and bars.all(bar => bar.x == bars[0].x and bar.width == bars[0].width)
  paid = tab.bounding_boxes(css(".comparison tbody tr:nth-child(2) .paid"))
  expect paid[0].x + paid[0].width == paid[1].x + paid[1].width
}

// Widths from a small phone to a desk, with both sides of each place where the layout changes.
fn widths() -> List<Int> {
  List.filled_by(28, step => 320 + 40 * step) + [543, 544, 639, 768, 769, 780, 820, 895, 896, 930]
}

test "at any width, each award has its rule's name, and a claimant's bars can be compared" {
  set_time_limit(120s)
  tab = if each(true, false) { open_touch_tab() } else { open_tab("/") }
  for width in widths() {
    tab.resize(width, 800)
    bars = tab.bounding_boxes(css(".comparison tbody tr:first-child .bar"))
    are_side_by_side = bars[0].y == bars[1].y
    for place, rule in Rule.all {
      bar = bars[place]
      expect (bar.width - bars[0].width).abs() < 1.0
      if are_side_by_side {
        header = tab.bounding_box(css(".comparison th > span", text: wording.title(rule)))
        expect (header.x - bar.x).abs() < 1.0 and bar.y == bars[0].y
      } else {
        // A test can't see the label that the style sheet draws, but only the room that it has.
        cell = css(".comparison tbody tr:first-child td:nth-child({place + 3})")
        expect tab.attribute(cell, "data-label") == wording.title(rule)
        expect bar.x - tab.bounding_box(cell).x > 100.0 and bar.x == bars[0].x
      }
    }
  }
}

// No cell of the table cuts what's in it, and each number keeps to one line.
fn expect_whole_numbers(tab: BrowserTab) {
  expect not tab.overflows_horizontally(css("html, .comparison :is(.data-table, td, .award)"))

  // An award is set at 16 pixels or more, and the parts of its fraction at 11 or more.
  wholes = ".comparison .award .exact:not(:has(.fraction))"
  for (selector, two_lines) in [(wholes, 32.0), (".comparison .award :is(sup, sub)", 22.0)] {
    if tab.count(css(selector)) == 0 { continue }
    expect tab.bounding_boxes(css(selector)).all(box => box.height < two_lines)
  }
}

test "large figures are neither cut nor split" {
  set_time_limit(120s)
  three: List<Amount> = [1_000_000, 999_983, 750_019]
  eight = three + [999_979, 999_961, 999_959, 999_953, 999_931]
  dispute = each(dispute_of(three, 2_000_001), dispute_of(eight, 5_000_001))
  tab = open_touch_tab(link_to(dispute))
  for width in [320, 700, 780, 820, 930] {
    tab.resize(width, 800)
    expect row_shown(tab, 1)[1] == "1,000,000"
    expect_whole_numbers(tab)
    if dispute.claimants.size == 3 {
      expect tab.texts(css(".comparison td:nth-child(3)"))
        == ["727,272 772,728/1,375,001", "727,260 545,463/2,750,002", "545,468 659,083/2,750,002"]
    }
  }
}

// Every digit is equally wide, so these are the longest figures that the limits allow: awards of a
// million, and fractions with seven digits above and below the slash.
test "at any width, no figure within the limits is cut or split" {
  set_time_limit(120s)
  amounts: List<Amount> = [1_000_000, 999_983, 999_979, 999_961, 999_959, 999_953, 999_931, 999_917]

  dispute = dispute_of(amounts, each(5_000_001, 7_999_682, 7_999_683))
  link = link_to(dispute)
  tab = if each(true, false) { open_touch_tab(link) } else { open_tab(link) }
  for width in widths() {
    tab.resize(width, 800)
    expect_whole_numbers(tab)
  }
}
