import test_tabs { css, open_tab }
import ./amounts { Amount }
import ./helpers {
  awards_shown, dispute_of, enter, estates_up_to, in_lowest_terms, link_to, number_in, uneven_link,
}

with test_tabs

test "the page opens on the Mishnah's three wives, with an estate of 200" {
  tab = open_tab("/")
  expect tab.texts(css(".rule-talmud dt")) == ["First wife", "Second wife", "Third wife"]
  expect awards_shown(tab, :proportional) == ["33 1/3", "66 2/3", "100"]
  expect awards_shown(tab, :equal_awards) == ["66 2/3", "66 2/3", "66 2/3"]
  expect awards_shown(tab, :equal_losses) == ["0", "50", "150"]
  expect awards_shown(tab, :talmud) == ["50", "75", "75"]
}

test "each card says what its water level means" {
  tab = open_tab("/")
  expect tab.texts(css(".reading")) == [
    "Everyone is paid 1/3 of their claim.",
    "Everyone gets 66 2/3, or their whole claim if that is less.",
    "Everyone loses 150, or their whole claim if that is less.",
    "Everyone gets 75, or half their claim if that is less.",
  ]

  for (estate, reading) in [
    (0, "There is nothing to divide."),
    (300, "Everyone gets exactly half their claim."),
    (450, "Everyone loses 50, or half their claim if that is less."),
    (600, "Every claim is paid in full."),
  ] {
    tab.type("Slide the estate", "{estate}")
    expect tab.texts(css(".rule-talmud .reading")) == [reading]
  }
}

test "each card reads its level rightly just below half the claims, and just above" {
  tab = open_tab(uneven_link(7))
  expect awards_shown(tab, :proportional) == ["14/15", "4 1/5", "1 13/15"]
  expect tab.texts(css(".reading")) == [
    "Everyone is paid 7/15 of their claim.",
    "Everyone gets 2 1/2, or their whole claim if that is less.",
    "Everyone loses 3, or their whole claim if that is less.",
    "Everyone gets 4, or half their claim if that is less.",
  ]

  tab.type("Slide the estate", "8")
  expect tab.texts(css(".reading")) == [
    "Everyone is paid 8/15 of their claim.",
    "Everyone gets 3, or their whole claim if that is less.",
    "Everyone loses 2 1/2, or their whole claim if that is less.",
    "Everyone loses 4, or half their claim if that is less.",
  ]
}

test "a fine fraction gets a decimal, and stays exact" {
  tab = open_tab("/")
  enter(tab, "Claim of C", "301")
  expect awards_shown(tab, :proportional)
    == ["33 167/601 ≈ 33.28", "66 334/601 ≈ 66.56", "100 100/601 ≈ 100.17"]
  expect tab.texts(css(".reading"))[0] == "Everyone is paid 200/601 ≈ 0.33 of their claim."
  expect awards_shown(tab, :talmud) == ["50", "75", "75"]
  expect tab.count(css(".roughly")) == 4
}

test "hundredths aren't fine, but anything finer is" {
  tab = open_tab(uneven_link(1))
  enter(tab, "Claim of A", "87")
  expect awards_shown(tab, :proportional) == ["87/100", "9/100", "1/25"]
  enter(tab, "Claim of A", "88")
  expect awards_shown(tab, :proportional) == ["88/101 ≈ 0.87", "9/101 ≈ 0.09", "4/101 ≈ 0.04"]
}

test "a part of a claim that rounds to 1.00 is still given as its true fraction" {
  tab = open_tab("/")
  tab.type("Slide the estate", "599")
  expect tab.texts(css(".reading"))[0] == "Everyone is paid 599/600 ≈ 1.00 of their claim."
}

test "the part that everyone is paid is a true fraction, with a decimal just if it's fine" (
  one: Amount,
  other: Amount,
) {
  total = Int(one) + other
  tab = open_tab(link_to(dispute_of([one, other], 0)))
  for estate in estates_up_to(total) {
    tab.type("Slide the estate", "{estate}")
    reading = tab.texts(css(".rule-proportional .reading"))[0]
    part = in_lowest_terms(estate, total)
    if estate == 0 or estate == total {
      expect not reading.contains(" of their claim")
    } else if total / total.gcd(estate) <= 100 {
      expect reading == "Everyone is paid {part} of their claim."
    } else {
      decimal = tab.texts(css(".rule-proportional .reading .roughly"))[0].replace("≈ ", "")
      expect reading == "Everyone is paid {part} ≈ {decimal} of their claim."
      expect ((decimal.to_float() else -1.0) - F64(estate) / F64(total)).abs() < 0.005001
    }
  }
}

// The area of a claimant's glass or water, over all its chambers.
fn area(tab: test_tabs.BrowserTab, rule: Rule, who: Int, kind: Str) -> F64 {
  var total = 0.0
  shapes = ".rule-{rule.name} .vessel.who-{who} .{kind}"
  for place in 1..=tab.count(css(shapes)) {
    shape = "{shapes}:nth-of-type({3 * place - if kind == "water" { 1 } else { 0 }})"
    total += number_in(tab, shape, "width") * number_in(tab, shape, "height")
  }

  total
}

test "the glass is drawn to the scale of the claims, and the water to that of the awards" {
  tab = open_tab("/")
  tab.type("Slide the estate", "420")
  zuz = area(tab, :proportional, 0, "glass") / 100.0
  for (rule, awards) in [
    (Rule.proportional, [70.0, 140.0, 210.0]),
    (Rule.equal_awards, [100.0, 160.0, 160.0]),
    (Rule.equal_losses, [40.0, 140.0, 240.0]),
    (Rule.talmud, [50.0, 135.0, 235.0]),
  ] {
    for who, award in awards {
      expect (area(tab, rule, who, "glass") / zuz - 100.0 * F64(who + 1)).abs() < 0.001
      expect (area(tab, rule, who, "water") / zuz - award).abs() < 0.001
    }
  }
}

test "the water and its reading are right when the largest claim isn't the last" {
  tab = open_tab("/")
  tab.click("Open Jacob’s four sons, estate of 120")
  expect tab.texts(css(".rule-talmud .reading"))
    == ["Everyone gets 55, or half their claim if that is less."]
  zuz = area(tab, :talmud, 3, "glass") / 30.0
  for who, award in [55.0, 30.0, 20.0, 15.0] {
    expect (area(tab, :talmud, who, "water") / zuz - award).abs() < 0.001
  }

  surface = number_in(tab, ".rule-talmud .who-0 .water:nth-of-type(2)", "y")
  expect number_in(tab, ".rule-talmud .waterline", "y1") == surface
}
