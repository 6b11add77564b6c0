// The switch by the four cards.
import test_tabs { BrowserTab, css, open_tab, wait }
import ./helpers { awards_shown, crowded_link, enter, fields, number_in, offers_shown, save_as }
import ./vessels { Rule }

with test_tabs

const switch = "Whole coins"

fn open_in_coins(address: Str = "/") -> BrowserTab {
  tab = open_tab(address)
  tab.click(switch)
  tab
}

fn coins_shown(tab: BrowserTab, rule: Rule) -> List<Int> {
  tab.texts(css(".rule-{rule.name} .coins > .exact"))
    .map(text => text.replace(",", "").to_int() else panic("{text} isn't whole"))
}

test "the cards give whole coins, beside any exact award that differs, until it's turned off" {
  tab = open_tab("/")
  cards = tab.texts(css(".rule-card"))
  expect not tab.is_checked(switch)
  tab.click(switch)
  expect awards_shown(tab, :proportional) == ["33 (33 1/3)", "67 (66 2/3)", "100"]
  expect awards_shown(tab, :equal_awards) == ["67 (66 2/3)", "67 (66 2/3)", "66 (66 2/3)"]
  expect awards_shown(tab, :equal_losses) == ["0", "50", "150"]
  expect awards_shown(tab, :talmud) == ["50", "75", "75"]
  tab.click(switch)
  expect tab.texts(css(".rule-card")) == cards
}

test "the coins follow the estate, from empty to full" {
  tab = open_in_coins()
  enter(tab, "Estate", "100")
  expect coins_shown(tab, :proportional) == [17, 33, 50]
  expect coins_shown(tab, :equal_losses) == [0, 0, 100]
  expect coins_shown(tab, each(Rule.equal_awards, Rule.talmud)) == [34, 33, 33]
  enter(tab, "Estate", "0")
  expect Rule.all.all(rule => awards_shown(tab, rule) == ["0", "0", "0"])
  enter(tab, "Estate", "600")
  expect Rule.all.all(rule => awards_shown(tab, rule) == ["100", "200", "300"])
}

test "a fine fraction has no decimal beside its coins, but keeps it in the sentence" {
  tab = open_in_coins()
  enter(tab, "Claim of C", "301")
  expect awards_shown(tab, :proportional)
    == ["33 (33 167/601)", "67 (66 334/601)", "100 (100 100/601)"]
  expect tab.texts(css(".reading"))[0] == "Everyone is paid 200/601 ≈ 0.33 of their claim."
}

test "a whole award that's adjusted stays beside its coins too" {
  tab = open_in_coins()
  enter(tab, "Claim of A", "25")
  enter(tab, "Claim of B", "75")
  enter(tab, "Estate", "150")
  expect awards_shown(tab, :talmud) == ["13 (12 1/2)", "38 (37 1/2)", "99 (100)"]
}

test "the switch outlasts an opening, but not a reload" {
  tab = open_in_coins()
  tab.click("Open Jacob’s four sons, estate of 120")
  expect tab.is_checked(switch)
  expect coins_shown(tab, :proportional) == [58, 29, 19, 14]
  expect coins_shown(tab, :talmud) == [55, 30, 20, 15]
  wait(1s)
  tab.reload()
  expect not tab.is_checked(switch)
  expect awards_shown(tab, :proportional) == ["57 3/5", "28 4/5", "19 1/5", "14 2/5"]
}

test "the table, the sentences and the shares that are filled in stay exact" {
  tab = open_in_coins()
  expect tab.texts(css(".comparison tbody td:nth-child(4) .exact"))
    == ["66 2/3", "66 2/3", "66 2/3"]
  expect tab.texts(css(".rule-equal_awards .reading"))
    == ["Everyone gets 66 2/3, or their whole claim if that is less."]
  tab.click("Fill in Equal awards")
  expect fields(tab, "Share") == ["66 2/3", "66 2/3", "66 2/3"]
}

test "the switch ends no offer of Undo, and doesn't stop the pouring" {
  tab = open_tab("/")
  tab.set_frame_rate(10)
  tab.click("Remove C")
  tab.click(switch)
  expect offers_shown(tab) == ["Removed Third wife."]
  tab.click("Undo")
  expect fields(tab, "Name") == ["First wife", "Second wife", "Third wife"]
  expect tab.is_checked(switch) and coins_shown(tab, :equal_awards) == [67, 67, 66]
  tab.click("Pour")
  for _ in 0..2 {
    wait(1s)
    tab.click(switch)
    expect tab.is_visible("Pause")
  }

  wait(7s)
  expect tab.value("Estate") == "600" and coins_shown(tab, :talmud) == [100, 200, 300]
}

test "all through a pour, each card pays out the estate and takes back no coin" {
  tab = open_in_coins(each("/", crowded_link()))
  tab.set_frame_rate(2)
  tab.click("Pour")
  var earlier = Rule.all.map(rule => coins_shown(tab, rule))
  for _ in 0..10 {
    wait(500ms)
    now = Rule.all.map(rule => coins_shown(tab, rule))
    expect now != earlier
    for card, coins in now {
      expect "{coins.sum()}" == tab.value("Estate")
      for who, count in coins { expect count >= earlier[card][who] }
    }

    earlier = now
  }
}

// All that the page shows or keeps, apart from the awards on the four cards.
fn all_else(tab: BrowserTab) -> List<Text> {
  wait(1s)
  tab.click("Copy link")
  link = tab.copied() else panic("no link was copied")
  stored = tab.stored(:local, "saved-cases") else panic("no case was saved")
  water = number_in(tab, ".rule-equal_awards .who-2 .water", "height")
  tab.texts(css(".case-strip, .reading, .chapter"))
    + fields(tab, "Name")
    + fields(tab, "Claim")
    + fields(tab, "Share")
    + offers_shown(tab)
    + [tab.value("Estate"), tab.address(), link, stored, "{water}"]
}

test "the switch changes nothing else, and no link or saved case holds it" {
  tab = open_tab("/")
  enter(tab, "Claim of C", "301")
  save_as(tab, "Kept")
  tab.click("Fill in Proportional")
  tab.click("Open Kept, estate of 200")
  expect offers_shown(tab) == ["This cleared your shares."]
  if each(true, false) { tab.click("Undo") }
  before = all_else(tab)
  for _ in 0..3 {
    tab.click(switch)
    expect all_else(tab) == before
  }

  save_as(tab, "Kept in coins")
  other = open_tab(tab.address())
  expect not other.is_checked(switch)
  other.click("Open Kept in coins, estate of 200")
  expect tab.is_checked(switch) and not other.is_checked(switch)
}

test "eight claimants' coins fit a phone, a tablet and a desk" {
  tab = open_in_coins(crowded_link())
  tab.resize(each(320, 360, 820, 1280), 740)
  expect awards_shown(tab, :proportional)[1] == "698,113 (698,112 4,177,879/4,500,045)"
  expect not tab.overflows_horizontally(css("html"))
  for rule in Rule.all {
    expect not tab.overflows_horizontally(css(".rule-{rule.name} dl"))
  }
}
