import test_tabs { css, open_tab, role, wait }
import ./helpers { crowded_link }

with test_tabs

test "the slider can be used from further down the page, which stays where it is" {
  tab = open_tab("/")
  tab.click("B and C, unchanged")
  chart = tab.bounding_box(css(".growth"))
  tab.focus("Slide the estate")
  tab.press("right")
  wait(1s)
  expect tab.value("Estate") == "201"
  expect (tab.bounding_box(css(".growth")).y - chart.y).abs() < 1.0
}

test "the most crowded case fits a phone, a tablet and a desk" {
  tab = open_tab(crowded_link())
  tab.resize(each(360, 820, 1280), 740)
  expect tab.count(css(".claimant")) == 8
  expect not tab.overflows_horizontally(css("html"))
  expect not tab.overflows_horizontally(css(".rule-proportional"))
  table = tab.bounding_box(css(".comparison table"))
  expect table.width <= tab.bounding_box(css(".comparison .sheet")).width
}

test "no run of clicks and typing breaks the page" {
  set_time_limit(120s)
  open_tab("/").run_random_steps(120)
}

test "on a phone, a claim is typed and the next tap pours" {
  tab = open_tab("/")
  tab.resize(390, 800)
  tab.type("Claim of A", "150")
  tab.tap("Pour")
  expect tab.is_visible("Pause") and tab.is_visible("all, 650")
}

test "a press that follows a typed number does just what it would have done after Enter" {
  set_time_limit(120s)
  is_phone = each(true, false)
  (field, number) = each(("Claim of A", "150"), ("Estate", "0"), ("Estate", "137"))
  buttons: List<Text> = [
    "Save case",
    "Remove B",
    "Add a claimant",
    role(:tab, "Equal losses"),
    css(".close-up .pair:nth-child(3)"),
    "Open The contested garment, estate of 100",
  ]

  button = buttons[each(0..buttons.size)]
  screens = [false, true].map(presses_enter => {
    tab = open_tab("/")
    tab.resize(if is_phone { 360 } else { 820 }, 800)
    tab.hover(button)
    tab.type(field, number)
    if presses_enter { tab.press("enter") }
    if is_phone { tab.tap(button) } else { tab.click(button) }
    wait(1s)
    screen = tab.texts(css("main"))
    tab.close()
    screen
  })

  expect screens[0] == screens[1]
}
