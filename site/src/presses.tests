// A press that comes straight after typing, while the figure is still in its field.
import test_tabs { BrowserTab, css, open_tab, role, wait }
import ./helpers {
  Pointer, awards_shown, enter, enter_shares, fields, open_touch_tab, stroke, stroke_slider,
}
import ./vessels { Rule }

with test_tabs

// Moving the estate.

type Way = press_slider | drag_slider | press_chart | pour

fn move_estate(tab: BrowserTab, way: Way, pointer: Pointer) {
  match way {
    :press_slider => stroke_slider(tab, pointer, 0.99, 0.99)
    :drag_slider => stroke_slider(tab, pointer, 1.0 / 3.0, 0.5)
    :press_chart => stroke(tab, pointer, css(".growth"), 420.0, 420.0, 180.0)
    :pour => stroke(tab, pointer, css(".pour"), 20.0, 20.0, 20.0)
  }

  wait(1s)
}

test "however the estate is moved, a figure that's being typed counts as if it had been left" {
  set_time_limit(120s)
  (field, text) = each(
    ("Claim of C", "150"),
    ("Claim of C", "900"),
    ("Claim of C", "0"),
    ("Share of A", "50"),
    ("Share of A", "101"),
  )

  way = Way.all[each(0..Way.all.size)]
  pointer = each(Pointer.finger, Pointer.mouse)
  outcomes = [true, false].map(is_left_first => {
    tab = open_touch_tab()
    tab.set_frame_rate(4)
    tab.type(field, text)
    if is_left_first { tab.focus("Name of A") }
    move_estate(tab, way, pointer)
    expect tab.value("Estate") != "200"
    outcome = (
      tab.value("Estate"),
      fields(tab, "Claim"),
      fields(tab, "Share"),
      tab.texts(css(".marks, .gap, .toast, #notices")),
    )

    tab.close()
    outcome
  })

  expect outcomes[0] == outcomes[1]
}

test "a claim that's still being typed takes effect as a finger moves the slider" {
  set_time_limit(120s)
  tab = open_touch_tab(width: each(390, 1024))
  tab.type("Claim of C", "150")
  stroke_slider(tab, :finger, each(0.99, 0.35), 0.99)
  for is_reloaded in [false, true] {
    wait(1s)
    if is_reloaded { tab.reload() }
    expect tab.is_visible("all, 450") and tab.value("Estate") == "450"
    for rule in Rule.all { expect awards_shown(tab, rule) == ["100", "200", "150"] }
  }
}

test "a share that's still being typed takes effect as a finger moves the slider" {
  tab = open_touch_tab()
  tab.type("Share of A", "50")
  stroke_slider(tab, :finger, 0.35, 0.5)
  expect tab.value("Estate") == "300" and tab.is_visible("250 is still to be given out.")
}

test "a claim of 0 is refused as a finger moves the slider" {
  tab = open_touch_tab()
  tab.type("Claim of C", "0")
  stroke_slider(tab, :finger, 0.99, 0.99)
  expect fields(tab, "Claim") == ["100", "200", "300"] and tab.value("Estate") == "600"
  expect tab.is_visible("Claim of C: Value must be greater than or equal to 1.")
}

// Pour and Pause.

test "on a phone, a claim is typed and the next tap pours" {
  tab = open_tab("/")
  tab.resize(390, 800)
  tab.type("Claim of A", "150")
  tab.tap("Pour")
  expect tab.is_visible("Pause") and tab.is_visible("all, 650")
}

test "a claim that's typed during a pour doesn't turn Pause into Pour under the pointer" {
  tab = open_tab("/")
  tab.set_frame_rate(10)
  tab.click("Pour")
  wait(1s)
  tab.type("Claim of C", "350")
  if tab.is_visible("Pause") { tab.click("Pause") }
  estate = tab.value("Estate")
  wait(1s)
  expect tab.value("Estate") == estate
}

test "the button does what it said as it was pressed, whichever field was being typed in" {
  tab = open_tab("/")
  tab.set_frame_rate(10)
  if each(true, false) { tab.click("Pour") }
  wait(1s)
  tab.type(each("Name of A", "Claim of A", "Estate", "Slide the estate"), "50")
  said_pour = tab.is_visible("Pour")
  tab.click(css(".pour"))
  estate = tab.value("Estate")
  wait(1s)
  expect (tab.value("Estate") != estate) == said_pour
}

// Other buttons, and the switch.

test "a press that follows a typed number does just what it would have done after Enter" {
  set_time_limit(120s)
  is_phone = each(true, false)
  (field, number) = each(("Claim of A", "150"), ("Estate", "0"), ("Estate", "137"))
  buttons: List<Text> = [
    "Save case",
    "Remove B",
    "Add a claimant",
    role(:tab, "Equal losses"),
    css(".close-up .pair:nth-child(3)"),
    "Open The contested garment, estate of 100",
  ]

  button = buttons[each(0..buttons.size)]
  screens = [false, true].map(presses_enter => {
    tab = open_tab("/")
    tab.resize(if is_phone { 360 } else { 820 }, 800)
    tab.hover(button)
    tab.type(field, number)
    if presses_enter { tab.press("enter") }
    if is_phone { tab.tap(button) } else { tab.click(button) }
    wait(1s)
    screen = tab.texts(css("main"))
    tab.close()
    screen
  })

  expect screens[0] == screens[1]
}

test "a claim that's turned down as a button is pressed gets a notice that names it" {
  tab = open_tab("/")
  tab.type("Claim of A", each("0", "2.5", "1500000", "1e2"))
  tab.click("Add a claimant")
  expect tab.value("Claim of A") == "100" and tab.count(css(".claimant")) == 4
  expect tab.has_text(role(:alert), "Claim of A")
}

test "a share that's being typed takes effect first, and may leave nothing to settle" {
  tab = open_tab("/")
  enter_shares(tab, ["40", "60", "100"])
  tab.resize(each(360, 1280), 800)
  tab.type("Share of A", "30")
  tab.click("Let them settle")
  expect fields(tab, "Share") == ["30", "60", "100"]
    and tab.is_visible("10 is still to be given out.")
}

test "a button below the section can be pressed straight after typing the share that completes it" {
  tab = open_tab("/")
  is_phone = each(true, false)
  tab.resize(if is_phone { 360 } else { 1280 }, 1600)
  enter_shares(tab, ["40", "60"])
  open = "Open The three wives, estate of 100"
  tab.hover(open)
  tab.type("Share of C", "100")
  if is_phone { tab.tap(open) } else { tab.click(open) }
  expect tab.value("Estate") == "100" and fields(tab, "Share") == ["", "", ""]
  tab.click("Undo")
  expect fields(tab, "Share") == ["40", "60", "100"]
}

test "the switch takes a press that comes straight after a typed claim" {
  switch = "Whole coins"
  tab = open_tab("/")
  tab.resize(360, 800)
  target = each("{switch}", css(".coin-switch"))
  tab.hover(target)

  // The story goes as this takes effect, and all that's below it moves up.
  tab.type("Claim of C", "301")
  if each(true, false) { tab.tap(target) } else { tab.click(target) }
  expect tab.is_checked(switch) and tab.is_focused(switch)
  expect awards_shown(tab, :proportional)[2] == "100 (100 100/601)"
}

// Undo.

test "a claim that's still being typed as Undo is pressed is kept" {
  tab = open_tab("/")
  tab.resize(390, 800)
  enter(tab, "Claim of A", "150")
  tab.click("Open The contested garment, estate of 100")
  tab.type("Claim of B", "70")
  match each(0..3) {
    0 => tab.click("Undo")
    1 => tab.tap("Undo")
    else => tab.press("f8")
  }

  expect not tab.is_visible("Undo") and awards_shown(tab, :talmud) == ["65", "35"]
}

test "a share that's still being typed as Undo is pressed is kept" {
  tab = open_tab("/")
  tab.resize(390, 800)
  tab.click("Remove B")
  tab.type("Share of B", "1/2")
  match each(0..3) {
    0 => tab.click("Undo")
    1 => tab.tap("Undo")
    else => tab.press("f8")
  }

  expect not tab.is_visible("Undo") and fields(tab, "Share") == ["", "1/2"]
}

test "a claim that's typed just before a slip on Remove comes back as it was typed" {
  tab = open_tab("/")
  tab.resize(390, 800)
  tab.type("Claim of B", "250")
  tab.tap("Remove B")
  expect fields(tab, "Claim") == ["100", "300"]
  tab.tap("Undo")
  expect fields(tab, "Claim") == ["100", "250", "300"]
}
