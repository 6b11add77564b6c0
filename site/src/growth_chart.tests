import test_tabs { BrowserTab, css, open_tab, role }
import ./helpers { number_in, open_touch_tab, uneven_link }

with test_tabs

// A line's corners, read back as "estate:award". The chart is of claims of 100, 200 and 300.
fn line_shown(tab: BrowserTab, who: Int) -> List<Text> {
  points = tab.attribute(css(".growth .who-{who} polyline"), "points") else ""
  points.words().list().map(point => {
    (x, y) = point.cut(',')
    estate = ((x.to_float() else 0.0) - 20.0) * 600.0 / 500.0
    "{estate.to_fixed(0)}:{(330.0 - (y?.to_float() else 0.0)).to_fixed(0)}"
  })
}

test "the chart draws the chosen rule" {
  tab = open_tab("/")
  expect tab.texts(css(".growth .tick")) == ["award 300", "150", "0", "300", "estate 600"]
  expect line_shown(tab, 1)
    == ["0:0", "150:50", "250:100", "300:100", "350:100", "450:150", "600:200"]
  tab.click(role(:tab, "Equal losses"))
  expect line_shown(tab, 0) == ["0:0", "100:0", "300:0", "600:100"]
}

test "the dots are at the present estate and its awards" {
  tab = open_tab("/")
  tab.type("Slide the estate", "420")
  expect number_in(tab, ".growth .cursor", "x1") == 370.0
  for who, award in [50.0, 135.0, 235.0] {
    expect number_in(tab, ".now.who-{who}", "cx") == 370.0
    expect number_in(tab, ".now.who-{who}", "cy") == 330.0 - award
  }
}

test "the dots follow the chosen rule" {
  tab = open_tab("/")
  tab.click(role(:tab, "Equal losses"))
  for who, award in [0.0, 50.0, 150.0] {
    expect number_in(tab, ".now.who-{who}", "cy") == 330.0 - award
  }
}

test "the halfway marks of odd figures are exact" {
  tab = open_tab(uneven_link(7))
  expect tab.texts(css(".growth .tick")) == ["award 9", "4 1/2", "0", "7 1/2", "estate 15"]
}

test "dragging on the chart moves the estate until the button is let go" {
  tab = open_tab("/")
  chart = css(".growth")
  tab.point_at(chart, 270.0, 100.0)
  tab.pointer_down()
  expect tab.value("Estate") == "300"
  tab.point_at(chart, 550.0, 100.0)
  tab.pointer_up()
  tab.point_at(chart, 100.0, 100.0)
  expect tab.value("Estate") == "600"
}

test "the left button moves the estate, and the right one doesn't" {
  tab = open_tab("/")
  chart = css(".growth")
  tab.point_at(chart, 270.0, 100.0)
  tab.right_click(chart)
  expect tab.value("Estate") == "200"
  tab.point_at(chart, 270.0, 100.0)
  tab.pointer_down()
  expect tab.value("Estate") == "300"
}

test "a finger moves the estate only when it lifts" {
  tab = open_touch_tab(width: 1280)
  tab.finger_down(css(".growth"), 270.0, 100.0)
  expect tab.value("Estate") == "200"
  tab.finger_up()
  expect tab.value("Estate") == "300"
}

test "each letter is beside the end of its line" {
  tab = open_tab("/")
  expect tab.texts(css(".growth .letter")) == ["A", "B", "C"]
  for who, amount in [100.0, 200.0, 300.0] {
    expect number_in(tab, ".growth g.who-{who} circle", "cy") == 330.0 - amount
  }
}

type Gesture = swipe | interrupted | two_fingers | one_rests_as_another_swipes | pinch

test "a touch that isn't a tap never moves the estate, and a tap after it does" {
  tab = open_touch_tab()
  chart = css(".growth")
  tab.finger_down(chart, 420.0, 200.0)
  gesture = Gesture.all[each(0..Gesture.all.size)]
  match gesture {
    :swipe => tab.finger_move(chart, 420.0, 80.0)
    :interrupted => tab.cancel_touch()
    else => {
      tab.finger_down(chart, 120.0, 200.0, finger: 2)
      if gesture == :one_rests_as_another_swipes { tab.finger_move(chart, 120.0, 80.0, finger: 2) }
      if gesture == :pinch { tab.finger_move(chart, 30.0, 200.0, finger: 2) }
      tab.finger_up(finger: 2)
    }
  }

  if gesture != :interrupted { tab.finger_up() }
  expect tab.value("Estate") == "200"
  tab.tap(chart)
  expect tab.value("Estate") == "312"
}
