import test_tabs { BrowserTab, css, wait }
import ./helpers { fields, open_touch_tab }

with test_tabs

type Way = press_slider | drag_slider | press_chart | pour

fn move_estate(tab: BrowserTab, way: Way, by_finger: Bool) {
  length = tab.bounding_box("Slide the estate").width
  (target, from, to, y) = match way {
    :press_slider => (css(".scale input"), length - 2.0, length - 2.0, 14.0)
    :drag_slider => (css(".scale input"), length / 3.0, length / 2.0, 14.0)
    :press_chart => (css(".growth"), 420.0, 420.0, 180.0)
    :pour => (css(".pour"), 20.0, 20.0, 20.0)
  }

  if by_finger {
    tab.finger_down(target, from, y)
    if to != from { tab.finger_move(target, to, y) }
    tab.finger_up()
  } else {
    tab.point_at(target, from, y)
    tab.pointer_down()
    if to != from { tab.point_at(target, to, y) }
    tab.pointer_up()
  }

  wait(1s)
}

test "however the estate is moved, a figure that's being typed counts as if it had been left" {
  set_time_limit(120s)
  (field, text) = each(
    ("Claim of C", "150"),
    ("Claim of C", "900"),
    ("Claim of C", "0"),
    ("Share of A", "50"),
    ("Share of A", "101"),
  )

  way = Way.all[each(0..Way.all.size)]
  by_finger = each(true, false)
  outcomes = [true, false].map(is_left_first => {
    tab = open_touch_tab()
    tab.set_frame_rate(4)
    tab.type(field, text)
    if is_left_first { tab.focus("Name of A") }
    move_estate(tab, way, by_finger)
    expect tab.value("Estate") != "200"
    outcome = (
      tab.value("Estate"),
      fields(tab, "Claim"),
      fields(tab, "Share"),
      tab.texts(css(".marks, .gap, .toast, #notices")),
    )

    tab.close()
    outcome
  })

  expect outcomes[0] == outcomes[1]
}
