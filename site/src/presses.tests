import test_tabs { BrowserTab, css, wait }
import ./helpers { Pointer, fields, open_touch_tab, stroke, stroke_slider }

with test_tabs

type Way = press_slider | drag_slider | press_chart | pour

fn move_estate(tab: BrowserTab, way: Way, pointer: Pointer) {
  match way {
    :press_slider => stroke_slider(tab, pointer, 0.99, 0.99)
    :drag_slider => stroke_slider(tab, pointer, 1.0 / 3.0, 0.5)
    :press_chart => stroke(tab, pointer, css(".growth"), 420.0, 420.0, 180.0)
    :pour => stroke(tab, pointer, css(".pour"), 20.0, 20.0, 20.0)
  }

  wait(1s)
}

test "however the estate is moved, a figure that's being typed counts as if it had been left" {
  set_time_limit(120s)
  (field, text) = each(
    ("Claim of C", "150"),
    ("Claim of C", "900"),
    ("Claim of C", "0"),
    ("Share of A", "50"),
    ("Share of A", "101"),
  )

  way = Way.all[each(0..Way.all.size)]
  pointer = each(Pointer.finger, Pointer.mouse)
  outcomes = [true, false].map(is_left_first => {
    tab = open_touch_tab()
    tab.set_frame_rate(4)
    tab.type(field, text)
    if is_left_first { tab.focus("Name of A") }
    move_estate(tab, way, pointer)
    expect tab.value("Estate") != "200"
    outcome = (
      tab.value("Estate"),
      fields(tab, "Claim"),
      fields(tab, "Share"),
      tab.texts(css(".marks, .gap, .toast, #notices")),
    )

    tab.close()
    outcome
  })

  expect outcomes[0] == outcomes[1]
}
