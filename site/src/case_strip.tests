import sim { always }
import test_tabs { BrowserTab, css, open_tab, wait }
import ./helpers { awards_shown, enter, save_as }

with test_tabs

const no_case = "A case of your own."

const three_wives = "The three wives. "
  + "A man dies, owing his three wives marriage contracts of 100, 200 and 300 zuz."

// The title, and any story after it.
fn heading(tab: BrowserTab) -> Text { tab.texts(css(".case-strip > p")).join("|") }

// Waits until the address holds the case.
fn reload(tab: BrowserTab) {
  wait(1s)
  tab.reload()
}

// Saves one set of claims at two estates, and opens the older case.
fn open_small_estate() -> BrowserTab {
  tab = open_tab("/")
  enter(tab, "Claim of A", "150")
  enter(tab, "Estate", "100")
  save_as(tab, "Small estate")
  enter(tab, "Estate", "500")
  save_as(tab, "Large estate")
  tab.click("Open Small estate, estate of 100")
  tab
}

test "cases with the same claims each open under their own title" {
  tab = open_small_estate()
  expect heading(tab) == "Small estate" and tab.value("Estate") == "100"
  expect awards_shown(tab, :talmud) == ["33 1/3", "33 1/3", "33 1/3"]
  tab.click("Open Large estate, estate of 500")
  expect heading(tab) == "Large estate"
  expect awards_shown(tab, :talmud) == ["100", "150", "250"]
}

test "the heading stays while the estate is typed and poured" {
  tab = open_small_estate()
  tab.set_frame_rate(10)
  always(
    () => heading(tab) == "Small estate",
    () => {
      enter(tab, "Estate", "500")
      tab.click("Pour")
      wait(4s)
    },
  )

  expect tab.value("Estate") == "650"
}

test "a reload prefers the case with this very estate, and then the newest" {
  tab = open_small_estate()
  reload(tab)
  expect heading(tab) == "Small estate"
  enter(tab, "Estate", "300")
  expect heading(tab) == "Small estate"
  reload(tab)
  expect heading(tab) == "Large estate"
  expect awards_shown(tab, :talmud) == ["75", "100", "125"]
}

test "a changed claim loses the title, and changing it back finds it" {
  tab = open_small_estate()
  enter(tab, "Claim of A", "160")
  expect heading(tab) == no_case
  enter(tab, "Claim of A", "150")
  expect heading(tab) == "Small estate"
}

test "deleting the case that's named passes the heading to another with its claims" {
  tab = open_small_estate()
  expect heading(tab) == "Small estate"
  tab.click("Delete Small estate")
  expect heading(tab) == "Large estate" and tab.value("Estate") == "100"
  wait(1s)
  tab.click("Delete Large estate")
  expect heading(tab) == no_case
}

test "a classic case that's saved goes by its new title, with no story, until a reload" {
  tab = open_tab("/")
  save_as(tab, "Lesson one")
  save_as(tab, "Lesson two")
  expect heading(tab) == "Lesson two"
  tab.click("Open Lesson one, estate of 200")
  expect heading(tab) == "Lesson one"
  tab.click("Open The three wives, estate of 200")
  expect heading(tab) == three_wives
  tab.click("Open Lesson one, estate of 200")
  reload(tab)
  expect heading(tab) == three_wives
}
