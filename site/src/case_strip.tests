import sim { always }
import test_tabs { BrowserTab, css, open_tab, wait }
import ./helpers { awards_shown, enter, save_as }

with test_tabs

const no_case = "A case of your own."

const three_wives = "The three wives. "
  + "A man dies, owing his three wives marriage contracts of 100, 200 and 300 zuz."

// The title, and any story after it.
fn heading(tab: BrowserTab) -> Text { tab.texts(css(".case-strip > p")).join("|") }

// Waits until the address holds the case.
fn reload(tab: BrowserTab) {
  wait(1s)
  tab.reload()
}

// Saves one set of claims at two estates, and opens the older case.
fn open_small_estate() -> BrowserTab {
  tab = open_tab("/")
  enter(tab, "Claim of A", "150")
  enter(tab, "Estate", "100")
  save_as(tab, "Small estate")
  enter(tab, "Estate", "500")
  save_as(tab, "Large estate")
  tab.click("Open Small estate, estate of 100")
  tab
}

test "cases with the same claims each open under their own title" {
  tab = open_small_estate()
  expect heading(tab) == "Small estate" and tab.value("Estate") == "100"
  expect awards_shown(tab, :talmud) == ["33 1/3", "33 1/3", "33 1/3"]
  tab.click("Open Large estate, estate of 500")
  expect heading(tab) == "Large estate"
  expect awards_shown(tab, :talmud) == ["100", "150", "250"]
}

test "the heading stays while the estate is typed and poured" {
  tab = open_small_estate()
  tab.set_frame_rate(10)
  always(
    () => heading(tab) == "Small estate",
    () => {
      enter(tab, "Estate", "500")
      tab.click("Pour")
      wait(4s)
    },
  )

  expect tab.value("Estate") == "650"
}

test "a reload prefers the case with this very estate, and then the newest" {
  tab = open_small_estate()
  reload(tab)
  expect heading(tab) == "Small estate"
  enter(tab, "Estate", "300")
  expect heading(tab) == "Small estate"
  reload(tab)
  expect heading(tab) == "Large estate"
  expect awards_shown(tab, :talmud) == ["75", "100", "125"]
}

test "a changed claim loses the title, and changing it back finds it" {
  tab = open_small_estate()
  enter(tab, "Claim of A", "160")
  expect heading(tab) == no_case
  enter(tab, "Claim of A", "150")
  expect heading(tab) == "Small estate"
}

test "deleting the case that's named passes the heading to another with its claims" {
  tab = open_small_estate()
  expect heading(tab) == "Small estate"
  tab.click("Delete Small estate")
  expect heading(tab) == "Large estate" and tab.value("Estate") == "100"
  wait(1s)
  tab.click("Delete Large estate")
  expect heading(tab) == no_case
}

test "a classic case that's saved goes by its new title, with no story, until a reload" {
  tab = open_tab("/")
  save_as(tab, "Lesson one")
  save_as(tab, "Lesson two")
  expect heading(tab) == "Lesson two"
  tab.click("Open Lesson one, estate of 200")
  expect heading(tab) == "Lesson one"
  tab.click("Open The three wives, estate of 200")
  expect heading(tab) == three_wives
  tab.click("Open Lesson one, estate of 200")
  reload(tab)
  expect heading(tab) == three_wives
}

test "a heading that was guessed stays too, however the estate moves" {
  set_time_limit(120s)
  tab = open_small_estate()
  reload(tab)
  tab.set_frame_rate(10)
  always(
    () => heading(tab) == "Small estate",
    () => {
      tab.type("Slide the estate", "500")
      tab.click("Pour")
      wait(4s)
      tab.click("Pour")
      wait(13s)
      tab.click(css(".growth"))
    },
  )

  expect tab.value("Estate") == "338"
}

test "deleting some other case, or undoing that, leaves a guessed heading alone" {
  tab = open_small_estate()
  save_as(tab, "Spare")
  enter(tab, "Estate", "500")
  reload(tab)
  enter(tab, "Estate", "100")
  always(
    () => heading(tab) == "Large estate",
    () => {
      tab.click("Delete Spare")
      tab.click("Undo")
    },
  )
}

test "undoing a deletion chooses again, unless a case has been opened since" {
  tab = open_small_estate()
  tab.click("Delete Small estate")
  tab.click("Undo")
  expect heading(tab) == "Small estate"
  wait(1s)
  tab.click("Delete Small estate")
  tab.click("Open Large estate, estate of 500")
  enter(tab, "Estate", "100")
  tab.click("Undo")
  expect heading(tab) == "Large estate"
}

test "undoing a deletion in another tab chooses again too" {
  (tab, other) = (open_small_estate(), open_tab("/"))
  other.click("Delete Small estate")
  expect heading(tab) == "Large estate"
  other.click("Undo")
  expect heading(tab) == "Small estate"
}

test "a case that Undo brings back names claims that had no title" {
  tab = open_tab("/")
  enter(tab, "Claim of A", "150")
  save_as(tab, "Tuesday")
  enter(tab, "Claim of A", "160")
  tab.click("Delete Tuesday")
  enter(tab, "Claim of A", "150")
  expect heading(tab) == no_case
  tab.click("Undo")
  expect heading(tab) == "Tuesday"
}

test "another tab's save names claims that had no title, and never renames a case" {
  (tab, other) = (open_tab("/"), open_tab("/"))
  enter(tab, "Claim of A", "150")
  enter(other, "Claim of A", "150")
  expect heading(tab) == no_case
  save_as(other, "Theirs")
  expect heading(tab) == "Theirs"
  save_as(tab, "Mine")
  save_as(other, "Newest")
  expect heading(tab) == "Mine" and heading(other) == "Newest"
}

test "a case that the browser won't keep doesn't head the page" {
  tab = open_small_estate()
  tab.set_storage_full(true)
  save_as(tab, "Lost")
  expect heading(tab) == "Small estate"
  tab.set_storage_full(false)
  tab.click("Save")
  expect heading(tab) == "Lost"
}

test "unsaved claims that Undo brings back don't keep the opened case's title" {
  tab = open_small_estate()
  enter(tab, "Claim of A", "160")
  tab.click("Open Large estate, estate of 500")
  tab.click("Undo")
  expect heading(tab) == no_case and tab.value("Claim of A") == "160"
}

test "cases and links in the format that's already out there open under their titles" {
  small = `{"claimants":[{"name":"Leah","amount":30},{"name":"","amount":70}],"estate":10}`
  large = `{"claimants":[{"name":"Leah","amount":30},{"name":"","amount":70}],"estate":90}`
  shelf = `{"cases":[{"title":"Large","dispute":LARGE},{"title":"Small","dispute":SMALL}]}`
  tab = open_tab("/")
  tab.store(:local, "saved-cases", shelf.replace("LARGE", large).replace("SMALL", small))
  tab.visit("/?case={small}")
  expect heading(tab) == "Small"
  tab.click("Open Large, estate of 90")
  expect heading(tab) == "Large" and awards_shown(tab, :talmud) == ["25", "65"]
  expect heading(open_tab("/?case={small}", browser: "friend")) == no_case
}

test "a story is true above an estate that isn't its source's" {
  tab = open_tab("/")
  tab.click("Open The contested garment, estate of 100")
  enter(tab, "Estate", "140")
  expect heading(tab)
    == "The contested garment. "
      + "Two hold a garment. At a worth of 100, one claims all of it, and the other half."
  expect awards_shown(tab, :talmud) == ["95", "45"]
  tab.click("Open Jacob’s four sons, estate of 120")
  enter(tab, "Estate", "140")
  expect heading(tab)
    == "Jacob’s four sons. Four sons hold deeds to 120, 60, 40 and 30: "
      + "all, a half, a third and a quarter of an estate of 120."
}
