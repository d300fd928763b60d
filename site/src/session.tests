import test_tabs { BrowserTab, css, open_tab, role, wait }
import ./page_steps { choose, counts, hand_field, heading, load, open_field, set_limit, subtitle }

with test_tabs

fn call_hal_new(tab: BrowserTab) {
  tab.click("Review Hal, Hoag")
  choose(tab, "2 galaxies, 1 new")
  tab.click("Accept")
}

test "the field and its decisions are there after a reload, and what was undone isn't" {
  tab = open_field()
  call_hal_new(tab)
  tab.click("Accept")
  tab.click("Undo")
  tab.reload()
  expect subtitle(tab).starts_with("marks.csv") and counts(tab) == "2 1 4 3"
}

test "work that was saved before distortions were kept with it still opens" {
  tab = open_field()
  call_hal_new(tab)
  saved = tab.stored(:local, "work") else ""
  (before, some(_)) = saved.cut_text(`,"sure_sigmas"`) else panic("the limit is saved")
  tab.store(:local, "work", before + `,"sure_sigmas":3,"own_offset":{"east":6,"north":8}}}`)
  tab.reload()
  expect counts(tab) == "2 1 4 3" and tab.is_visible("Your offset")
}

test "work on the first field is kept too" {
  tab = open_tab("/")
  tab.click("Start")
  tab.click("Accept")
  tab.reload()
  expect tab.is_visible("1 of 12 settled")
}

test "another field starts with no decisions, after a warning" {
  tab = open_field()
  call_hal_new(tab)
  tab.click("Invent a field")
  tab.click("A crowded cluster")
  tab.click("Cancel")
  expect counts(tab) == "2 1 4 3"
  load(tab, hand_field)
  expect counts(tab) == "1 2 4 2"
    and tab.is_disabled("Undo")
    and heading(tab) == "Set aside for review"
  tab.reload()
  expect counts(tab) == "1 2 4 2"
}

test "two tabs share the work, and neither can undo the other's" {
  first = open_field()
  second = open_tab("/")
  second.click("Start")
  call_hal_new(first)
  second.click("Accept")
  wait(1s)
  expect counts(first) == "2 0 4 3" and counts(second) == "2 0 4 3"
  expect first.is_disabled("Undo")

  second.click("Invent a field")
  second.click("A crowded cluster")
  second.click("Leave it")
  wait(1s)
  expect subtitle(first).starts_with("A crowded cluster") and counts(first) == counts(second)
  expect heading(first) == "Set aside for review"
}

test "another tab's decisions aren't taken up when its field couldn't be saved" {
  first = open_field()
  second = open_tab("/")
  second.set_storage_full(true)
  load(second, hand_field)
  second.set_storage_full(false)
  call_hal_new(second)
  wait(1s)
  expect counts(second) == "2 1 4 3" and counts(first) == "1 2 4 2"
}

test "a field can be worked on when it can't be saved" {
  tab = open_tab("/")
  tab.set_storage_full(true)
  load(tab, hand_field)
  call_hal_new(tab)
  expect counts(tab) == "2 1 4 3"
}

test "a damaged field gives way to the first one, without its decisions" {
  tab = open_field()
  call_hal_new(tab)
  tab.store(:local, "field", (tab.stored(:local, "field") else "").replace("dec", "deck"))
  tab.reload()
  expect tab.is_visible("0 of 12 settled")
}

test "a tab whose field couldn't be saved doesn't erase the decisions on the one that was" {
  first = open_field()
  second = open_tab("/")
  second.set_storage_full(true)
  load(second, hand_field)
  second.set_storage_full(false)
  call_hal_new(first)
  call_hal_new(second)
  first.reload()
  expect counts(first) == "2 1 4 3"
}

// The ways in which a tab can be behind what's saved.
type Lapse = frozen | unsaved_field | unsaved_work

test "no change in a tab erases a saved decision that it never saw" {
  set_time_limit(240s)
  (lapse, button) = (each(Lapse.all), each("Accept", "Use this", "Undo", "Redo"))
  tab = open_field()
  call_hal_new(tab)
  other_tabs_work = tab.stored(:local, "work")
  tab.click("Undo")

  tab.set_storage_full(lapse != :frozen)
  if lapse == :unsaved_field { load(tab, hand_field) }
  for sigmas in ["2.5", "3.5"] { set_limit(tab, sigmas) }
  tab.click("Undo")
  tab.press("n")
  tab.set_storage_full(false)

  tab.store(:local, "work", other_tabs_work, is_heard: lapse != :frozen)
  tab.click(role(:button, button))
  tab.reload()
  expect tab.texts(css(".queue strong"))[1] == "2 galaxies, 1 new"
}

test "a frozen tab warns of the decisions that it missed before it leaves their field" {
  tab = open_field()
  call_hal_new(tab)
  other_tabs_work = tab.stored(:local, "work")
  tab.click("Undo")
  tab.store(:local, "work", other_tabs_work, is_heard: false)
  for button in each("Load files", "Invent a field/A crowded cluster").split('/') {
    tab.click(button)
  }

  expect tab.has_text(css("dialog"), "will be lost: 1 decision.")
}

test "the first field's work is saved once there's room, or in place of a damaged field" {
  tab = open_tab("/")
  if each(true, false) {
    load(tab, hand_field)
    tab.store(:local, "field", (tab.stored(:local, "field") else "").replace("dec", "deck"))
    tab.reload()
  }

  tab.set_storage_full(true)
  tab.click("Start")
  tab.click("Accept")
  tab.set_storage_full(false)
  tab.click("Accept")
  tab.reload()
  expect tab.is_visible("2 of 12 settled")
}

test "the browser asks before a reload loses decisions on a field that couldn't be saved" {
  tab = open_tab("/")
  tab.set_storage_full(true)
  load(tab, hand_field)
  tab.set_storage_full(false)
  call_hal_new(tab)
  tab.reload()
  expect tab.browser_messages() == ["Leave site?"]
}

test "whichever saves fail, decisions are kept, or else the page warns and asks before they go" {
  set_time_limit(240s)
  (field_fails, first_fails, last_fails) = (each(false, true), each(false, true), each(false, true))
  tab = open_tab("/")
  tab.set_storage_full(field_fails)
  load(tab, hand_field)
  tab.set_storage_full(first_fails)
  call_hal_new(tab)
  tab.set_storage_full(last_fails)
  tab.press("a")

  is_at_risk = field_fails or last_fails
  expect tab.has_text(css("body"), "Export before you leave") == is_at_risk
  tab.reload()
  expect tab.browser_messages().size == Int(is_at_risk)
  expect is_at_risk or counts(tab) == "2 0 4 3"
}

test "another tab's new field doesn't take the place of decisions that couldn't be saved" {
  first = open_field()
  second = open_tab("/")
  first.set_storage_full(true)
  call_hal_new(first)
  first.set_storage_full(false)
  second.click("Invent a field")
  second.click("A crowded cluster")
  wait(1s)
  expect counts(first) == "2 1 4 3" and first.has_text(css("body"), "Export before you leave")
}

test "an offset and a limit that were entered aren't lost without a warning" {
  tab = open_field()
  set_limit(tab, "2")
  tab.type("East, in arcseconds", "5")
  tab.click("Use this")
  tab.click("Invent a field")
  tab.click("A crowded cluster")
  expect subtitle(tab).starts_with("marks.csv")
  expect tab.has_text(css("dialog"), "will be lost: your offset, your match limit.")
}
