import test_tabs { BrowserTab, css, open_tab }
import ./commands
import ./page_steps { choose, counts, heading, open_field }

with test_tabs

test "the doubtful groups are settled in turn, and the figures follow" {
  tab = open_field()
  expect tab.texts(css(".queue strong")) == ["Marked twice?", "A loose fit"]
  expect tab.texts(css(".queue small")) == ["Flo, Gus, Fornax", "Hal, Hoag"]
  tab.click("Start")
  tab.click("Accept")
  expect heading(tab) == "A loose fit" and counts(tab) == "1 1 4 2"
  expect tab.is_visible("and 1 known blend")
  expect tab.texts(css(".choice small"))
    == ["Hal is Hoag (4.0\u{2033}, 3.6σ)", "Hal is new · Hoag wasn't marked"]

  choose(tab, "2 galaxies, 1 new")
  expect counts(tab) == "1 1 4 2"
  tab.click("Accept")
  expect counts(tab) == "2 0 4 3"
  expect tab.is_visible("This field has 2 new galaxies.") and tab.is_visible("2 of 2 settled")
  expect tab.texts(css(".queue strong")) == ["One known galaxy", "2 galaxies, 1 new"]
}

test "the close-up has east on the left, and joins what the chosen reading does" {
  tab = open_field()
  tab.click("Start")
  x_of = ["Flo", "Fornax", "Gus"].map(
    name => (tab.attribute(css("text", text: name), "x") else "").to_float()?.round()
  )

  // The marks are 8 arcseconds apart, with a margin of 4.1 on each side, in 380 pixels.
  expect x_of == [some(96.0), some(190.0), some(284.0)]
  expect tab.attribute(css(".error.reference"), "r")?.to_float()?.round() == 14.0
  expect tab.count(css(".bond")) == 2
  choose(tab, "3 galaxies, 2 new")
  expect tab.count(css(".bond")) == 0
}

test "a double click accepts only one group" {
  tab = open_field()
  tab.click("Start")
  tab.double_click("Accept")
  expect counts(tab) == "1 1 4 2"
}

test "a choice that wasn't accepted is dropped, and a skipped group comes round again" {
  tab = open_field()
  tab.click("Start")
  choose(tab, "3 galaxies, 2 new")
  tab.click("Next group")
  tab.click("Accept")
  expect heading(tab) == "Marked twice?" and counts(tab) == "1 1 5 2"
  expect tab.texts(css(".choice:has(:checked) strong")) == ["One known galaxy"]
}

test "a settled group can be settled differently" {
  tab = open_field()
  tab.click("Review Hal, Hoag")
  tab.click("Accept")
  tab.click("Previous group")
  expect tab.is_disabled("Accept")
  choose(tab, "2 galaxies, 1 new")
  tab.click("Accept")
  expect counts(tab) == "2 1 4 3"
}

test "a finished invented field says what was put in it" {
  tab = open_tab("/")
  tab.click("Start")
  choose(tab, "3 galaxies, 2 new")  // This is wrong, since the first group is one known galaxy.
  for _ in 0..12 { tab.click("Accept") }
  expect tab.texts(css(".conclusion"))
    == ["This field has 14 new galaxies. It was invented with 12."]
}

test "a group can be sorted by hand into a reading that wasn't offered" {
  tab = open_field()
  tab.click("Start")
  tab.click("Sort them by hand")
  tab.type("Galaxy of Fornax", "Galaxy 2")
  expect tab.texts(css(".choice:has(:checked) small"))
    == ["Flo + Gus is new · Fornax wasn't marked"]
  tab.click("Accept")
  expect counts(tab) == "2 1 4 3"
}

test "Undo and Redo show the group that they change" {
  tab = open_field()
  expect tab.is_disabled("Undo")
  tab.click("Start")
  choose(tab, "3 galaxies, 2 new")
  tab.click("Accept")
  tab.click("Undo")
  expect heading(tab) == "Marked twice?" and counts(tab) == "1 2 4 2"
  tab.click("Redo")
  expect counts(tab) == "3 1 4 3" and tab.is_disabled("Redo")
  tab.click("Unsettle")
  expect counts(tab) == "1 2 4 2"
}

test "a review can be done from the keyboard" {
  tab = open_field()
  for key in ["a", "r", "p", "r", "a"] { tab.press(key) }
  expect heading(tab) == "Marked twice?" and counts(tab) == "2 1 4 3"
  tab.press("ctrl+z")
  expect counts(tab) == "1 2 4 2"
  tab.press("escape")
  expect heading(tab) == "Set aside for review"
}

test "keys that are typed in a field or a dialog settle nothing" {
  tab = open_field()
  tab.click("Start")
  tab.press("?")
  expect tab.is_visible("Which galaxies are new?")
  tab.press("a")
  tab.click("Close")
  tab.click("Entries")
  tab.press_in("Search", "a")
  expect counts(tab) == "1 2 4 2"
}

const hand_sorted = css(".choice small", text: "Flo + Gus is new · Fornax wasn't marked")

fn sort_fornax_by_hand(tab: BrowserTab) {
  tab.click("Review Flo, Gus, Fornax")
  tab.click("Sort them by hand")
  tab.type("Galaxy of Fornax", "Galaxy 2")
}

test "sorting by hand isn't lost by a look at one of the group's own galaxies" {
  tab = open_field()
  sort_fornax_by_hand(tab)
  tab.click("Entries")
  tab.click("G00006")
  expect tab.is_visible(hand_sorted)
}

test "whatever key is pressed meanwhile, what was sorted by hand can still be accepted" {
  set_time_limit(240s)
  tab = open_field()
  sort_fornax_by_hand(tab)
  tab.press_in("Export", each(commands.all).keys.replace("mod", "ctrl"))
  for _ in 0..2 { tab.press("escape") }

  // Another group is looked at in between, and doesn't get the reading.
  tab.click("Review Hal, Hoag")
  expect tab.count(css(".choice")) == 2
  tab.click("Previous group")
  tab.click(hand_sorted)
  tab.press("a")
  expect counts(tab) == "2 1 4 3"
}
