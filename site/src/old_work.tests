// The decisions here are in the form that the page saved before it knew of repeats.
import test_tabs { BrowserTab, css }
import ./export_reader { exported }
import ./fixtures { mark_by, reference, rounds_and, rounds_on_121 }
import ./page_steps { counts, open_field, open_with, set_needed, use_offset }
import ./source { Source }

with test_tabs

fn reopen_with(tab: BrowserTab, decisions: Str) {
  (start, some(_)) =
    (tab.stored(:local, "work") else "").cut_text(`"decisions"`) else panic("work is saved")
  tab.store(
    :local,
    "work",
    start + `"decisions":` + decisions + `,"sure_sigmas":3,"volunteers_needed":2}}`,
  )
  tab.reload()
  tab.click("Checks")
}

fn open_old(changes: [Source], decisions: Str) -> BrowserTab {
  tab = open_with(changes)
  reopen_with(tab, decisions)
  tab
}

fn settled(tab: BrowserTab) -> List<Text> { exported(tab).settled().map(it => it.summary()) }

const keeps_old = "Leave repeats out"

test "a double click that was settled as a blend is still settled, and no blend" {
  tab = open_old([mark_by("a", "Again", 170.0, north: 20.4)], "[[[610,611],[0,0]]]")
  expect settled(tab) == ["S|Again: unmatched unconfirmed settled by 1"]
    and not tab.is_visible(keeps_old)
}

test "second clicks that were settled as a galaxy stay one, but aren't new" {
  copies = [mark_by("a", "A", 0.0), mark_by("c", "C", 0.0, north: -1.0)]
  tab = open_old(copies, "[[[300,301,302,303,304,611,612,673],[0,0,0,0,0,1,1,0]]]")
  expect counts(tab) == "1 0 121 0"
  expect settled(tab) == [
    "M60a|M60b|M60c|M60d|M60e R60: match known settled by 5",
    "A|C: unmatched unconfirmed settled by 0",
  ]
}

test "a second click that was settled as a catalog galaxy's mark leaves it not marked" {
  changes = [mark_by("a", "A", 0.0, north: 0.3), reference("Twin", 0.0, north: 4.0, sigma: 300)]
  tab = open_old(changes, "[[[300,301,302,303,304,611,672,733],[0,0,0,0,0,1,0,1]]]")
  expect counts(tab) == "1 0 121 1"
  expect settled(tab) == [
    "M60a|M60b|M60c|M60d|M60e R60: match known settled by 5",
    "A Twin: unmatched unmarked settled by 0",
  ]
}

const bridged = [mark_by("a", "Again", 170.0, north: 20.4), mark_by("b", "B", 170.0, north: 27.3)]

test "a settled group that only a repeat joined is kept, until repeats are left out" {
  tab = open_old(bridged, "[[[610,611,612],[0,0,0]]]")
  kept: List<Text> = ["S|Again|B: unmatched new settled by 2"]
  expect settled(tab) == kept
  set_needed(tab, "1")
  tab.reload()
  expect settled(tab) == kept

  tab.click("Checks")
  tab.click(keeps_old)
  expect settled(tab).is_empty() and counts(tab) == "3 0 121 0"
  tab.click("Undo")
  expect settled(tab) == kept
  tab.click("Redo")
  tab.reload()
  tab.click("Checks")
  expect settled(tab).is_empty() and not tab.is_visible(keeps_old)
}

test "it's kept under an entered offset too, and leaving repeats out keeps that offset" {
  tab = open_field(sources: rounds_and([
    mark_by("a", "S", 170.0, north: 20.0),
    mark_by("a", "T", 170.0, north: 20.4),
    mark_by("b", "U", 170.0, north: 27.3),
  ]))
  reopen_with(tab, "[[[605,606,607],[0,0,0]]]")
  use_offset(tab, "4", "0")
  tab.reload()
  expect counts(tab) == "1 0 121 0" and settled(tab) == ["S|T|U: unmatched new settled by 2"]

  tab.click("Checks")
  tab.click(keeps_old)
  file = exported(tab)
  expect counts(tab) == "0 0 121 0" and file.note("offset") == "entered"
  expect file.note("offset_removed_east_arcsec") == "4.000"
  expect ["S", "U"].map(mark => file.row_of(mark).summary())
    == ["S|T: unmatched unconfirmed automatic by 1", "U: unmatched unconfirmed automatic by 1"]
}

// With the old offset's error of 0.095 arcseconds, S could be a galaxy 5.24 away. With the new one
// of 0.049 that's 5.226.
test "so is one that only the old offset joined" {
  marks = rounds_on_121().filter(it => it.name.ends_with("a"))
  copies = marks.map(it => Source {
    ..it,
    name: "{it.name}2",
    position: fixtures.chart.moved(it.position, Point { east: -4.0 }),
  })

  tab = open_old(
    copies + [reference("Edge", 170.0, north: 25.233, sigma: 300)],
    "[[[610,854],[0,0]]]",
  )
  expect settled(tab) == ["S Edge: match known settled by 1"] and counts(tab) == "1 0 122 0"
  expect tab.has_text(css(".offset .finding"), "give or take 0.09")
  tab.click(keeps_old)
  expect counts(tab) == "1 0 121 1" and tab.has_text(css(".offset .finding"), "give or take 0.05")
}

test "a decision that had no group even then keeps nothing" {
  expect not open_old(bridged, "[[[610,612],[0,0]]]").is_visible(keeps_old)
}
