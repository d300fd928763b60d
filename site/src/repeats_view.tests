// The whole page, on fields in which volunteers clicked twice.
import random
import test_tabs { BrowserTab, css }
import ./export_reader { Row, exported, in_one_order }
import ./fixtures {
  grid_rounds, mark_by, over_grid, reference, round, rounds_and, rounds_on_121, stretched, unsigned,
}
import ./invent
import ./page_steps { counts, heading, load_files, open_field, open_with }
import ./plane { Plane, Point }
import ./sky
import ./source { Source }
import ./source_file

with test_tabs

// What Checks and the export say of repeats.
fn repeats_in(tab: BrowserTab) -> List<Text> {
  tab.click("Checks")
  tab.texts(css(".repeats strong")) + exported(tab).notes.filter(it => it.contains("repeat"))
}

const one_repeat: List<Text> = ["1 mark is a repeat", "repeated_clicks = 1"]

const center_again = mark_by("a", "Again", 0.0, north: 0.3)

test "a field with no repeats says nothing of them" { expect repeats_in(open_with([])).is_empty() }

test "a galaxy that was clicked twice is matched without asking" {
  tab = open_with([center_again])
  expect counts(tab) == "1 0 121 0" and repeats_in(tab) == one_repeat
  expect exported(tab).row_of("Again").verdict_and_place()
    == "match known automatic by 5, at 0.00 ± 0.250, 0.000 apart"
  tab.click("Entries")
  tab.type("Search", "Again")
  expect tab.texts(css("tbody td:nth-last-child(-n+2)")) == ["0.0σ", "5"]
  tab.click("G00301")
  expect tab.texts(css(".explanation"))[1] == "1 repeated click isn't counted."
  expect tab.texts(css(".choice:has(:checked) small"))
    == ["5 volunteers marked R60 (0.0\u{2033}, 0.0σ)"]
}

test "without the volunteer column there are no repeats" {
  tab = open_field(sources: unsigned(rounds_on_121(changes: [center_again])))
  expect counts(tab) == "1 122 0 0" and repeats_in(tab).is_empty()
}

test "a field with every click doubled has the same offset, evidence and galaxies" {
  once = rounds_on_121()
  copies = once.filter(it => it.is_mark()).map(it => Source { ..it, name: "{it.name}2" })
  tab = open_field(sources: once + copies)
  if each(false, true) { tab.reload() }
  expect counts(tab) == "1 0 121 0"
  expect repeats_in(tab) == ["611 marks are repeats", "repeated_clicks = 611"]
  expect tab.has_text(css(".offset .finding"), "4.00\u{2033} E, 0.00\u{2033} ")
  expect tab.has_text(css(".offset .finding"), "give or take 0.05\u{2033}, from 121 pairs.")
  expect tab.has_text(css(".chance .finding"), "Of the 121 marks within 3.0σ")
  expect exported(tab).row_of("Na").verdict_and_place()
    == "unmatched new automatic by 5, at 40.00 ± 0.450"
  expect exported(tab).row_of("S").verdict_and_place()
    == "unmatched unconfirmed automatic by 1, at 20.00 ± 1.001"
}

// The export, without the galaxies' names, the marks' or the count of repeats. A catalog galaxy
// that nobody marked may have to wait for review as a repeat's partner, so it has no outcome here.
fn findings(tab: BrowserTab) -> (List<Text>, List<Row>) {
  file = exported(tab)
  rows = file.rows.map(row => {
    nameless = Row { ..row, id: "", marks: "" }
    if row.marks.is_empty() { Row { ..nameless, outcome: "", decided: "" } } else { nameless }
  })

  (file.notes.filter(it => not it.starts_with("repeated_clicks")), in_one_order(rows))
}

test "double clicks all through a scattered field change nothing that's found" {
  seed = each(0..3)
  var rng = random.new(seed), twice = List<Source>()
  once = invent.invent(:team, seed).sources
  for first in once {
    twice.push(first)
    if not first.is_mark() or not rng.chance(0.3) { continue }
    slip = Point.toward(6.0 * rng.float(), 0.45 * sky.in_arcseconds(first.sigma))
    position = Plane { center: first.position }.position(slip)
    twice.push(Source { ..first, name: "{first.name}b", position, sigma: 3 * first.sigma / 2 })
  }

  tab = open_field(sources: once)
  expected = findings(tab)
  page_steps.load(tab, twice)
  expect findings(tab) == expected and not repeats_in(tab).is_empty()
}

test "a stray click that's repeated stays where the earlier mark is" {
  again = mark_by("a", "Again", 170.0, north: 20.4)
  (place, north) = each((611, "20.00"), (0, "20.40"))
  var sources = rounds_on_121(changes: [again])
  sources.insert(place, sources.remove(611))
  tab = open_field(sources: sources)
  expect counts(tab) == "1 0 121 0" and repeats_in(tab) == one_repeat
  expect exported(tab).row_of("S").verdict_and_place()
    == "unmatched unconfirmed automatic by 1, at {north} ± 1.001"
}

test "the same click by another volunteer is no repeat, and confirms it" {
  tab = open_with([mark_by("b", "T", 170.0, north: 20.4)])
  expect counts(tab) == "2 0 121 0" and repeats_in(tab).is_empty()
  expect exported(tab).row_of("S").verdict_and_place()
    == "unmatched new automatic by 2, at 20.20 ± 0.709"
}

test "a second click beyond half the smaller sigma is still reviewed" {
  (north, sigma) = each((20.6, 1000), (20.4, 500))
  tab = open_with([mark_by("a", "T", 170.0, north: north, sigma: sigma)])
  expect counts(tab) == "1 1 121 0" and repeats_in(tab).is_empty()
  expect tab.texts(css(".queue small")) == ["1 volunteer (2 marks)"]
}

test "a third click is a repeat only if it's by the first" {
  (north, to_review, repeated) = each((19.6, 0, 2), (20.8, 1, 1))
  tab = open_with([mark_by("a", "T", 170.0, north: 20.4), mark_by("a", "U", 170.0, north: north)])
  expect counts(tab) == "1 {to_review} 121 0"
  expect repeats_in(tab)[1] == "repeated_clicks = {repeated}"
}

const twins_with_copies = round("T", 0.0, north: 6.0) + [
  reference("Twin", 0.0, north: 6.0, sigma: 300),
  mark_by("a", "CopyA", 0.0),
  mark_by("c", "CopyC", 0.0, north: -1.0),
]

test "two double clicks on a catalog galaxy aren't first read as a new one" {
  tab = open_with(twins_with_copies)
  expect counts(tab) == "1 1 120 0"
  tab.click("Start")
  expect tab.texts(css(".choice:has(:checked) :is(strong, small)")) == [
    "2 galaxies, none new",
    "5 volunteers marked R60 (0.0\u{2033}, 0.0σ) · 5 volunteers marked Twin (0.0\u{2033}, 0.0σ)",
  ]
  tab.click("Accept")
  expect counts(tab) == "1 0 122 0"
  expect exported(tab).row_of("CopyC").verdict_and_place()
    == "match known settled by 5, at 0.00 ± 0.250, 0.000 apart"
  expect exported(tab).row_of("Ta").verdict_and_place()
    == "match known settled by 5, at 6.00 ± 0.250, 0.000 apart"
}

test "a mark that's sorted by hand takes its repeat with it" {
  tab = open_with(twins_with_copies)
  tab.click("Start")
  tab.click(css("summary"))
  tab.type("Galaxy of M60c", "Galaxy 3")
  tab.click("Accept")
  expect exported(tab).row_of("CopyC").verdict_and_place()
    == "unmatched unconfirmed settled by 1, at -1.00 ± 1.001"
  expect exported(tab).row_of("CopyC").marks == "M60c|CopyC"
}

test "a catalog galaxy that's given only a repeat lists it, and is still not marked" {
  tab = open_with([
    reference("Twin", 0.0, north: 4.0, sigma: 300),
    mark_by("a", "A", 0.0, north: 0.3),
  ])
  tab.click("Start")
  tab.click(css("summary"))
  tab.type("Galaxy of A", "Galaxy 2")
  expect tab.texts(css(".choice:has(:checked) small"))
    == ["5 volunteers marked R60 (0.0\u{2033}, 0.0σ) · Twin wasn't marked"]
  tab.click("Accept")
  if each(false, true) { tab.reload() }
  expect counts(tab) == "1 0 121 1"
  expect exported(tab).row_of("A").verdict_and_place()
    == "unmatched unmarked settled by 0, at 4.00 ± 0.300"
  twin = exported(tab).row_of("A")
  expect twin.marks == "A" and twin.references == "Twin"
  expect twin.separation_sigma == "" and twin.chance_probability == ""
}

// Only the repeat is near enough to RQ to join the northern marks to the southern ones.
test "a repeat that joins a new galaxy to a match doesn't make one blend of them" {
  tab = open_with([
    reference("RQ", 0.0, north: 50.0, sigma: 300),
    mark_by("a", "UpA", 0.0, north: 55.4),
    mark_by("a", "DownA", 0.0, north: 45.5),
    mark_by("b", "UpB", 0.0, north: 55.6),
    mark_by("b", "DownB", 0.0, north: 45.4),
    mark_by("a", "Again", 0.0, north: 55.1),
  ])
  expect counts(tab) == "1 1 121 0"
  tab.click("Start")
  expect tab.texts(css(".choice:has(:checked) strong")) == ["2 galaxies, 1 new"]
  expect heading(tab) == "Crowded"
  tab.click("Accept")
  expect counts(tab) == "2 0 122 0"
  expect exported(tab).row_of("Again").verdict_and_place()
    == "unmatched new settled by 2, at 55.50 ± 0.709"
  expect exported(tab).settled().map(it => it.summary())
    == ["UpA|UpB|Again: unmatched new settled by 2", "DownA|DownB RQ: match known settled by 2"]
}

test "a repeat that was sorted into another galaxy goes back when that's unsettled, until Undo" {
  twin = reference("Twin", 0.0, north: 4.0, sigma: 300)
  tab = open_field(sources: rounds_and([mark_by("a", "A", 0.0, north: 0.3)]) + [twin])
  tab.click("Start")
  tab.click(css("summary"))
  tab.type("Galaxy of A", "Galaxy 2")
  tab.click("Accept")
  expect counts(tab) == "0 0 121 1"

  tab.click("Review 5 volunteers, R60, Twin")
  tab.click("Unsettle")
  expect counts(tab) == "0 1 120 0"
  expect exported(tab).row_of("A").summary()
    == "M60a|M60b|M60c|M60d|M60e|A R60: match undecided pending by 5"

  tab.click("Undo")
  expect counts(tab) == "0 0 121 1"
  expect exported(tab).row_of("A").summary() == "A Twin: unmatched unmarked settled by 0"
}

test "a stretched field with a repeat is flagged, and the export's warning comes last" {
  tab = open_field(sources: over_grid(grid_rounds + [center_again], it => {
    stretched(it, 3.0).plus(Point { east: 4.0 })
  }))

  expect counts(tab).starts_with("0 ")
  notes = exported(tab).notes
  expect notes[notes.size - 3..]
    == ["volunteers_needed = 2", "repeated_clicks = 1", "warning_field_stretched_percent = 3.0"]
}

test "an export with volunteers and a repeat loads as the catalog, and its new galaxy is then known" {
  sources = rounds_and(round("N", 30.0, north: 40.0) + [center_again])
  tab = open_field(sources: sources)
  expect counts(tab) == "1 0 121 0"
  load_files(tab, source_file.write(sources.filter(it => it.is_mark())), exported(tab).text)
  expect counts(tab) == "0 0 122 0"
  expect exported(tab).row_of("Na").summary() == "Na|Nb|Nc|Nd|Ne G00606: match known automatic by 5"
}
