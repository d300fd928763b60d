// The whole page, on a field whose marks name their volunteers.
import test_tabs { BrowserTab, css }
import ./export_reader { exported }
import ./fixtures { further_east, mark_by, reference, round, rounds_on_121, unsigned }
import ./page_steps {
  choose, counts, drop_file, heading, needed_field, open_field, open_with, set_limit, set_needed,
}
import ./plane { Point }
import ./sky
import ./source { Source }
import ./source_file

with test_tabs

fn figures(tab: BrowserTab) -> Text {
  "{counts(tab)}, {tab.texts(css(".unconfirmed .figure")).join("")} unconfirmed"
}

test "volunteers who agree are matched or new without asking, and a stray click is unconfirmed" {
  turn = each(0, 180)
  tab = open_field(sources: further_east(rounds_on_121(), turn * sky.degree))
  expect figures(tab) == "1 0 121 0, 1 unconfirmed"
  tab.click("Checks")
  expect tab.has_text(css(".offset .finding"), "4.00\u{2033} E, 0.00\u{2033} ")
  expect tab.has_text(css(".offset .finding"), "give or take 0.05\u{2033}, from 121 pairs.")
  expect tab.has_text(css(".chance .finding"), "Of the 121 marks within 3.0σ")

  all = exported(tab).rows
  expect all.size == 123 and all[..121].all(it => it.verdict() == "match known automatic by 5")
  expect all[121..].map(it => it.summary())
    == ["Na|Nb|Nc|Nd|Ne: unmatched new automatic by 5", "S: unmatched unconfirmed automatic by 1"]
  expect all[121].ra == "{turn}.0083333" and all[121].dec == "0.0111111"
  expect all[121].sigma_arcsec == "0.450"

  tab.click("Entries")
  tab.type("Search", "G00606")
  expect tab.texts(css("tr > :last-child")) == ["Volunteers", "5"]
}

test "without the column, the same marks are all doubts, and nothing speaks of volunteers" {
  tab = open_field(sources: unsigned(rounds_on_121()))
  expect counts(tab) == "1 122 0 0" and not tab.is_visible("Unconfirmed")
  expect not exported(tab).text.contains("volunteers")
  tab.click("Checks")
  expect not tab.is_visible(needed_field)
  tab.click("Entries")
  expect tab.texts(css("thead tr > :last-child")) == ["Apart"]
}

test "the number needed can be changed, undone and reloaded, and isn't lost without a warning" {
  tab = open_with([])
  set_needed(tab, "1")
  expect figures(tab) == "2 0 121 0, 0 unconfirmed"
  set_needed(tab, "6")
  for mistake in ["0", "101", "2.5", ""] { set_needed(tab, mistake) }
  expect figures(tab) == "0 0 121 0, 2 unconfirmed"
  tab.click("Undo")
  expect figures(tab) == "2 0 121 0, 0 unconfirmed" and tab.value(needed_field) == "1"
  tab.reload()
  expect figures(tab) == "2 0 121 0, 0 unconfirmed"
  expect exported(tab).note("volunteers_needed") == "1"
  tab.click("Load files")
  expect tab.has_text(css("dialog"), "will be lost: the number of volunteers that you need.")
}

test "an unconfirmed click says what it lacks" {
  tab = open_with([])
  tab.click("Entries")
  tab.type("Search", "Unconfirmed")
  tab.click("G00611")
  expect heading(tab) == "One unconfirmed galaxy"
  expect tab.has_text(css(".explanation"), "but a new galaxy needs 2 volunteers.")
}

test "a second volunteer confirms a click" {
  tab = open_with([mark_by("b", "T", 170.0, north: 21.0)])
  expect figures(tab) == "2 0 121 0, 0 unconfirmed"
  expect exported(tab).row_of("S").summary() == "S|T: unmatched new automatic by 2"
}

test "a second click by the same volunteer doesn't, even once it's accepted" {
  tab = open_with([mark_by("a", "T", 170.0, north: 21.0)])
  expect figures(tab) == "1 1 121 0, 0 unconfirmed"
  tab.click("Start")
  expect tab.texts(css(".choice strong"))
    == ["One unconfirmed galaxy", "2 galaxies, none new, 2 unconfirmed"]
  tab.click("Accept")
  expect exported(tab).row_of("S").summary() == "S|T: blend unconfirmed settled by 1"
  set_needed(tab, "1")
  expect exported(tab).row_of("S").summary() == "S|T: blend new settled by 1"
}

test "a mark that's over 4 sigmas from the mean sends its round to review" {
  (west, expected) = each((4.0, "1 0 121 0"), (6.0, "0 1 121 0"))
  expect counts(open_with([mark_by("e", "Ne", 30.0 - west, north: 40.0)])) == expected
}

test "it's the mean that has to be within the limit" {
  tab = open_with(round("M60", 0.0, north: 2.0))
  expect counts(tab) == "1 1 120 0"
  tab.click("Review 5 volunteers, R60")
  expect heading(tab) == "A loose fit"
  expect tab.texts(css(".choice small"))[..2] == [
    "5 volunteers marked R60 (2.0\u{2033}, 3.7σ)",
    "5 volunteers marked a new galaxy · R60 wasn't marked",
  ]
  set_limit(tab, "4")
  expect counts(tab) == "1 0 121 0"
}

test "two close catalog galaxies are first read with a round each" {
  tab = open_with(round("T", 0.0, north: 6.0) + [reference("Twin", 0.0, north: 6.0, sigma: 300)])
  expect tab.texts(css(".queue small")) == ["5 volunteers (10 marks), R60, Twin"]
  tab.click("Start")
  tab.click("Accept")
  expect exported(tab).settled().map(it => it.summary()) == [
    "M60a|M60b|M60c|M60d|M60e R60: match known settled by 5",
    "Ta|Tb|Tc|Td|Te Twin: match known settled by 5",
  ]
}

test "a round beside a catalog galaxy's own is first read as one new galaxy" {
  tab = open_with(round("T", 0.0, north: 6.0))
  tab.click("Start")
  expect tab.texts(css(".choice:has(:checked) small"))
    == ["5 volunteers marked R60 (0.0\u{2033}, 0.0σ) · 5 volunteers marked a new galaxy"]
  tab.click("Accept")
  expect figures(tab) == "2 0 121 0, 1 unconfirmed"
}

test "a consensus waits as a lone mark would, but an unconfirmed one never does" {
  tab = open_with(round("X", 50.0, north: 510.0) + [mark_by("b", "Y", 250.0, north: 510.0)])
  expect figures(tab) == "1 1 121 0, 2 unconfirmed"
  expect tab.texts(css(".queue strong")) == ["Outside the catalog"]
  expect tab.has_text(css(".alert"), "1 group waits for review outside")
  page_steps.load(tab, rounds_on_121(shift: Point { east: 50.0, north: 50.0 }))
  expect figures(tab) == "0 122 0 121, 1 unconfirmed"
  expect tab.has_text(css(".alert"), "No shared offset could be measured")
}

test "the table shortens a long list of marks, and can still be searched for any of them" {
  tab = open_with(["f", "g", "h"].map(who => mark_by(who, "N{who}{who}", 30.0, north: 40.0)))
  tab.click("Entries")
  tab.type("Search", "Nhh")
  expect tab.texts(css("tbody tr > :nth-child(4)")) == ["Na + Nb + Nc + Nd + Ne + Nff and 2 more"]
}

test "100 volunteers on every galaxy are loaded, matched and saved" {
  set_time_limit(120s)
  tab = open_field(sources: fixtures.heaps_on_121(100))
  tab.reload()
  all = exported(tab).rows
  expect all.size == 121 and all.all(it => it.verdict() == "match known automatic by 100")
  tab.click("Entries")
  tab.click("G00001")
  expect tab.texts(css(".close-up .name")) == ["R0", "100 volunteers"]
}

test "wrong units and a blank volunteer are refused" {
  (marks, catalog) =
    (rounds_on_121().filter(it => it.is_mark()), rounds_on_121().filter(it => not it.is_mark()))
  tab = test_tabs.open_tab("/")
  tab.click("Load files")
  drop_file(tab, "reference", "b.csv", source_file.write(catalog))
  drop_file(tab, "mark", "a.csv", source_file.write(marks.map(it => Source {
    ..it,
    sigma: 1_000_000,
  })))

  expect tab.has_text(css("dialog .alert"), "more than 50 objects")
    and tab.is_disabled("Match them")
  drop_file(tab, "mark", "a.csv", source_file.write(marks).replace(",b", ","))
  expect tab.is_visible("a.csv wasn't loaded. Line 3: the volunteer's name is blank.")
}

test "a field with volunteers can be invented, and fits a phone" {
  tab = test_tabs.open_tab("/")
  tab.resize(360, 740)
  for button in ["Invent a field", "Five volunteers", "Start", "Checks", "Entries"] {
    tab.click(button)
    expect not tab.overflows_horizontally(css("html"))
      and not tab.overflows_horizontally(css(".sheet"))
  }

  expect tab.is_visible("too few volunteers")
}
