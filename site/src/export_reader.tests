// Reads an export back by its names, so that no test counts its lines or columns. Their order is
// checked in exporting.tests.
import csv
import test_tabs { BrowserTab }

// The cells of one entry, as they're written. `volunteers` is none if there's no such column.
pub data Row {
  id: Text,
  ra: Text,
  dec: Text,
  sigma_arcsec: Text,
  radius_arcsec: Text,
  entry: Text,
  outcome: Text,
  decided: Text,
  marks: Text,
  references: Text,
  separation_arcsec: Text,
  separation_sigma: Text,
  chance_probability: Text,
  volunteers: Text? = none,
}

Row is csv.Csv

// The notes are the `#` lines at the top, such as "offset = measured".
pub data Export { text: Text, notes: List<Text>, rows: List<Row> }

pub fn read_export(text: Str) -> Export {
  var notes = List<Text>(), rest = text
  while rest.cut('\n') is (line, some(after)) and line.strip_prefix("# ") is some(note) {
    notes.push(note)
    rest = after
  }

  rows = csv.decode<Row>(rest, ',', csv.RecordOptions { allow_missing: ["volunteers"] })
  Export { text, notes, rows }
}

// Presses Export, and reads the file that's saved.
pub fn exported(tab: BrowserTab) -> Export {
  tab.click("Export")
  read_export(tab.downloads().last()?.text() else panic("a file was saved"))
}

pub fn Export.note(self, name: Str) -> Text? {
  @notes.filter_map(note => note.strip_prefix("{name} = ").map(value => "{value}")).first()
}

pub fn Export.row_of(self, mark: Str) -> Row {
  [row] =
    @rows.filter(it => "|{it.marks}|".contains("|{mark}|")) else panic("a mark is in one entry")
  row
}

pub fn Export.settled(self) -> List<Row> { @rows.filter(it => it.decided == "settled") }

// For comparing two exports whose entries may be in different orders.
pub fn in_one_order(rows: [Row]) -> List<Row> { rows.sorted_by(row => "{row}") }

// Its kind, its outcome and who decided, and then how many volunteers marked it if they're named.
pub fn Row.verdict(self) -> Text {
  "{@entry} {@outcome} {@decided}{@volunteers.map(count => " by {count}") else ""}"
}

// The same, after the names of its marks and catalog galaxies.
pub fn Row.summary(self) -> Text {
  "{[@marks, @references].filter(it => not it.is_empty()).join(" ")}: {@verdict()}"
}

// The verdict, with its place in arcseconds north, its sigma, and how far apart a match's sides
// are.
pub fn Row.verdict_and_place(self) -> Text {
  north = (@dec.to_float() else panic("dec is a number")) * 3600.0
  apart = if @separation_arcsec.is_empty() { "" } else { ", {@separation_arcsec} apart" }
  "{@verdict()}, at {(north.round_to(2) + 0.0).to_fixed(2)} ± {@sigma_arcsec}{apart}"
}
