// Steps that the page tests share, and a small field whose answers have been worked out by hand.
import test_tabs { BrowserTab, css, open_tab, wait }
import ./fixtures { mark, reference, rounds_on_121 }
import ./source { Source }
import ./source_file

// Every mark is 6 arcseconds east and 8 north of where it belongs.
fn shifted(name: Str, east: F64, north: F64) -> Source {
  mark(name, east + 6.0, north: north + 8.0)
}

// A mark and a reference have a combined error of one arcsecond, or 1.118 with the offset's error
// of 0.5. The wrap is where east is 0.
pub const hand_field: List<Source> = [
  shifted("Ada", -1.0, 0.0),   // It's 2 from Andromeda, across the wrap.
  shifted("Bo", 102.0, 60.0),  // It's 2 from Bode, the other way.
  shifted("Cy", -100.0, 60.0),
  shifted("Di", -100.0, -60.0),
  shifted("Ed", 50.0, -30.0),    // It's new.
  shifted("Flo", 104.0, -60.0),  // Flo and Gus are 4 to each side of Fornax.
  shifted("Gus", 96.0, -60.0),
  shifted("Hal", 0.0, 64.0),  // It's 4 from Hoag.
  reference("Andromeda", 1.0),
  reference("Bode", 100.0, north: 60.0),
  reference("Cigar", -100.0, north: 60.0),
  reference("Draco", -100.0, north: -60.0),
  reference("Fornax", 100.0, north: -60.0),
  reference("Hoag", 0.0, north: 60.0),
  reference("Izar", -50.0, north: 30.0),  // Nobody marked these two.
  reference("Jelly", -50.0, north: -30.0),
]

pub fn drop_file(tab: BrowserTab, side: Literal, name: Str, text: Str) {
  tab.add_file(name, "text/csv", text.bytes)
  tab.drop_files(css(".slot.{side}"), [name])
}

pub fn load_files(tab: BrowserTab, marks: Str, catalog: Str) {
  tab.click("Load files")
  drop_file(tab, "mark", "marks.csv", marks)
  drop_file(tab, "reference", "catalog.csv", catalog)
  tab.click("Match them")
}

pub fn load(tab: BrowserTab, sources: [Source]) {
  (marks, catalog) = (sources.filter(it => it.is_mark()), sources.filter(it => not it.is_mark()))
  load_files(tab, source_file.write(marks), source_file.write(catalog))
}

pub fn open_field(sources: [Source] = hand_field) -> BrowserTab {
  tab = open_tab("/")
  load(tab, sources)
  wait(1s)
  tab
}

// Opens the grid on which five volunteers marked each galaxy, with these changes.
pub fn open_with(changes: [Source]) -> BrowserTab {
  open_field(sources: rounds_on_121(changes: changes))
}

// The new galaxies, the groups to review, the matches and the galaxies that weren't marked.
pub fn counts(tab: BrowserTab) -> Text {
  tab.texts(css(".summary > :not(.unconfirmed) .figure"))[..4].join(" ")
}

pub fn subtitle(tab: BrowserTab) -> Text { tab.texts(css(".masthead hgroup p"))[0] }

pub const sky_canvas = css("canvas")

// Where a point of the hand-made field is drawn, when that's zoomed by `zoom`. The view takes in
// the marks as they were recorded, from -94 to 110 east and -52 to 72 north, with a margin of 22.
pub fn pixel_of(tab: BrowserTab, east: F64, north: F64, zoom: F64 = 1.0) -> (F64, F64) {
  box = tab.bounding_box(sky_canvas)
  scale = zoom * min(box.width / 248.0, box.height / 168.0)
  (box.width / 2.0 - (east - 8.0) * scale, box.height / 2.0 - (north - 10.0) * scale)
}

pub fn heading(tab: BrowserTab) -> Text { tab.texts(css("#review h2"))[0] }

pub fn choose(tab: BrowserTab, headline: Str) { tab.click(css(".choice strong", text: headline)) }

// The next three steps are taken in Checks, and leave it open.
pub fn use_offset(tab: BrowserTab, east: Str, north: Str) {
  tab.click("Checks")
  tab.type("East, in arcseconds", east)
  tab.type("North, in arcseconds", north)
  tab.click("Use this")
}

pub fn set_limit(tab: BrowserTab, sigmas: Str) {
  tab.click("Checks")
  tab.type(css("[type=range]"), sigmas)
  tab.press("tab")
}

pub const needed_field = "Volunteers that a new galaxy needs"

pub fn set_needed(tab: BrowserTab, count: Str) {
  tab.click("Checks")
  tab.type(needed_field, count)
  tab.press("tab")
}
