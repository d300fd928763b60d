// The lone marks that wait for review, since each may be of a cataloged galaxy after all.
import test_tabs { BrowserTab, css }
import ./export_reader { exported }
import ./fixtures { Scatter, further_east, grid_of_121, plain_grid, stretched, warped }
import ./page_steps { counts, heading, open_field, use_offset }
import ./plane { Point }
import ./sky

with test_tabs

test "with no offset found, every lone mark waits until one is entered" {
  tab = open_field(sources: grid_of_121(it => it.plus(Point { east: 50.0, north: 50.0 })))
  expect counts(tab) == "0 122 0 121"
  expect exported(tab).row_of("M60").verdict() == "unmatched undecided pending"
  use_offset(tab, "50", "50")
  expect counts(tab) == "1 0 121 0"
    and exported(tab).row_of("N").verdict() == "unmatched new automatic"
  tab.click("Undo")
  expect counts(tab) == "0 122 0 121"
}

fn open_two_marks() -> BrowserTab {
  open_field(
    sources: grid_of_121(it => it).filter(it => not it.is_mark() or it.name is "M60" | "N")
  )
}

test "a pair is matched while a lone mark waits, and an offset of nothing ends the wait" {
  tab = open_two_marks()
  expect counts(tab) == "0 1 1 120" and tab.texts(css(".queue strong")) == ["No offset yet"]
  use_offset(tab, "0", "0")
  expect counts(tab) == "1 0 1 120"
}

test "a mark that waits says why, and can be accepted as new and unsettled again" {
  tab = open_two_marks()
  tab.click("Start")
  expect heading(tab) == "No offset yet" and tab.texts(css(".choice small")) == ["N is new"]
  expect tab.has_text(css(".explanation"), "no offset has been measured or entered")
  tab.click("Accept")
  tab.reload()
  expect counts(tab) == "1 0 1 120"
    and exported(tab).row_of("N").verdict() == "unmatched new settled"
  tab.click("Review N")
  tab.click("Unsettle")
  expect counts(tab) == "0 1 1 120"
}

test "a lone mark outside the catalog's outline waits, on the wrap or off it" {
  others: List<(Text, Point)> = [
    ("X", Point { east: 50.0, north: 510.0 }),
    ("Y", Point { east: 50.0, north: 490.0 }),
  ]
  sources = grid_of_121(it => it.plus(Point { east: 4.0 }), others: others)
  tab = open_field(sources: further_east(sources, each(0, sky.half_turn)))
  expect counts(tab) == "2 1 121 0" and tab.texts(css(".queue strong")) == ["Outside the catalog"]
  expect tab.has_text(css(".alert"), "1 mark waits for review outside the catalog's outline")
  expect exported(tab).row_of("X").verdict() == "unmatched undecided pending"
  expect exported(tab).row_of("Y").verdict() == "unmatched new automatic"
  tab.click("Start")
  tab.click("Accept")
  expect counts(tab) == "3 0 121 0" and tab.count(css(".alert")) == 0
}

// The catalog keeps the 81 galaxies within 500 arcseconds of the center.
test "the corners of a square image aren't new for lying beyond a round catalog" {
  sources = grid_of_121(it => it.plus(Point { east: 4.0 }))
    .filter(it => it.is_mark() or fixtures.chart.point(it.position).length() < 501.0)
  tab = open_field(sources: sources)
  expect counts(tab) == "1 40 81 0" and tab.has_text(css(".alert"), "40 marks wait for review")
}

fn open_warped(degrees: F64 = 0.0, percent: F64 = 0.0) -> BrowserTab {
  open_field(sources: grid_of_121(it => warped(it, degrees: degrees, percent: percent)
    .plus(Point { east: 4.0 })))
}

fn new_count(tab: BrowserTab) -> Text { tab.texts(css(".summary .figure"))[0] }

// The export's lines that warn of something.
fn warnings(tab: BrowserTab) -> List<Text> {
  exported(tab).notes.filter(it => it.starts_with("warning"))
}

test "in a turned field no mark is new until it's accepted, whatever offset is entered" {
  tab = open_warped(degrees: 0.6)
  tab.click("Checks")
  for east in [none, some("4"), some("-200")] {
    if east is some(entered) { use_offset(tab, entered, "0") }
    expect new_count(tab) == "0"
      and tab.has_text(css(".alert"), "are turned by about 0.60° against")
    expect warnings(tab) == ["warning_field_turned_degrees = 0.60"]
  }

  tab.click("Undo")
  tab.click("Entries")
  tab.type("Search", "G00122")
  tab.click("G00122")
  expect heading(tab) == "In a turned field"
  tab.click("Accept")
  expect new_count(tab) == "1" and exported(tab).row_of("N").verdict() == "unmatched new settled"
}

test "a stretched field is flagged as that" {
  tab = open_warped(percent: 1.0)
  expect new_count(tab) == "0"
    and tab.has_text(css(".alert"), "are stretched by about 1.0% against")
  expect warnings(tab) == ["warning_field_stretched_percent = 1.0"]
}

test "so is a grid that's stretched along one direction, and none of its galaxies is new" {
  (has_rounds, percent, bearing, words) = each(
    (false, 5.0, 90.0, "stretched by about 5.0%"),
    (false, 5.0, 0.0, "stretched by about 5.0%"),
    (false, 5.0, 45.0, "stretched by about 5.0%"),
    (false, -5.0, 90.0, "shrunk by about 5.0%"),
    (true, 3.0, 90.0, "stretched by about 3.0%"),
  )
  tab = open_field(
    sources: plain_grid(has_rounds, it => stretched(it, percent, bearing: bearing)
      .plus(Point { east: 4.0 }))
  )
  tab.click("Checks")
  for is_entered in [false, true] {
    if is_entered { use_offset(tab, "4", "0") }
    expect new_count(tab) == "0" and tab.has_text(css(".alert"), "The marks are {words} against")
    expect warnings(tab) == ["warning_field_stretched_percent = {percent.to_fixed(1)}"]
  }
}

test "a field that's both turned and stretched is flagged for both, with the turn first" {
  tab = open_field(sources: plain_grid(false, it => {
    warped(stretched(it, 3.0), degrees: 1.0).plus(Point { east: 4.0 })
  }))

  expect new_count(tab) == "0"
  expect tab.has_text(css(".alert"), "are turned by about 1.0° and stretched by about 3.0% against")
  expect warnings(tab)
    == ["warning_field_turned_degrees = 1.0", "warning_field_stretched_percent = 3.0"]
}

test "a turn that only an entered offset shows stays flagged under another, and after a reload" {
  tab = open_field(sources: grid_of_121(it => warped(it, degrees: 0.6)
    .plus(Point { east: 50.0, north: 50.0 })))
  expect warnings(tab).is_empty()
  tab.click("Checks")
  for entered in ["50", "0"] {
    use_offset(tab, entered, entered)
    expect new_count(tab) == "0" and warnings(tab) == ["warning_field_turned_degrees = 0.60"]
  }

  tab.reload()
  expect counts(tab) == "0 122 0 121"
}

test "a turn that's too slight to matter gives no warning" {
  tab = open_warped(degrees: 0.02)
  expect counts(tab) == "1 0 121 0" and tab.count(css(".alert")) == 0 and warnings(tab).is_empty()
}

// The larger shift is too far to be found, and so is the offset of the most distorted fields.
test "no cataloged galaxy is new however the field is distorted, before its shift is entered or after" {
  set_time_limit(240s)
  (degrees, percent) = each((-0.8, 0.0), (0.0, -1.5), (0.5, 1.0), (4.0, 0.0), (0.0, 8.0))
  (shift, listed, marked) = each((7.0, 400, 200), (150.0, 60, 30))
  sources = Scatter.exact(1000.0, listed, marked).sources(1, it => {
    warped(it, degrees: degrees, percent: percent).plus(Point { north: shift })
  })

  tab = open_field(sources: sources)
  expect new_count(tab) == "0"
  use_offset(tab, "0", "{shift}")
  expect new_count(tab) == "0"
}
