import test_tabs { BrowserTab, css }
import ./fixtures { Sketch, drawn, grid_of_121, surveyed }
import ./page_steps { choose, counts, open_field, use_offset }
import ./plane { Point }

fn open_shifted(east: F64, north: F64) -> BrowserTab {
  tab = open_field(sources: grid_of_121(it => it.plus(Point { east, north })))
  tab.click("Checks")
  tab
}

test "a mark that was called new under a wrong offset isn't once it's on its galaxy"
    with test_tabs {
  tab = open_shifted(4.0, 0.0)
  use_offset(tab, "0", "0")
  expect counts(tab) == "1 121 0 0"
  tab.click("Start")
  choose(tab, "2 galaxies, 1 new")
  for _ in 0..2 { tab.click("Accept") }
  tab.press("escape")
  expect not tab.has_text(css("body"), "withdrawn")

  tab.click("Go back to the estimate")
  expect counts(tab) == "1 0 121 0" and tab.has_text(css(".alert"), "1 decision was withdrawn")
  expect tab.texts(css(".queue small")) == ["M1, R1"] and tab.is_visible("1 of 1 settled")
  tab.click("Undo")
  expect counts(tab) == "2 119 1 1" and tab.is_visible("Your offset")
  expect tab.value("East, in arcseconds") == "0" and tab.count(css(".alert")) == 0
  tab.click("Redo")
  tab.reload()
  expect counts(tab) == "1 0 121 0"
}

test "lone marks that were accepted with no offset don't stay accepted" with test_tabs {
  tab = open_shifted(50.0, 50.0)
  tab.click("Start")
  for _ in 0..2 { tab.click("Accept") }
  use_offset(tab, "50", "50")
  expect counts(tab) == "1 0 121 0" and tab.has_text(css(".alert"), "2 decisions were withdrawn")
  tab.click("Go back to the estimate")
  expect counts(tab) == "0 122 0 121"
}

type Shift = Int where -12 <= it <= 12
type Limit = Int where 1 <= it <= 5
type Few = List<Sketch> where it.size <= 8

// This goes by the entries, and measures to every reference.
test "just those decisions go whose new marks come within the limit of any galaxy" (
  sketches: Few,
  labels: u8,
  from: Shift,
  to: Shift,
  limit: Limit,
) {
  (sources, sure) = (drawn(sketches), F64(limit) - 0.001)
  before = surveyed(sources, offset: Point { east: F64(from) })
  after = surveyed(sources, offset: Point { east: F64(to) })
  decisions: Decisions =
    Map.of(before.groups, group => (group, group.map(id => Size((labels >> id) & 1))))

  var expected = copy decisions
  for entry in ledger.entries(before, decisions, sure, 2).filter(it => it.outcome == :new) {
    for mark in entry.members {
      for id, each in sources {
        if not each.is_mark() and after.sigmas(mark, id) <= sure < before.sigmas(mark, id) {
          _ = expected.swap_remove(before.groups[entry.group])
        }
      }
    }
  }

  expect surviving(decisions, before, after, sure) == expected
}
