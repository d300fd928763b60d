import test_tabs { BrowserTab, css }
import ./fixtures {
  Sketch, drawn, grid_of_121, mark_by, reference, round, surveyed, unsigned, usual,
}
import ./page_steps { choose, counts, open_field, open_with, set_needed, use_offset }
import ./plane { Point }
import ./source

fn open_shifted(east: F64, north: F64) -> BrowserTab {
  open_field(sources: grid_of_121(it => it.plus(Point { east, north })))
}

test "a mark that was called new under a wrong offset isn't once it's on its galaxy"
    with test_tabs {
  tab = open_shifted(4.0, 0.0)
  use_offset(tab, "0", "0")
  expect counts(tab) == "1 121 0 0"
  tab.click("Start")
  choose(tab, "2 galaxies, 1 new")
  for _ in 0..2 { tab.click("Accept") }
  tab.press("escape")
  expect not tab.has_text(css("body"), "withdrawn")

  tab.click("Go back to the estimate")
  expect counts(tab) == "1 0 121 0" and tab.has_text(css(".alert"), "1 decision was withdrawn")
  expect tab.texts(css(".queue small")) == ["M1, R1"] and tab.is_visible("1 of 1 settled")
  tab.click("Undo")
  expect counts(tab) == "2 119 1 1" and tab.is_visible("Your offset")
  expect tab.value("East, in arcseconds") == "0" and tab.count(css(".alert")) == 0
  tab.click("Redo")
  tab.reload()
  expect counts(tab) == "1 0 121 0"
}

test "lone marks that were accepted with no offset don't stay accepted" with test_tabs {
  tab = open_shifted(50.0, 50.0)
  tab.click("Start")
  for _ in 0..2 { tab.click("Accept") }
  use_offset(tab, "50", "50")
  expect counts(tab) == "1 0 121 0" and tab.has_text(css(".alert"), "2 decisions were withdrawn")
  tab.click("Go back to the estimate")
  expect counts(tab) == "0 122 0 121"
}

type Shift = Int where -12 <= it <= 12
type Limit = Int where 1 <= it <= 5
type Few = List<Sketch> where it.size <= 8

// This goes by the entries, and measures to every reference.
test "just those decisions go whose new marks come within the limit of any galaxy" (
  sketches: Few,
  labels: u8,
  from: Shift,
  to: Shift,
  limit: Limit,
) {
  (sources, sure) = (drawn(sketches), F64(limit) - 0.001)
  before = surveyed(sources, offset: Point { east: F64(from) })
  after = surveyed(sources, offset: Point { east: F64(to) })
  decisions: Decisions =
    Map.of(before.groups, group => (group, group.map(id => Size((labels >> id) & 1))))

  var expected = copy decisions
  for entry in ledger.entries(before, decisions, usual(sure_sigmas: sure))
      .filter(it => it.outcome == :new) {
    for mark in entry.members {
      for id, each in sources {
        if not each.is_mark() and after.sigmas(mark, id) <= sure < before.sigmas(mark, id) {
          _ = expected.swap_remove(before.groups[entry.group])
        }
      }
    }
  }

  expect surviving(decisions, before, after, sure) == expected
}

test "a decision goes when its entry's mean comes within the limit, though each mark already was"
    with test_tabs {
  tab = open_with(round("M60", 0.0, north: 2.0))
  tab.click("Start")
  choose(tab, "2 galaxies, 1 new")
  tab.click("Accept")
  (needed, new) = each(("2", 1), ("6", 0))
  set_needed(tab, needed)
  expect counts(tab) == "{2 * new} 0 120 1"
  use_offset(tab, "4", "2")
  expect counts(tab) == "{new} 120 1 0" and tab.has_text(css(".alert"), "1 decision was withdrawn")
}

// Whether calling all the marks one galaxy outlasts a change of offset from 60 arcseconds to none.
fn outlasts(marks: [source.Source]) -> Bool {
  sources = marks + [reference("R", 0.0)]
  before = surveyed(sources, offset: Point { east: 60.0 })
  decisions: Decisions =
    Map.of(before.groups[..1], group => (group, group.map(id => Size(id / marks.size))))
  not surviving(decisions, before, surveyed(sources), 3.0).is_empty()
}

test "a mean is judged against a galaxy that's none of its marks' partner, but only with volunteers" {
  ring = List.filled_by(8, who => {
    place = Point.toward(F64(45 * who).to_radians(), 7.0)
    mark_by("v{who}", "M", place.east, north: place.north)
  })

  expect not outlasts(ring) and outlasts(unsigned(ring)) and outlasts(ring[..3])
}

test "one volunteer's mark that comes within the limit is enough, wherever the mean is" {
  expect not outlasts(round("", 4.0)) and outlasts(round("", 5.0))
  expect not outlasts([mark_by("a", "Unconfirmed", 0.0)])
}

// A mark is within the limit up to 3.5 arcseconds, and the mean of these two up to 2.78.
test "a repeat withdraws nothing, by itself or by moving a mean" {
  expect outlasts([mark_by("a", "A", 3.7), mark_by("a", "Again", 3.3)])
  expect not outlasts([mark_by("a", "A", 3.3), mark_by("a", "Again", 3.7)])
  pair = [mark_by("a", "A", 2.0, north: 3.0), mark_by("b", "B", 2.0, north: -3.0)]
  expect not outlasts(pair + List.filled(9, mark_by("a", "Again", 2.0, north: 3.0)))
}
