import test_tabs { BrowserTab, wait }
import ./fixtures { mark_by }
import ./source { Source }
import ./page_steps { choose, counts, hand_field, heading, load, open_field, pixel_of, sky_canvas }

with test_tabs

fn light_at(tab: BrowserTab, pixel: (F64, F64)) -> Text {
  color = tab.color_at(sky_canvas, pixel.0, pixel.1)
  match (color.r > 150, color.b > 150) {
    (true, true) => "white"
    (true, false) => "amber"
    (false, true) => "blue"
    (false, false) => "dark"
  }
}

// The light at Cigar, which was marked, at Ed, which is new, and at Izar, which wasn't marked.
fn lights(tab: BrowserTab) -> Text {
  [(-100.0, 60.0), (50.0, -30.0), (-50.0, 30.0)]
    .map(at => light_at(tab, pixel_of(tab, at.0, at.1)))
    .join(" ")
}

test "each view shows its own side, where it belongs" {
  tab = open_field()
  expect lights(tab) == "white blue amber"
  tab.click("Marks")
  expect lights(tab) == "blue blue dark"
  tab.click("Catalog")
  expect lights(tab) == "amber dark amber"
}

test "blinking goes between the two views until it's stopped" {
  tab = open_field()
  tab.click("Blink")
  expect lights(tab) == "blue blue dark"
  wait(600ms)
  expect lights(tab) == "amber dark amber"
  wait(550ms)
  expect lights(tab) == "blue blue dark"
  tab.click(each("Blink", "Both"))
  wait(600ms)
  expect lights(tab) == "white blue amber"
}

test "putting the offset back moves the marks in the picture, and changes no match" {
  tab = open_field()
  tab.click("Remove offset")
  wait(1s)
  expect lights(tab) == "amber dark amber"
  expect light_at(tab, pixel_of(tab, 56.0, -22.0)) == "blue"
  expect counts(tab) == "1 2 4 2"

  // The slide is interrupted twice on its way back.
  for _ in 0..3 {
    tab.click("Remove offset")
    wait(100ms)
  }

  wait(1s)
  expect lights(tab) == "white blue amber"
}

test "the sky can be zoomed and dragged, and another field starts with all of it in view" {
  tab = open_field()
  tab.click("Zoom in")
  (x, y) = pixel_of(tab, 40.0, -20.0, zoom: 2.0)
  tab.point_at(sky_canvas, x, y)
  tab.pointer_down()
  tab.point_at(sky_canvas, x + 100.0, y - 60.0)
  tab.pointer_up()
  ed = pixel_of(tab, 50.0, -30.0, zoom: 2.0)
  expect light_at(tab, (ed.0 + 100.0, ed.1 - 60.0)) == "blue"
  load(tab, hand_field)
  expect lights(tab) == "white blue amber"
}

fn click_sky(tab: BrowserTab, pixel: (F64, F64)) {
  tab.point_at(sky_canvas, pixel.0, pixel.1)
  tab.pointer_down()
  tab.pointer_up()
}

test "a click opens the galaxy under it, and a drag doesn't" {
  tab = open_field()
  (x, y) = pixel_of(tab, 50.0, -30.0)
  tab.point_at(sky_canvas, x, y)
  tab.pointer_down()
  tab.point_at(sky_canvas, x + 50.0, y)
  tab.pointer_up()
  click_sky(tab, (x, y))
  expect heading(tab) == "Set aside for review"
  click_sky(tab, (x + 50.0, y))
  expect heading(tab) == "One new galaxy"
}

test "a clear match can be opened and overruled" {
  tab = open_field()
  click_sky(tab, pixel_of(tab, -100.0, 60.0))
  choose(tab, "2 galaxies, 1 new")
  tab.click("Accept")
  expect counts(tab) == "2 2 3 3"
}

test "opening a group that's out of view brings it to the middle" {
  tab = open_field()
  for _ in 0..3 { tab.click("Zoom in") }
  tab.click("Review Hal, Hoag")
  expect light_at(tab, pixel_of(tab, 8.0, 10.0)) == "blue"
}

// The color on the rim of an outline that's `reach` arcseconds wider than a lone galaxy's.
fn rim_at(tab: BrowserTab, east: F64, north: F64, reach: F64) -> Text {
  (x, y) = pixel_of(tab, east + reach + 2.0, north)
  color = tab.color_at(sky_canvas, x - 9.0, y)
  if max(color.r, color.g) < 90 { return "none" }
  if color.g > color.r { "green" } else { "pink" }
}

// The outlines of Ed, of Hal and Hoag, and of Cigar.
fn rims(tab: BrowserTab) -> Text {
  [rim_at(tab, 50.0, -30.0, 0.0), rim_at(tab, 0.0, 62.0, 2.0), rim_at(tab, -100.0, 60.0, 0.0)].join(
    " "
  )
}

test "new galaxies and doubtful groups are outlined, until they're settled or hidden" {
  tab = open_field()
  expect rims(tab) == "green pink none"
  tab.click("Review Hal, Hoag")
  tab.click("Accept")
  expect rims(tab) == "green none none"
  tab.click("Outlines")
  expect rims(tab) == "none none none"
}

// One volunteer made all the marks of the hand-made field, and these many others marked Ed too.
fn open_with_others(count: Size) -> BrowserTab {
  signed = hand_field.map(it => Source { ..it, volunteer: if it.is_mark() { "a" } else { none } })
  tab = open_field(
    sources: List.filled_by(count, who => mark_by("v{who}", "Ed{who}", 56.0, north: -22.0)) + signed
  )

  // Two piles of four votes tie in this field, and more marks move the chart enough to tip them.
  page_steps.use_offset(tab, "6", "8")
  tab.click("Sky")
  tab
}

test "a heap of volunteers' marks stays blue, since white means that the catalog agrees" {
  tab = open_with_others(20)
  expect lights(tab) == "white blue amber" and rims(tab) == "green pink none"
}

// The most red in a column of nine pixels.
fn reddest_near(tab: BrowserTab, x: F64, y: F64) -> Int {
  List.filled_by(9, step => tab.color_at(sky_canvas, x, y + F64(step - 4)).r).max() else 0
}

test "an unconfirmed galaxy has a faint outline" {
  tab = open_with_others(0)
  (x, y) = pixel_of(tab, 52.0, -30.0)
  expect 35 < reddest_near(tab, x - 9.0, y) < 90
  tab.click("Outlines")
  expect reddest_near(tab, x - 9.0, y) <= 35
}
