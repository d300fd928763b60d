import test_tabs { BrowserTab, css, role }
import ./export_reader { exported }
import ./fixtures { mark, reference }
import ./page_steps { choose, counts, heading, open_field, set_limit, use_offset }
import ./source { Source }

with test_tabs

fn number_in(tab: BrowserTab, selector: Literal, name: Str) -> F64? {
  try (try tab.attribute(css(selector), name)).to_float()?.round()
}

test "the checks show the estimate, and where the pairs fall" {
  tab = open_field()
  tab.click("Checks")
  expect tab.texts(css(".offset .finding"))
    == ["6.00\u{2033} E, 8.00\u{2033} N, give or take 0.50\u{2033}, from 4 pairs."]

  // The plot has 300 pixels for 134.4 arcseconds, and east is on the left.
  expect number_in(tab, ".removed", "cx") == 137.0 and number_in(tab, ".removed", "cy") == 132.0

  // This is Hal, 12 north of Hoag.
  expect number_in(tab, ".vote:nth-last-of-type(2)", "cy") == 123.0

  // Moving every mark a little south takes the pairs off the edges of the bins.
  use_offset(tab, "6", "8.2")
  expect tab.texts(css(".count")).join(" ") == "2 0 0 2 0 0 1 2 0 0"
  expect number_in(tab, ".accepted", "width") == 198.0

  // One mark is half as tall as two.
  expect number_in(tab, ".real:nth-of-type(14)", "height") == 113.0
  expect tab.has_text(css(".chance .finding"), "Of the 4 marks within 3.0σ")
}

// The marks are an arcsecond to either side of the edge of the search, by turns.
test "an offset on the edge of the search is measured, and drawn, from both sides of it" {
  tab = open_field(sources: List.filled_by(16, id => {
    north = 200.0 * F64(id / 2)
    if id % 2 == 1 { return reference("R{id}", 0.0, north: north) }
    mark("M{id}", 59.0 + F64(id % 4), north: north)
  }))

  tab.click("Checks")
  expect tab.has_text(css(".offset .finding"), "60.00\u{2033} E, 0.00\u{2033} ")
  expect tab.has_text(css(".offset .finding"), "give or take 0.35\u{2033}, from 8 pairs.")
  expect tab.count(css(".vote")) == 8 and counts(tab) == "0 0 8 0"
}

test "a stricter limit asks about more pairs, and never makes a mark new" {
  tab = open_field()
  tab.click("Checks")
  expect tab.value("Match a lone pair without asking, up to 3.0σ") == "3"
  (limit, expected) = each(("1.5", "1 4 2 2"), ("4.5", "1 1 5 2"))
  set_limit(tab, limit)
  expect counts(tab) == expected
  tab.click("Undo")
  expect counts(tab) == "1 2 4 2"
}

test "a decision waits while another offset breaks up its group" {
  tab = open_field()
  tab.click("Review Hal, Hoag")
  choose(tab, "2 galaxies, 1 new")
  tab.click("Accept")
  tab.click("Checks")

  // Every mark is now lone, and Bo, Cy, Flo, Gus and Hal are outside the outline.
  use_offset(tab, "-20", "0")
  expect counts(tab) == "3 5 0 8" and tab.is_visible("Your offset")
  tab.click("Go back to the estimate")
  expect counts(tab) == "2 1 4 3" and tab.value("East, in arcseconds") == "6"
  for mistake in ["", "east", "1e9"] {
    tab.type("East, in arcseconds", mistake)
    expect tab.is_disabled("Use this")
  }
}

test "a field with no measurable offset says so, until one is entered" {
  tab = open_field(sources: [mark("M", 10.0), reference("R", 0.0)])
  expect tab.has_text(role(:alert), "No shared offset could be measured")
  expect exported(tab).note("offset") == "not_found"
  use_offset(tab, "10", "0")
  expect counts(tab) == "0 0 1 0" and tab.count(role(:alert)) == 0
}

fn column(tab: BrowserTab, number: Literal) -> Text {
  tab.texts(css("tbody tr > :nth-child({number})")).join(",")
}

test "the table lists every object once, and follows a decision" {
  tab = open_field()
  tab.click("Entries")
  expect column(tab, "2") == "Known,Known,Known,Known,New,Undecided,Undecided,Not marked,Not marked"
  expect column(tab, "3") == "Match,Match,Match,Match,Unmatched,Blend,Match,Unmatched,Unmatched"
  expect column(tab, "4") == "Ada,Bo,Cy,Di,Ed,Flo + Gus,Hal,,"
  expect column(tab, "5") == "Andromeda,Bode,Cigar,Draco,,Fornax,Hoag,Izar,Jelly"
  expect column(tab, "6").starts_with("0.00012°,0.02794°,359.97222°")
  expect column(tab, "7").starts_with("+0.00000°,+0.01667°,+0.01667°,-0.01667°")
  expect column(tab, "8") == "1.8σ,1.8σ,0.0σ,0.0σ,,,3.6σ,,"

  tab.type("Search", "hoag")
  tab.click("G00008")
  expect heading(tab) == "A loose fit"
  choose(tab, "2 galaxies, 1 new")
  tab.click("Accept")
  expect column(tab, "2") == "Not marked"
}

// The galaxies are on a grid 10 arcseconds apart. 100 marks are on them, and 50 are in the gaps.
fn grid_field() -> List<Source> {
  var sources = List<Source>()
  for id in 0..400 {
    (column, row) = (id % 20 - 5, id / 20 - 5)
    (east, north) = (10.0 * F64(column), 10.0 * F64(row))
    sources.push(reference("R{id}", east, north: north))
    if 0 <= column < 10 and 0 <= row < 10 { sources.push(mark("M{id}", east, north: north)) }
    if 0 <= column < 10 and 0 <= row < 5 {
      sources.push(mark("N{id}", east + 5.0, north: north + 5.0))
    }
  }

  sources
}

fn figure_after(text: Str, words: Str) -> F64 {
  rest = text.cut_text(words).1 else panic("the words are there")
  rest.words().list()[0].replace("%", "").to_float() else panic("a number follows them")
}

// A mark is moved within a ring from 10 to 20 arcseconds out, which has the area of 33.3 circles of
// 3. That takes in 8.5 galaxies' circles for a mark on a galaxy, and 9.0 for one in a gap, or 25.9%
// in all. So the 50 marks that missed stand for 17.5 that hit.
test "the chance matches are the same on the page and in the file, and as worked out by hand" {
  tab = open_field(sources: grid_field())
  use_offset(tab, "0", "0")
  finding = tab.texts(css(".chance .finding"))[0]
  expected = figure_after(finding, "about ")
  expect expected.is_near(17.5, 1.0) and figure_after(finding, "close ").is_near(25.9, 1.0)
  expect tab.texts(css(".summary .figure"))[5] == "≈ {expected.to_fixed(1)}"
  expect exported(tab).note("expected_chance_matches")?.to_float() is some(written)
    and written.is_near(expected, 0.051)

  // The bin from 2.5 to 3 has 31% of a circle's area, or 12 of the 150 marks, at 2.25 pixels each.
  expect (number_in(tab, ".luck:nth-of-type(13)", "height") else 0.0).is_near(27.0, 3.0)

  // Half the limit has a quarter of the area, or 6.5%, so the 50 that missed stand for 3.5.
  set_limit(tab, "1.5")
  expect figure_after(tab.texts(css(".chance .finding"))[0], "about ").is_near(3.5, 0.5)
}
