import test_tabs { BrowserTab, css, role }
import ./fixtures { mark, reference }
import ./page_steps { choose, counts, heading, open_field }

with test_tabs

fn use_offset(tab: BrowserTab, east: Str, north: Str) {
  tab.type("East, in arcseconds", east)
  tab.type("North, in arcseconds", north)
  tab.click("Use this")
}

fn number_in(tab: BrowserTab, selector: Literal, name: Str) -> F64? {
  try (try tab.attribute(css(selector), name)).to_float()?.round()
}

test "the checks show the estimate, and where the pairs fall" {
  tab = open_field()
  tab.click("Checks")
  expect tab.texts(css(".offset .finding"))
    == ["6.00\u{2033} E, 8.00\u{2033} N, give or take 0.50\u{2033}, from 4 pairs."]

  // The plot has 300 pixels for 134.4 arcseconds, and east is on the left.
  expect number_in(tab, ".removed", "cx") == 137.0 and number_in(tab, ".removed", "cy") == 132.0

  // This is Hal, 12 north of Hoag.
  expect number_in(tab, ".vote:nth-last-of-type(2)", "cy") == 123.0

  // Moving every mark a little south takes the pairs off the edges of the bins.
  use_offset(tab, "6", "8.2")
  expect tab.texts(css(".count")).join(" ") == "2 0 0 0 2 0 0 1 2 0"
  expect tab.has_text(css(".chance .finding"), "Of the 4 marks within 3.0σ")
}

test "a stricter limit asks about more pairs, and never makes a mark new" {
  tab = open_field()
  tab.click("Checks")
  (limit, expected) = each(("1.5", "1 4 2 2"), ("4.5", "1 1 5 2"))
  tab.type("Match a lone pair without asking, up to 3.0σ", limit)
  tab.press("tab")
  expect counts(tab) == expected
  tab.click("Undo")
  expect counts(tab) == "1 2 4 2"
}

test "a decision waits while another offset breaks up its group" {
  tab = open_field()
  tab.click("Review Hal, Hoag")
  choose(tab, "2 galaxies, 1 new")
  tab.click("Accept")
  tab.click("Checks")
  use_offset(tab, "-20", "0")
  expect counts(tab) == "8 0 0 8" and tab.is_visible("Your offset")
  tab.click("Go back to the estimate")
  expect counts(tab) == "2 1 4 3" and tab.value("East, in arcseconds") == "6"
  tab.type("East, in arcseconds", each("", "east", "1e9"))
  expect tab.is_disabled("Use this")
}

test "a field with no measurable offset says so, until one is entered" {
  tab = open_field(sources: [mark("M", 10.0), reference("R", 0.0)])
  expect tab.has_text(role(:alert), "No shared offset could be measured")
  tab.click("Checks")
  use_offset(tab, "10", "0")
  expect counts(tab) == "0 0 1 0" and tab.count(role(:alert)) == 0
}

fn column(tab: BrowserTab, number: Literal) -> Text {
  tab.texts(css("tbody tr > :nth-child({number})")).join(",")
}

test "the table lists every object once, and follows a decision" {
  tab = open_field()
  tab.click("Entries")
  expect column(tab, "2") == "Known,Known,Known,Known,New,Undecided,Undecided,Not marked,Not marked"
  expect column(tab, "3") == "Match,Match,Match,Match,Unmatched,Blend,Match,Unmatched,Unmatched"
  expect column(tab, "4") == "Ada,Bo,Cy,Di,Ed,Flo + Gus,Hal,,"
  expect column(tab, "5") == "Andromeda,Bode,Cigar,Draco,,Fornax,Hoag,Izar,Jelly"
  expect column(tab, "6").starts_with("0.00008°,0.02798°,359.97222°")
  expect column(tab, "7").starts_with("+0.00000°,+0.01667°,+0.01667°,-0.01667°")
  expect column(tab, "8") == "2.0σ,2.0σ,0.0σ,0.0σ,,,4.0σ,,"

  tab.type("Search", "hoag")
  tab.click("G00008")
  expect heading(tab) == "A loose fit"
  choose(tab, "2 galaxies, 1 new")
  tab.click("Accept")
  expect column(tab, "2") == "Not marked"
}
