import test_tabs { css, open_tab, role }
import ./fixtures { mark, reference }
import ./page_steps { counts, drop_file, hand_field, load, open_field, subtitle }
import ./source { Source }
import ./source_file

with test_tabs

test "the page opens on an invented field, and can invent another" {
  tab = open_tab("/")
  expect subtitle(tab) == "Across the wrap (invented) · 136 marks · 131 catalog galaxies"
  tab.click("Invent a field")
  tab.click("Around the pole")
  expect subtitle(tab).starts_with("Around the pole (invented)")
}

test "two files are matched, and the figures are those worked out by hand" {
  tab = open_field()
  expect subtitle(tab) == "marks.csv · 8 marks · 8 catalog galaxies"
  expect counts(tab) == "1 2 4 2"
  expect tab.texts(css(".summary .figure"))[4] == "10.00\u{2033}"
  expect tab.is_visible("6.00\u{2033} E, 8.00\u{2033} N")
}

test "a small field can replace a large one whose group is open" {
  tab = open_tab("/")
  tab.click("Entries")
  tab.click("Start")
  load(tab, hand_field)
  expect counts(tab) == "1 2 4 2" and tab.is_visible("0 of 2 settled")
}

test "a bad file says why, can be replaced, and leaves the open field alone" {
  tab = open_tab("/")
  tab.click("Load files")
  drop_file(tab, "mark", "mine.csv", "ra,dec\n1,2\n1,95\n")
  drop_file(tab, "reference", "theirs.csv", "ra,dec\n1,2\n")
  expect tab.is_visible("mine.csv wasn't loaded. Line 3: “95” isn't a declination from -90 to 90.")
  expect tab.is_disabled("Match them")
  drop_file(tab, "mark", "mine.csv", "ra,dec\n1,2\n")
  expect tab.is_visible("mine.csv has 1 position, with a typical sigma of 1.000\u{2033}.")
    and not tab.is_disabled("Match them")
  tab.click("Cancel")
  expect subtitle(tab).starts_with("Across the wrap")
}

test "the dialog names the column that it took for sigma" {
  tab = open_tab("/")
  tab.click("Load files")
  drop_file(tab, "mark", "a.csv", "id,ra,dec,err\nA,1,2,0.5\n")
  drop_file(tab, "reference", "b.csv", "ra,dec,error, PosErr\n1,2,9,0.25\n")
  expect tab.texts(css(".state")) == [
    "a.csv has 1 position, with a typical sigma of 0.500\u{2033}. Sigma comes from the column “err”.",
    "b.csv has 1 position, with a typical sigma of 0.250\u{2033}. Sigma comes from the column “PosErr”.",
  ]
}

test "the dialog names the volunteers' column and counts them, for the marks alone" {
  tab = open_tab("/")
  tab.click("Load files")
  text = "ra,dec,User_name\n1,2,ann\n1,3, ann\n1,4,Ann\n"
  drop_file(tab, "mark", "a.csv", text)
  drop_file(tab, "reference", "b.csv", text)
  expect tab.texts(css(".state")) == [
    "a.csv has 3 positions, with a typical sigma of 1.000\u{2033}. The column “User_name” names 2 volunteers.",
    "b.csv has 3 positions, with a typical sigma of 0.300\u{2033}.",
  ]
}

test "the sigma that's entered is used for rows that have none" {
  tab = open_tab("/")
  tab.click("Load files")
  drop_file(tab, "mark", "marks.csv", "ra,dec\n1,0.002\n")
  drop_file(tab, "reference", "catalog.csv", "ra,dec,sigma\n1,0,0.1\n")
  (sigma, expected) = each(("1", "0 1 0 1"), ("2", "0 1 0 0"), ("3", "0 0 1 0"))
  tab.type("Sigma for the 1 with none, in arcseconds", sigma)
  tab.click("Match them")
  expect counts(tab) == expected
}

test "uncertainties in the wrong units are refused" {
  tab = open_tab("/")
  tab.click("Load files")
  drop_file(tab, "mark", "marks.csv", "ra,dec,sigma\n1,0,800\n")
  drop_file(tab, "reference", "catalog.csv", "ra,dec\n" + "1,0.5\n".repeat(60))
  expect tab.has_text(role(:alert), "in arcseconds") and tab.is_disabled("Match them")
}

test "three marks of one galaxy measure no offset, and the page warns of it" {
  tab = open_tab("/")
  tab.click("Load files")
  drop_file(tab, "mark", "marks.csv", "ra,dec\n10,0.0083\n10.0001,0.0083\n10,0.0084\n")
  drop_file(tab, "reference", "catalog.csv", "ra,dec\n10,0\n10.05,0.1\n")
  tab.click("Match them")
  expect tab.has_text(role(:alert), "No shared offset could be measured")
  expect tab.texts(css(".summary .figure"))[4] == "0.00\u{2033}"
}

// The true offset is 10. The rough marks make it 11, give or take 1.
test "a precise mark isn't called new for missing its galaxy by the offset's own error" {
  var sources: List<Source> = [mark("Fine", 10.0, sigma: 100), reference("R", 0.0, sigma: 100)]
  for id in 1..=4 {
    sources.push(mark("M{id}", 150.0 * F64(id) + 11.0, sigma: 2000))
    sources.push(reference("R{id}", 150.0 * F64(id), sigma: 100))
  }

  expect counts(open_field(sources: sources)) == "0 0 5 0"
}

test "every view fits a phone" {
  tab = open_tab("/")
  tab.resize(360, 740)
  for button in ["Start", "Checks", "Entries", "Load files"] {
    tab.click(button)
    expect not tab.overflows_horizontally(css("html"))
    expect not tab.overflows_horizontally(css(".sheet"))
  }
}

test "nothing that's done at random breaks the page" {
  set_time_limit(120s)
  tab = open_field()
  tab.click("Start")
  tab.run_random_steps(80)
}

// The marks are 5 arcseconds east of their galaxies, which are 30 apart on a grid across the wrap.
// Every tenth mark is in a gap instead, and every hundredth is a loose fit. The gaps of the top row
// are outside the catalog's outline, and so is the one beyond its northwest corner, which makes 21.
fn largest_field() -> List<Source> {
  var sources = List<Source>()
  for id in 0..source_file.most_rows(:mark) {
    (east, north) = (
      30.0 * F64(id % 200 - 100) + F64(id * id % 7),
      30.0 * F64(id / 200) + F64(id * id % 11) / 2.0,
    )
    miss = if id % 10 == 0 { 15.0 } else if id % 100 == 1 { 4.0 } else { 0.0 }
    sources.push(mark("M{id}", east + 5.0, north: north + miss))
    sources.push(reference("R{id}", east, north: north))
  }

  sources
}

test "the largest files are matched, reviewed and exported" {
  set_time_limit(240s)
  tab = open_field(sources: largest_field())
  expect counts(tab) == "1,979 221 17,800 2,000"
  tab.click("Start")
  tab.click("Accept")
  tab.click("Entries")
  tab.click("Export")
  expect tab.downloads()[0].text().lines().size == 7 + 22_000
  tab.reload()
  expect counts(tab) == "1,979 220 17,801 2,000"
}

// No two of these are near each other, so each is an entry of its own.
fn unrelated(side: source.Side, count: Int) -> List<Source> {
  List.filled_by(count, id => {
    (east, north) = (200.0 * F64(id % 50 - 25), 200.0 * F64(id / 50))
    if side == :mark {
      mark("M{id}", east, north: north + 100.0)
    } else {
      reference("R{id}", east, north: north)
    }
  })
}

test "the longest export of two 20,000-row files loads as a catalog, and a longer one says it won't" {
  set_time_limit(240s)
  advice = "To load it as a catalog, first cut it down to 40,000 rows."
  marks = unrelated(:mark, 20_000)
  tab = open_field(sources: marks + unrelated(:reference, 20_000))
  tab.click("Export")
  waiting = "Those in 20,000 doubtful groups are marked as undecided."
  expect tab.is_visible("Exported 40,000 entries. {waiting}") and not tab.is_visible(advice)

  tab.click("Load files")
  drop_file(tab, "mark", "marks.csv", source_file.write(marks[1..] + [mark("New", 100.0)]))
  drop_file(tab, "reference", "combined.csv", tab.downloads()[0].text())
  tab.click("Match them")
  expect counts(tab) == "1 0 19,999 20,001"
  tab.click("Export")
  expect tab.is_visible(advice)
}

test "a field that's one long chain of neighbors can still be settled" {
  set_time_limit(120s)
  var sources = List<Source>()
  for id in 0..1000 {
    (east, north) = (4.0 * F64(id % 40), 4.0 * F64(id / 40))
    sources.push(mark("M{id}", east, north: north))
    sources.push(reference("R{id}", east, north: north))
  }

  tab = open_field(sources: sources)
  tab.click("Start")
  tab.click("Sort them by hand")
  tab.click("Accept")
  expect counts(tab) == "0 0 1,000 0"
}
