// The example in README.md, run as it's shown there.
import test_tabs { BrowserTab, css, open_tab }
import ./export_reader { exported }
import ./page_steps { counts, load_files, use_offset }

with test_tabs

const marks = """
  ra,dec
  23:59:50.2,+00:00:00
  00:00:00.2,+00:02:00
  00:00:10.2,+00:00:00
  23:59:59.0,+00:00:30
  """

const catalog = """
  id,ra,dec
  A,23:59:50,+00:00:00
  B,00:00:00,+00:02:00
  C,00:00:10,+00:00:00
  D,00:00:00,-00:02:00
  """

const combined = """
  # offset = measured
  # offset_removed_east_arcsec = 3.000
  # offset_removed_north_arcsec = 0.000
  # match_limit_sigma = 3.0
  # expected_chance_matches = 0.00
  # groups_awaiting_review = 0
  id,ra,dec,sigma_arcsec,radius_arcsec,entry,outcome,decided,marks,references,separation_arcsec,separation_sigma,chance_probability
  G00001,359.9583333,0.0000000,0.291,0.000,match,known,automatic,M1,A,0.000,0.00,0.00017
  G00002,0.0000000,0.0333333,0.291,0.000,match,known,automatic,M2,B,0.000,0.00,0.00017
  G00003,0.0416667,0.0000000,0.291,0.000,match,known,automatic,M3,C,0.000,0.00,0.00017
  G00004,359.9950000,0.0083333,1.167,0.000,unmatched,new,automatic,M4,,,,
  "G00008","0.0000000","-0.0333333","0.300","0.000","unmatched","unmarked","automatic","","D","","",""

  """

const readme: [u8] = embed "../../README.md"

expect [marks, catalog, combined].all(file => readme.contains("```\n{file.trim()}\n```"))

fn open_marks(against: Str) -> BrowserTab {
  tab = open_tab("/")
  load_files(tab, marks, against)
  tab
}

test "three marks across the wrap give the offset, and the fourth is new" {
  tab = open_marks(catalog)
  expect counts(tab) == "1 0 3 1" and tab.is_visible("This field has 1 new galaxy.")
  tab.click("Checks")
  expect tab.texts(css(".offset .finding"))
    == ["3.00\u{2033} E, 0.00\u{2033} N, give or take 0.60\u{2033}, from 3 pairs."]
  expect exported(tab).text == combined
}

test "with only A and C there's no offset, and then no inside to the catalog" {
  tab = open_marks(catalog.lines().filter(it => it[0] is not 'B' | 'D').join("\n"))
  expect counts(tab) == "0 2 2 0"
  expect tab.texts(css(".queue strong")) == ["No offset yet", "No offset yet"]
  use_offset(tab, "3", "0")
  expect counts(tab) == "0 2 2 0"
  expect tab.texts(css(".queue strong")) == ["Outside the catalog", "Outside the catalog"]
  expect tab.has_text(css(".alert"), "2 marks wait for review outside the catalog's outline")
}
