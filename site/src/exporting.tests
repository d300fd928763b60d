import csv
import test_tabs
import ./export_reader { exported }
import ./page_steps { drop_file, open_field, set_limit, use_offset }

// With the offset's error of 0.5, a mark's error of 0.8 becomes 0.943. A reference's is 0.6, so a
// match lies 0.288 of the way from its reference to its mark.
// No moved mark finds a partner in so empty a field, so each chance is 1 in 6,001.
const expected = """
  # offset = measured
  # offset_removed_east_arcsec = 6.000
  # offset_removed_north_arcsec = 8.000
  # match_limit_sigma = 3.0
  # expected_chance_matches = 0.00
  # groups_awaiting_review = 1
  id,ra,dec,sigma_arcsec,radius_arcsec,entry,outcome,decided,marks,references,separation_arcsec,separation_sigma,chance_probability
  G00001,0.0001178,0.0000000,0.506,0.000,match,known,automatic,Ada,Andromeda,2.000,1.79,0.00017
  G00002,0.0279378,0.0166667,0.506,0.000,match,known,automatic,Bo,Bode,2.000,1.79,0.00017
  G00003,359.9722222,0.0166667,0.506,0.000,match,known,automatic,Cy,Cigar,0.000,0.00,0.00017
  G00004,359.9722222,-0.0166667,0.506,0.000,match,known,automatic,Di,Draco,0.000,0.00,0.00017
  G00005,0.0138889,-0.0083333,0.943,0.000,unmatched,new,automatic,Ed,,,,
  G00006,0.0277778,-0.0166667,1.633,0.000,blend,known,settled,Flo|Gus,Fornax,,,
  G00008,0.0000000,0.0169869,0.506,0.000,match,undecided,pending,Hal,Hoag,4.000,3.58,0.00017
  G00015,359.9861111,0.0083333,0.600,0.000,unmatched,unmarked,automatic,,Izar,,,
  G00016,359.9861111,-0.0083333,0.600,0.000,unmatched,unmarked,automatic,,Jelly,,,

  """

test "the exported catalog is the one that was worked out by hand" with test_tabs {
  tab = open_field()
  tab.click("Start")
  tab.click("Accept")
  tab.click("Export")
  expect tab.is_visible("Exported 9 entries. Those in 1 doubtful group are marked as undecided.")

  // The cells are compared, since the writer quotes a row that has a minus sign in it.
  expect tab.downloads().map(file => csv.rows(file.text(), ',')) == [csv.rows(expected, ',')]
}

test "the export gives the offset and the limit that were entered" with test_tabs {
  tab = open_field()
  use_offset(tab, "5.5", "8.25")
  set_limit(tab, "4.5")
  expect exported(tab).notes[..4] == [
    "offset = entered",
    "offset_removed_east_arcsec = 5.500",
    "offset_removed_north_arcsec = 8.250",
    "match_limit_sigma = 4.5",
  ]
}

test "a mark with no id is exported under one of its own" with test_tabs {
  tab = test_tabs.open_tab("/")
  tab.click("Load files")
  drop_file(tab, "mark", "marks.csv", "id,ra,dec\nM2,1,2\n,1.1,2\n")
  drop_file(tab, "reference", "catalog.csv", "ra,dec,flag,flag\n1,2,a,b\n")
  tab.click("Match them")
  expect exported(tab).rows.map(row => row.marks) == ["M2", "M2_2"]
}
