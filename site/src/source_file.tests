fn marks_in(text: Str) -> List<Source> { read(text, :mark, 1500).sources }

fn refusal(text: Str) -> Text {
  _ = marks_in(text) catch problem { return problem.message }
  "It was read."
}

test "columns are found by name, whatever their order, case or separator" {
  position = Position { ra: 675_000_000, dec: -1_800_000 }
  expected = Source { name: "A", side: :mark, position, sigma: 250, radius: 4000 }
  text = each(
    "id,ra,dec,sigma,radius\nA,187.5,-0.5,0.25,4\n",
    "# From the archive, \"as is\r\n\r\nRadius, DEJ2000, mag, RAJ2000, err, Name\r\n4, -00:30:00, 17, 12:30:00, .25, \"A\"",
    "id;ra;dec;sigma;radius\nA;187,5;-0,5;0,25;4\n;;;;\n",
    "id\tra\tdec\tsigma\tradius\nA\t12 30 00\t-00 30 00\t0.25\t4\n",
  )
  expect marks_in(text) == [expected]
}

test "a missing name or uncertainty is filled in" {
  contents = read("ra,dec,sigma\n1,2,\n3,4,0.5\n", :reference, 200)
  expect contents.sources.map(it => "{it.name} {it.sigma}") == ["R1 200", "R2 500"]
  expect contents.assumed == 1
}

test "a row whose name looks like a comment isn't dropped" {
  expect marks_in("id,ra,dec\n#1,1,2\n#2,3,4\n").size == 2
}

test "a refusal says what's wrong, and where" {
  expect refusal("") == "Its first row needs the headings “ra” and “dec”."
  expect refusal("1,2\n3,4\n") == "Its first row needs the headings “ra” and “dec”."
  expect refusal("ra,dec\n") == "It has headings, but no rows."
  expect refusal("# note\nra,dec\n1,2\n\n1,91\n")
    == "Line 5: “91” isn't a declination from -90 to 90."
  expect refusal("ra,dec\n,2\n").starts_with("Line 2: “” isn't a right ascension")
  expect refusal("ra,dec\n1,\n").starts_with("Line 2: “” isn't a declination")
  expect refusal("ra,dec,err\n1,2,x\n").starts_with("Line 2: “x” isn't an uncertainty")
  expect refusal("ra,dec,err\n1,2,0\n").starts_with("Line 2: “0” isn't an uncertainty")
  expect refusal("ra,dec,radius\n1,2,-999\n").starts_with("Line 2: “-999” isn't a radius")
  expect refusal("id,ra,dec\nA,1,2\nA,3,4\n") == "Line 3: the name “A” has already been used."
  expect refusal("id,ra,dec\nA|B,1,2\n") == "Line 2: a name can't have “|” in it."
  expect refusal("ra,dec\n1,2\n3\n").starts_with("Line 3: ")
  expect refusal("ra,dec\n1,2,3\n").starts_with("Line 2: a row has a different number of cells")
  expect refusal("# note\n\nra,dec,ra\n1,2,3\n") == "Line 3: two columns have the same name."
}

test "a file may have the most rows, and no more" {
  expect marks_in("ra,dec\n" + "1,2\n".repeat(20_000)).size == 20_000
  expect refusal("ra,dec\n" + "1,2\n".repeat(20_001)).starts_with("It has more than 20,000 rows.")
}

test "a catalog may have twice as many, which is all that two such files can export" {
  expect read("ra,dec\n" + "1,2\n".repeat(40_000), :reference, 1).sources.size == 40_000
  expect read("ra,dec\n" + "1,2\n".repeat(40_001), :reference, 1) fails Problem {
    message: "It has more than 40,000 rows. Cut it down to the patch that was marked.",
  }
}

test "a source reads back as it was written" (
  position: Position,
  sigma: Uncertainty,
  radius: source.Radius,
) {
  written = Source { name: "NGC 1, \"north\"", side: :mark, position, sigma, radius }
  expect marks_in(write([written])) == [written]
}

test "no text makes the reader panic" (text: Text) {
  _ = refusal("id,ra,dec\n{text}") + refusal(text)
}

test "a heading that the page doesn't use may be written twice" {
  expect marks_in("id,ra,dec,flag,flag\nA,1,2,x,y\n") == marks_in("id,ra,dec\nA,1,2\n")
  expect refusal("id,ra,dec,ra\nA,1,2,3\n") == "Line 1: two columns have the same name."
}

test "headings that differ only in case count as duplicates" {
  headings = each("id,ra,dec,RA", "ra, dec, id, Ra", "ID,ra,dec,id")
  expect refusal("{headings}\n1,2,3,4\n") == "Line 1: two columns have the same name."
  expect marks_in("ra,dec,flag,FLAG\n1,2,x,y\n").size == 1
}

// The last three are read when there's no better column, and here there always is one.
type Unused = flag | mag | name | err | ra_deg

test "columns that the page doesn't use change nothing, whatever they are and wherever" (
  extras: List<(Unused, u8)>,
) {
  var columns: List<(Text, Text)> = [("id", "A"), ("ra", "1"), ("dec", "2"), ("sigma", "3")]
  plain = marks_in(file_of(columns))
  for (heading, place) in extras {
    columns.insert(place % (columns.size + 1), (heading.name, "9"))
  }

  expect marks_in(file_of(columns)) == plain

  columns.push((each("id", "ra", "dec", "sigma"), "4"))
  expect refusal(file_of(columns)) == "Line 1: two columns have the same name."
}

fn file_of(columns: [(Text, Text)]) -> Text {
  "{columns.map(it => it.0).join(",")}\n{columns.map(it => it.1).join(",")}\n"
}

test "an id that's made up doesn't clash with one that the file gives" {
  expect marks_in("id,ra,dec\nM2,1,2\n,3,4\n").map(it => it.name) == ["M2", "M2_2"]
  expect refusal("id,ra,dec\nM2,1,2\nM2,3,4\n") == "Line 3: the name “M2” has already been used."
}

// These are the ids that the page would like to make up.
const tempting_ids = ["", "", "", "M1", "M2", "M3", "M2_2", "M2_3", "R1", "R2", "R1_2"]

type FewRows = List<u8> where 1 <= it.size <= 6

test "a file is refused just when it gives an id twice, and otherwise all its ids differ" (
  picks: FewRows,
  side: Side,
) {
  ids: List<Text> = picks.map(pick => "{tempting_ids[pick % tempting_ids.size]}")
  given = ids.filter(id => not id.is_empty())
  text = "id,ra,dec\n" + ids.map(id => "{id},1,2\n").join("")
  if Set.of(given).size < given.size {
    expect read(text, side, 1) fails Problem { .. }
    return
  }

  names = read(text, side, 1).sources.map(it => it.name)
  expect Set.of(names).size == ids.size
  for place, id in ids { expect id.is_empty() or names[place] == id }
}

test "a mark's volunteer is trimmed, and comes from `volunteer`, or else `user_name`" {
  text = each(
    "ra,dec,User_Name\n1,2, Ann \n1,2,ann\u{a0}\n",
    "user_name,ra,dec,volunteer\n,1,2,Ann\nx,1,2,\" ann\"\n",
  )
  expect marks_in(text).map(it => it.volunteer else "nobody") == ["Ann", "ann"]
}

test "a blank volunteer refuses the marks, but a catalog's column is ignored" {
  blank = each("", "  ", "\u{a0}")
  text = "ra,dec,volunteer,user_name\n1,2,a,a\n3,4,{blank},b\n"
  expect refusal(text) == "Line 3: the volunteer's name is blank."
  expect read(text.replace("user_name", each("user_name", "volunteer")), :reference, 1)
    == read("ra,dec\n1,2\n3,4\n", :reference, 1)
}
