// Reads a CSV file of marks, or of catalog galaxies. One bad row refuses the whole file, since a
// catalog that's silently missing a galaxy would make its mark look new.
import csv
import unicode
import ./angles
import ./sky { Position }
import ./source { Side, Source, Uncertainty }

// An export can have a row for every mark and every reference, so a catalog is given more room.
pub table most_rows(side: Side) -> Int {
  :mark      => 20_000
  :reference => 40_000
}

// The export puts this between the names of a blend's members, so a name can't have it.
pub const name_separator = "|"

pub data Problem { message: Text }

// `assumed` counts the rows that had no uncertainty of their own. The rest had theirs under
// `sigma_heading`.
pub data Contents {
  sources: List<Source>,
  assumed: Size,
  sigma_heading: Text?,
  volunteer_heading: Text?,
}

// A column may have any of these headings, in any case. The earliest in the list is preferred.
table Column | headings: Str {
  id         | "id name objid object_id source_id mark_id designation"
  ra         | "ra ra_deg raj2000 _raj2000 ra_icrs alpha_j2000"
  dec        | "dec dec_deg de dej2000 _dej2000 decj2000 de_icrs delta_j2000"
  sigma      | "sigma_arcsec sigma uncertainty pos_err poserr error err"
  radius     | "radius_arcsec radius"
  volunteer  | "volunteer user_name"
}

data Row { line: Size, cells: Map<Column, Text> }

pub fn read(text: Str, side: Side, assumed_sigma: Uncertainty) -> Contents fails Problem {
  (rows, headings) = rows_of(text, side) catch csv.ParseError(error) {
    fail problem(error.line, "{error.kind.message()}")
  }

  if rows.is_empty() { fail Problem { message: "It has headings, but no rows." } }

  given = Set.of(rows.filter_map(row => row.cells.get(:id)))
  var sources = List<Source>(), names = Set<Text>()
  for place, row in rows {
    name = row.cells.get(:id) else made_up_name(side, place + 1, given)
    if names.has(name) {
      fail problem(row.line, "the name “{name}” has already been used")
    }

    if name.contains(name_separator) {
      fail problem(row.line, "a name can't have “{name_separator}” in it")
    }

    names.add(name)
    sources.push(Source {
      name,
      side,
      position: row.position(),
      sigma: row.sigma() else assumed_sigma,
      radius: row.radius(),
      volunteer: if headings.has(:volunteer) { row.volunteer() } else { none },
    })
  }

  Contents {
    sources,
    assumed: rows.count(row => not row.cells.has(:sigma)),
    sigma_heading: headings.get(:sigma),
    volunteer_heading: headings.get(:volunteer),
  }
}

// The row's number keeps it apart from the other names that are made up.
fn made_up_name(side: Side, row_number: Int, given: Set<Text>) -> Text {
  claim not given.has(result)

  plain = "{if side == :mark { "M" } else { "R" }}{row_number}"
  var name = plain, tries = 1
  while given.has(name) {
    tries += 1
    name = "{plain}_{tries}"
  }

  name
}

fn problem(line: Size, what: Str) -> Problem { Problem { message: "Line {line}: {what}." } }

// Returns the rows and the heading of each column that's read. A blank cell is left out of its row.
fn rows_of(text: Str, side: Side) -> (List<Row>, Map<Column, Text>) {
  limit = most_rows(side)
  body = without_preamble(text)
  separator = separator_of(body)
  repaired = csv.repair(body, separator, leniency: csv.Leniency { trim_around_quotes: true })

  // A named reader would refuse any duplicate heading, even one that the page has no use for.
  var reader = csv.reader(repaired, separator)
  headings: List<Text> = if reader.next() { copy reader.row } else { [] }
  lowered = headings.map(heading => heading.trim().lower_ascii())
  places = find_columns(lowered, side)
  if is_any_duplicated(lowered, places.values()) {
    fail csv.ParseError { line: reader.line, kind: :duplicate_column }
  }

  var rows = List<Row>()
  while reader.next() {
    if reader.row.size != headings.size {
      fail csv.ParseError { line: reader.line, kind: :wrong_cell_count }
    }

    if reader.row.all(cell => cell.is_blank()) { continue }
    if rows.size == limit {
      fail Problem {
        message: "It has more than {limit.with_commas()} rows. Cut it down to the patch that was marked.",
      }
    }

    var cells = Map<Column, Text>()
    for column, place in places {
      if not reader.row[place].is_blank() { cells[column] = reader.row[place].trim() }
    }

    rows.push(Row { line: reader.line, cells })
  }

  (rows, Map.of(places.keys(), column => (column, "{headings[places[column]].trim()}")))
}

// The page's own files need no guess, which an odd name in them could mislead.
fn separator_of(body: Str) -> csv.Separator {
  if body.trim().starts_with("id,ra,dec,") { ',' } else { csv.guess_separator(body) }
}

// Blanks the comments above the headings, so that lines keep their numbers. Further down, a line
// that starts with # is a row, whose name is something like #12.
fn without_preamble(text: Str) -> Text {
  var rest = text, skipped = ""
  while rest.cut('\n') is (line, some(after)) and (line.starts_with("#") or line.is_blank()) {
    skipped.add("\n")
    rest = after
  }

  skipped + rest
}

fn find_columns(lowered: [Text], side: Side) -> Map<Column, Size> fails Problem {
  var places = Map<Column, Size>()
  for column in Column.all {
    if column == :volunteer and side == :reference { continue }
    found = column.headings.words().list().filter_map(word => lowered.find_where(it => it == word))
    if found.first() is some(place) { places[column] = place }
  }

  if not places.has(:ra) or not places.has(:dec) {
    fail Problem { message: "Its first row needs the headings “ra” and “dec”." }
  }

  places
}

// Whether the heading at any of these places is written twice.
fn is_any_duplicated(headings: [Text], places: [Size]) -> Bool {
  places.any(place => headings.count(it => it == headings[place]) > 1)
}

fn Row.position(self) -> Position fails Problem {
  (ra, dec) = (@cells.get(:ra) else "", @cells.get(:dec) else "")
  Position {
    ra: angles.read_longitude(ra)
      else fail problem(@line, "“{ra}” isn't a right ascension, such as 187.5 or 12:30:00"),
    dec: angles.read_latitude(dec)
      else fail problem(@line, "“{dec}” isn't a declination from -90 to 90"),
  }
}

fn Row.sigma(self) -> Uncertainty? fails Problem {
  cell = try @cells.get(:sigma)
  Uncertainty.of(angles.read_arcseconds(cell) else 0)
    else fail problem(@line, "“{cell}” isn't an uncertainty above 0 and up to 3600 arcseconds")
}

fn Row.radius(self) -> source.Radius fails Problem {
  cell = @cells.get(:radius) else return 0
  source.Radius.of(angles.read_arcseconds(cell) else -1)
    else fail problem(@line, "“{cell}” isn't a radius from 0 to 3600 arcseconds")
}

// People type these names, so they may be padded with any kind of space.
fn Row.volunteer(self) -> Text fails Problem {
  name = unicode.trim(@cells.get(:volunteer) else "")
  if name.is_empty() { fail problem(@line, "the volunteer's name is blank") }
  name
}

// Writes sources as `read` takes them. Seven decimal places of a degree keep every milliarcsecond.
pub fn write(sources: [Source]) -> Text {
  var out = csv.Writer.for_programs(',')
  var headings: List<Text> = ["id", "ra", "dec", "sigma_arcsec", "radius_arcsec"]
  if source.names_volunteers(sources) { headings.push("volunteer") }
  out.write_row(headings)
  for each in sources {
    out.write_cell(each.name)
    for angle in [each.position.ra, each.position.dec] {
      out.write_cell(sky.in_degrees(angle).to_fixed(7))
    }

    for angle in [each.sigma, each.radius] { out.write_cell(sky.in_arcseconds(angle).to_fixed(3)) }
    if each.volunteer is some(name) { out.write_cell(name) }
    out.end_row()
  }

  out.take_text()
}
