// The combined catalog as a table.
import fields
import extra/data_table
import ./combined { Galaxy }
import ./counting
import ./describing
import ./review
import ./session
import ./wording

// The table sorts and searches by these fields.
data Row {
  name: Text,
  group: Int,
  outcome: Text,
  kind: Text,
  marks: Text,
  shown_marks: Text,
  references: Text,
  ra: Int,
  dec: Int,
  sigmas: F64?,
  volunteers: Int,
}

pub Row is fields.Fields

fn row_of(galaxy: Galaxy) -> Row {
  (survey, entry) = (session.survey, galaxy.entry)
  ids = survey.marks_in(entry.members)
  marks = ids.map(id => survey.sources[id].name).join(" + ")
  Row {
    name: galaxy.name,
    group: entry.group,
    outcome: entry.outcome.label,
    kind: entry.kind.label,
    marks,
    // A hundred volunteers' marks would make one row taller than the window.
    shown_marks: if session.has_volunteers { describing.names(survey, ids, " + ") } else { marks },
    references: survey.references_in(entry.members).map(id => survey.sources[id].name).join(" + "),
    ra: galaxy.position.ra,
    dec: galaxy.position.dec,
    sigmas: galaxy.fit?.sigmas,
    volunteers: counting.volunteers(survey, entry.members),
  }
}

pub view CatalogView() {
  live columns = [
    data_table.column("name", "Galaxy"),
    data_table.column("outcome", "Outcome", filter: true),
    data_table.column("kind", "Entry", filter: true),
    data_table.column("marks", "Marks", cell_class: "wrap"),
    data_table.column("references", "In the catalog", cell_class: "wrap"),
    data_table.column("ra", "RA", searchable: false),
    data_table.column("dec", "Dec", searchable: false),
    data_table.column("sigmas", "Apart", searchable: false),
    data_table.column("volunteers", "Volunteers", searchable: false),
  ].filter(it => session.has_volunteers or it.field != "volunteers")
  live rows = session.galaxies.map(galaxy => row_of(galaxy))
  live table = data_table.table(@rows, row => row.name, @columns)

  <div class="catalog">
    <data_table.DataTable table={@table} label="The combined catalog">
      view cell(row, field) { <Cell row={row} field={field}/> }
    </data_table.DataTable>
  </div>
}

view Cell(row: Row, field: Str) {
  match field {
    "name" => <button class="link" on.click={review.open(row.group)}>{row.name}</button>
    "outcome" => <span class="outcome" data-outcome={row.outcome}>{row.outcome}</span>
    "kind" => "{row.kind}"
    "marks" => "{row.shown_marks}"
    "references" => "{row.references}"
    "ra" => "{wording.longitude(row.ra, 5)}°"
    "dec" => "{wording.latitude(row.dec, 5)}°"
    "volunteers" => "{row.volunteers}"
    else => if row.sigmas is some(sigmas) { "{sigmas.to_fixed(1)}σ" }
  }
}
