// The combined catalog's rows, and the file that they're exported in.
import csv
import ./chance { Trials }
import ./counting
import ./distortion { Distortion }
import ./ledger { Entry }
import ./placing
import ./plane { Point }
import ./sky { Position }
import ./source { Uncertainty }
import ./source_file
import ./survey { Survey }
import ./thresholds { Thresholds }
import ./wording

// How well a match's two sides agree. `chance` is how often a misplaced mark of the same sigma does
// as well.
pub data Fit { distance: Int, sigmas: F64, chance: F64 }

// `sigma` is kept to what a file may give, so that the export can be loaded again.
pub data Galaxy { entry: Entry, name: Text, position: Position, sigma: Uncertainty, fit: Fit? }

pub type OffsetOrigin = measured | entered | not_found

// How the catalog was made, for the top of the file.
pub data Notes {
  offset: Point,
  offset_origin: OffsetOrigin,
  thresholds: Thresholds,
  chance_matches: F64,
  pending_groups: Size,
  distortion: Distortion?,
}

const headings: List<Text> = [
  "id", "ra", "dec", "sigma_arcsec", "radius_arcsec", "entry", "outcome", "decided", "marks",
  "references", "separation_arcsec", "separation_sigma", "chance_probability",
]

pub fn galaxies(survey: Survey, entries: [Entry], trials: Trials) -> List<Galaxy> {
  claim result.size == entries.size and every at, each in result { each.entry == entries[at] }

  entries.map(entry => galaxy(survey, entry, trials))
}

// A galaxy is named for its first member, so that deciding about others doesn't rename it. A repeat
// names one only if it has nothing else.
fn galaxy(survey: Survey, entry: Entry, trials: Trials) -> Galaxy {
  members = counting.measured(survey, entry.members)
  (position, error) = placing.of_galaxy(survey, members, is_blend: entry.kind == :blend)
  fit: Fit? = if entry.kind == :matched {
    fit_of(survey, survey.marks_in(members), survey.references_in(members)[0], trials)
  } else {
    none
  }

  sigma = error.round().to_int_clamped(1, sky.degree)
  first = counting.members(survey, entry.members).first() else entry.members[0]
  Galaxy { entry, name: "G{(first + 1).zero_pad(5)}", position, sigma, fit }
}

fn fit_of(survey: Survey, marks: [Size], reference: Size, trials: Trials) -> Fit {
  sigmas = survey.mean_sigmas(marks, reference)
  chance = trials.chance(survey.mean(marks), sigmas)
  Fit { distance: survey.mean_distance(marks, reference), sigmas, chance }
}

pub fn names(survey: Survey, ids: [Size]) -> Text {
  ids.map(id => survey.sources[id].name).join(source_file.name_separator)
}

pub fn to_csv(survey: Survey, all: [Galaxy], notes: Notes) -> Text {
  var out = csv.Writer.for_people(',', line_ending: :lf)
  has_volunteers = source.names_volunteers(survey.sources)
  out.write_row(if has_volunteers { headings + ["volunteers"] } else { headings })
  for each in all {
    var row = cells(survey, each)
    if has_volunteers {
      row.push("{counting.volunteers(survey, each.entry.members)}")
    }

    out.write_row(row)
  }

  needed = if has_volunteers { "# volunteers_needed = {notes.thresholds.needed}\n" } else { "" }
  repeated = if survey.repeats.is_empty() {
    ""
  } else {
    "# repeated_clicks = {survey.repeats.size}\n"
  }

  preamble(notes) + needed + repeated + warnings(notes.distortion) + out.take_text()
}

fn preamble(notes: Notes) -> Text {
  """
    # offset = {notes.offset_origin.name}
    # offset_removed_east_arcsec = {notes.offset.east.to_fixed(3)}
    # offset_removed_north_arcsec = {notes.offset.north.to_fixed(3)}
    # match_limit_sigma = {notes.thresholds.sure_sigmas.to_fixed(1)}
    # expected_chance_matches = {notes.chance_matches.to_fixed(2)}
    # groups_awaiting_review = {notes.pending_groups}

    """
}

fn warnings(found: Distortion?) -> Text {
  var lines = ""
  if found?.turn_degrees is some(degrees) {
    lines.add("# warning_field_turned_degrees = {wording.roughly(degrees)}\n")
  }

  if found?.stretch_percent is some(percent) {
    lines.add("# warning_field_stretched_percent = {wording.roughly(percent)}\n")
  }

  lines
}

fn cells(survey: Survey, each: Galaxy) -> List<Text> {
  members = each.entry.members
  radius = counting.measured(survey, members).map(id => survey.sources[id].radius).max() else 0
  [
    each.name,
    wording.longitude(each.position.ra, 7),
    sky.in_degrees(each.position.dec).to_fixed(7),
    sky.in_arcseconds(each.sigma).to_fixed(3),
    sky.in_arcseconds(radius).to_fixed(3),
    each.entry.kind.label.lower_ascii(),
    each.entry.outcome.name,
    each.entry.standing.name,
    names(survey, survey.marks_in(members)),
    names(survey, survey.references_in(members)),
    each.fit.map(fit => sky.in_arcseconds(fit.distance).to_fixed(3)) else "",
    each.fit.map(fit => fit.sigmas.to_fixed(2)) else "",
    each.fit.map(fit => fit.chance.to_fixed(5)) else "",
  ]
}
