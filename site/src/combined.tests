import ./export_reader { Row, in_one_order, read_export }
import ./field { Field }
import ./fixtures { Sketch, drawn, mark, mark_by, reference, round, surveyed, usual }
import ./source { Source }

const notes = Notes {
  offset: Point {},
  offset_origin: :measured,
  thresholds: usual(),
  chance_matches: 0.0,
  pending_groups: 0,
  distortion: none,
}

// Against so vague a catalog, a mark's own sigma makes no difference to its chance.
const trials = Trials {
  catalog_variance: 1e30,
  bands: [chance.Band { unmoved: [], variance: 1e30, count: 9, moved: [1.0, 4.0] }],
}

fn exported(survey: Survey, decisions: ledger.Decisions = Map()) -> Text {
  to_csv(survey, galaxies(survey, ledger.entries(survey, decisions, usual()), trials), notes)
}

test "every name is in the file once, whatever was decided" (
  sketches: List<Sketch>,
  labels: List<Bool>,
) {
  survey = surveyed(drawn(sketches))
  var decisions: ledger.Decisions = Map()
  for group in survey.groups {
    if group[0] < labels.size {
      decisions[group] = group.map(id => Int(labels.get(id) else false))
    }
  }

  rows = read_export(exported(survey, decisions: decisions)).rows
  found = rows.flat_map(
    row => "{row.marks} {row.references}".replace("|", " ").words().list().map(name => "{name}")
  )
  expect found.sorted() == survey.sources.map(it => it.name).sorted()
}

test "a match's chance is the share of trials that came as close" {
  expect exported(surveyed([mark("M", 0.0), reference("R", 2.0)]))
    .ends_with(",M,R,2.000,2.00,0.20000\n")
}

test "a name can't run as a formula" {
  expect exported(surveyed([mark("=1+1", 0.0)])).contains(`,"'=1+1",`)
}

test "the file can be loaded as the next reference catalog" {
  survey = surveyed([mark("M", -5.0, north: -7.0)])
  expect source_file.read(exported(survey), :reference, 1).sources
    == [reference("G00001", -5.0, north: -7.0, sigma: 800)]
}

fn reloaded(survey: Survey, decisions: ledger.Decisions = Map()) -> List<Source> {
  source_file.read(exported(survey, decisions: decisions), :reference, 777).sources
}

test "a sigma that's finer or coarser than a file may give is written as the nearest that it may" {
  on_one_spot = List.filled(9, mark("M", 0.0, sigma: 1)) + [reference("R", 0.0, sigma: 1)]
  expect reloaded(surveyed(on_one_spot)) == [reference("G00001", 0.0, sigma: 1)]

  spread_out = [
    mark("M", 0.0, sigma: sky.degree),
    reference("R", -17_000.0),
    reference("S", 17_000.0),
  ]
  expect reloaded(surveyed(spread_out)) == [reference("G00001", 0.0, sigma: sky.degree)]
}

test "a name that looks like rows with another separator doesn't stop the file from loading" {
  name = "a;\nb;\nc;\nd;\ne;\nf;"
  expect reloaded(surveyed([mark(name, 0.0), mark("B", 100.0)])).size == 2
}

test "every entry loads again where it was, whatever the sources and however they're joined" (
  sources: List<Source>,
  is_one_galaxy: Bool,
) {
  if sources.is_empty() { return }
  survey = surveyed(sources)
  var decisions: ledger.Decisions = Map()
  if is_one_galaxy {
    for group in survey.groups { decisions[group] = List.filled(group.size, 0) }
  }

  written = galaxies(survey, ledger.entries(survey, decisions, usual()), trials)
  expect reloaded(survey, decisions: decisions).map(it => (it.name, it.position, it.sigma))
    == written.map(it => (it.name, it.position, it.sigma))
}

test "an entry has the largest radius of its members, so what lay inside it still does" {
  large = Source { ..reference("R", 0.0), radius: 9000 }
  small = Source { ..mark("M", 0.0), radius: 2000 }
  expect reloaded(surveyed([small, large])).map(it => it.radius) == [9000]
}

test "a mark on a large galaxy's arm doesn't move the galaxy" {
  large = Source { ..reference("R", 0.0), radius: 60_000 }
  expect reloaded(surveyed([mark("M", 40.0), large])) == [Source { ..large, name: "G00001" }]
}

type Shift = Int where -30 <= it <= 30

test "no marks move a catalog galaxy further than their errors allow, however they came to join it" (
  listed: Sketch,
  marks: List<Sketch>,
  east: Shift,
) {
  sources =
    drawn([Sketch { ..listed, side: :reference }] + marks.map(it => Sketch { ..it, side: :mark }))
  survey = surveyed(sources, offset: Point { east: F64(east) })
  members = survey.groups[0]
  var decisions: ledger.Decisions = Map()
  decisions[members] = List.filled(members.size, 0)

  moved =
    F64(sky.separation(sources[0].position, reloaded(survey, decisions: decisions)[0].position))
  expect moved == 0.0
    or members[1..].any(id => moved <= 5.0 * F64(sources[id].sigma).hypot(F64(sources[0].sigma)))
}

// The mean has a sigma of 0.447, or 0.6 with the offset's error, which is that of the reference.
test "different volunteers' marks are one mark in a match's position and separation" {
  file =
    exported(surveyed(round("", 1.8) + [reference("R", 0.0), reference("S", 36.0)], error: 400))
  expect file.lines()[6] == "# volunteers_needed = 2"
  expect file.lines()[7].ends_with(",chance_probability,volunteers")
  expect file.lines()[8..] == [
    "G00001,0.0002500,0.0000000,0.424,0.000,match,known,automatic,a|b|c|d|e,R,1.800,2.12,0.20000,5",
    "G00007,0.0100000,0.0000000,0.600,0.000,unmatched,unmarked,automatic,,S,,,,0",
  ]
}

fn as_one_galaxy(sources: [Source]) -> (Position, Int) {
  survey = surveyed(sources)
  galaxy =
    reloaded(survey, decisions: Map.of(survey.groups, it => (it, List.filled(it.size, Size(0)))))[0]
  (galaxy.position, galaxy.sigma)
}

test "they're one mark in a blend of catalog rows too" {
  halves = [reference("R", -2.0), reference("S", 2.0)]
  expect as_one_galaxy(round("", 0.9) + halves)
    == as_one_galaxy([mark("M", 0.9, sigma: 447)] + halves)
}

test "volunteers on an arm don't move the galaxy, whether one of them is too far or their mean is" {
  marks = each(round("", 40.0), round("", 3.5), round("", 0.0) + [mark_by("f", "f", 9.0)])
  large = Source { ..reference("R", 0.0, sigma: 300), radius: 60_000 }
  expect as_one_galaxy(marks + [large]) == (large.position, 300)
}

test "a repeat changes nothing in a row but its list of marks" {
  once = round("", 1.0) + [reference("R", 0.0)]
  again = Source { ..mark_by("d", "Again", 2.2, sigma: 500), radius: 9000 }
  row = exported(surveyed(once)).lines().last() else ""
  expect exported(surveyed(once + [again])).ends_with("\n{row.replace("d|e", "d|e|Again")}\n")
}

test "repeats by themselves are placed by the mark that they repeat, and don't move a galaxy" {
  survey = surveyed([
    mark_by("a", "A", 1.0),
    mark_by("a", "B", 1.4),
    mark_by("a", "C", 1.3),
    reference("R", 0.0, sigma: 1000),
  ])
  var decisions: ledger.Decisions = Map()
  decisions[[0, 1, 2, 3]] = [0, 1, 1, 0]
  expect exported(survey, decisions: decisions)
    .ends_with("G00002,0.0002778,0.0000000,1.000,0.000,unmatched,unconfirmed,settled,B|C,,,,,0\n")

  decisions[[0, 1, 2, 3]] = [0, 1, 1, 1]
  expect exported(survey, decisions: decisions)
    .ends_with("G00004,0.0000000,0.0000000,1.000,0.000,unmatched,unmarked,settled,B|C,R,,,,0\n")
}

type Spot = Int where -9 <= it <= 9
type Slip = Int where -4 <= it <= 4
type Small = Int where 0 <= it <= 2

// A mark or a catalog row on a line. A mark may be clicked again, with a larger sigma, which can
// give the repeat a partner that the mark hasn't. The labels are the galaxies to sort them into.
data Placed { east: Spot, volunteer: Small?, label: Small, again: Again? }
data Again { slip: Slip, roughness: Small, label: Small }
type Line = List<Placed> where it.size <= 9

// The field, and each source's label.
fn clicked(line: Line) -> (List<Source>, Map<Text, Size>) {
  var marks = List<Source>(), rows = List<Source>(), labels = Map<Text, Size>()
  for at, each in line {
    (name, east) = ("S{at}", 1.3 * F64(each.east))
    labels[name] = each.label
    who = each.volunteer else {
      rows.push(reference(name, east, sigma: 300))
      continue
    }

    marks.push(mark_by("v{who}", name, east))
    again = each.again else continue
    labels["{name}b"] = again.label
    marks.push(
      mark_by(
        "v{who}",
        "{name}b",
        east + F64(again.slip) / 10.0,
        sigma: 1000 + 500 * again.roughness,
      )
    )
  }

  (marks + rows, labels)
}

// The export's row for each entry that has more than repeats, without those.
fn counted_rows(survey: Survey, decisions: ledger.Decisions) -> List<Row> {
  all = galaxies(survey, ledger.entries(survey, decisions, usual()), chance.run_trials(survey))
  var rows = List<Row>()
  for at, row in read_export(to_csv(survey, all, notes)).rows {
    members = counting.members(survey, all[at].entry.members)
    if members.is_empty() { continue }
    rows.push(Row { ..row, marks: names(survey, survey.marks_in(members)) })
  }

  in_one_order(rows)
}

test "wherever a repeat is put, every other entry is as if it had been put by itself" (line: Line) {
  (sources, labels) = clicked(line)
  survey = surveyed(sources)
  put = Map.of(survey.groups, group => (group, group.map(id => labels[sources[id].name])))
  apart = Map.of(survey.groups, group => {
    (
      group,
      group.map(id => if survey.repeats.has(id) { Size(3 + id) } else { labels[sources[id].name] }),
    )
  })

  expect counted_rows(survey, put) == counted_rows(survey, apart)
}

// A repeat can send a galaxy to review, and it changes the numbers in the galaxies' names.
test "the first readings are those of the field without its repeats" (line: Line) {
  sources = clicked(line).0
  [twice, once] = [sources, Field { title: "", sources }.without_repeats().sources].map(it => {
    rows = counted_rows(surveyed(it + fixtures.far_corners), Map())
    in_one_order(rows.map(row => Row { ..row, id: "", outcome: "", decided: "" }))
  }) else panic("there are two")

  expect twice == once
}
