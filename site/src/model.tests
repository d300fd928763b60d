// The matching rules of README.md, worked out slowly on a flat sheet. It shares no code with the
// page, so it also checks the trigonometry, which the proofs take as given.
import ./fixtures { Sketch }
import ./ledger { Decisions }
import ./plane { Plane, Point }
import ./sky { Position }
import ./source { Source }
import ./survey { Footing, Survey }
import ./thresholds { Thresholds }

// A source on the sheet, in arcseconds.
// `repeat_of` is the place of the earlier mark that stands for it.
data Dot {
  is_mark: Bool,
  east: F64,
  north: F64,
  sigma: F64,
  radius: F64,
  volunteer: Int? = none,
  repeat_of: Size? = none,
}

fn apart(a: Dot, b: Dot) -> F64 { (a.east - b.east).hypot(a.north - b.north) }

fn is_plausible(a: Dot, b: Dot) -> Bool {
  apart(a, b) <= max(5.0 * a.sigma.hypot(b.sigma), max(a.radius, b.radius))
}

fn unshifted(dot: Dot, offset: Point) -> Dot {
  if not dot.is_mark { return dot }
  Dot { ..dot, east: dot.east - offset.east, north: dot.north - offset.north }
}

fn with_repeats_found(dots: [Dot]) -> List<Dot> {
  var done = List<Dot>()
  for dot in dots {
    repeat_of = done.find_where(earlier => {
      dot.volunteer is not none
        and earlier.volunteer == dot.volunteer
        and earlier.repeat_of is none
        and apart(earlier, dot) <= min(earlier.sigma, dot.sigma) / 2.0
    })

    done.push(Dot { ..dot, repeat_of })
  }

  done
}

fn leads_to(dots: [Dot], offset: Point, from: Size, to: Size) -> Bool {
  (a, b) = (dots[from], dots[to])
  if not a.is_mark { return false }
  if a.repeat_of is some(earlier) {
    return to == earlier
      or (is_partner(dots, offset, a, b)
        and not dots.any(it => is_partner(dots, offset, dots[earlier], it)))
  }

  if b.is_mark {
    b.repeat_of is none and is_plausible(a, b)
  } else {
    is_partner(dots, offset, a, b)
  }
}

fn is_partner(dots: [Dot], offset: Point, a: Dot, b: Dot) -> Bool {
  if b.is_mark { return false }
  has_partner = dots.any(it => not it.is_mark and is_plausible(unshifted(a, offset), it))
  is_plausible(if has_partner { unshifted(a, offset) } else { a }, b)
}

fn group_of(dots: [Dot], offset: Point, start: Size) -> List<Size> {
  var group: List<Size> = [start], done = 0
  while done < group.size {
    here = group[done]
    for id in 0..dots.size {
      if group.has(id) { continue }
      if leads_to(dots, offset, here, id) or leads_to(dots, offset, id, here) { group.push(id) }
    }

    done += 1
  }

  group.sorted()
}

// What the scientist has chosen. A mean is on no grid, so rounding may put it on either side of the
// edge of a rule. `slack` moves those edges out by this many arcseconds.
data Settings { offset: Point, footing: Footing, limit: F64, needed: Int, slack: F64 = 0.0 }

fn counted(marks: [Dot]) -> List<Dot> { marks.filter(it => it.repeat_of is none) }

fn heads(marks: [Dot]) -> Int { Set.of(counted(marks).map(it => it.volunteer)).size }

fn are_too_few(marks: [Dot], needed: Int) -> Bool {
  marks[0].volunteer is not none and heads(marks) < needed
}

fn verdict_on(dots: [Dot], galaxy: [Size], needed: Int) -> Text {
  marks = galaxy.map(id => dots[id]).filter(it => it.is_mark)
  references = galaxy.size - marks.size
  kind = if references > 1 or heads(marks) < counted(marks).size {
    "blend"
  } else if references == 1 and counted(marks).size > 0 {
    "matched"
  } else {
    "unmatched"
  }

  outcome = match (counted(marks).size, references) {
    (_, 0) => if are_too_few(marks, needed) { "unconfirmed" } else { "new" }
    (0, _) => "unmarked"
    else => "known"
  }

  "{galaxy.map(id => "{id}").join("+")} {kind} {outcome}"
}

// The mean of a group's marks, if they're one consensus.
fn consensus_of(marks: [Dot], slack: F64) -> Dot? {
  if marks is [only] { return only }
  if heads(marks) < marks.size or group_of(marks, Point {}, 0).size < marks.size { return none }
  weight = marks.sum(it => it.sigma.powi(-2))
  mean = Dot {
    is_mark: true,
    east: marks.sum(it => it.east * it.sigma.powi(-2)) / weight,
    north: marks.sum(it => it.north * it.sigma.powi(-2)) / weight,
    sigma: 1.0 / weight.sqrt(),
    radius: 0.0,
  }

  if marks.all(it => apart(it, mean) <= 4.0 * it.sigma + slack) { mean } else { none }
}

fn is_clear(dots: [Dot], group: [Size], chosen: Settings) -> Bool {
  members = counted(group.map(id => unshifted(dots[id], chosen.offset)))
  (marks, references) = (members.filter(it => it.is_mark), members.filter(it => not it.is_mark))
  if marks.is_empty() { return true }
  slack = if marks.size == 1 { 0.0 } else { chosen.slack }
  mean = consensus_of(marks, slack) else return false
  match references[..] {
    [] => are_too_few(marks, chosen.needed)
      or (chosen.footing == :firm and is_covered(dots, mean, slack))
    [galaxy] => apart(mean, galaxy) <= chosen.limit * mean.sigma.hypot(galaxy.sigma) + slack
    else => false
  }
}

fn twice_the_area(a: Dot, b: Dot, c: Dot) -> F64 {
  ((b.east - a.east) * (c.north - a.north) - (b.north - a.north) * (c.east - a.east)).abs()
}

// Whether a dot is in any triangle of references, or on its edge.
fn is_covered(dots: [Dot], dot: Dot, slack: F64) -> Bool {
  references = dots.filter(it => not it.is_mark)
  for a in references {
    for b in references {
      for c in references {
        parts = twice_the_area(a, b, dot) + twice_the_area(b, c, dot) + twice_the_area(c, a, dot)
        (whole, rim) = (twice_the_area(a, b, c), apart(a, b) + apart(b, c) + apart(c, a))
        if 0.0 < whole and parts <= whole + slack * rim { return true }
      }
    }
  }

  false
}

fn expected(dots: [Dot], chosen: Settings, decisions: Decisions, id: Size) -> Text {
  group = group_of(dots, chosen.offset, id)
  if decisions.get(group) is some(numbers) {
    mine = numbers[group.find(id) else panic("a source is in its own group")]
    galaxy = group.filter(other => group.find(other).map(at => numbers[at]) == mine)
    return verdict_on(dots, galaxy, chosen.needed)
  }

  if is_clear(dots, group, chosen) { verdict_on(dots, group, chosen.needed) } else { "undecided" }
}

type Shift = Int where -12 <= it <= 12
type Limit = Int where 1 <= it <= 5
type GalaxyNumber = Int where 0 <= it <= 2

// A group is decided if its first member has been given a galaxy's number.
data Sorted { sketch: Sketch, galaxy: GalaxyNumber? }
type Few = List<Sorted> where it.size <= 10

// With these sizes, no two points of the grid are within 0.01 arcseconds of the edge of a rule, so
// rounding never decides. The edges themselves have their own tests.
const sigmas = [0.21, 0.81, 1.54]

fn dot_of(sketch: Sketch) -> Dot {
  Dot {
    is_mark: sketch.side == :mark,
    east: F64(sketch.east),
    north: F64(sketch.north),
    sigma: sigmas[sketch.sigma % sigmas.size],
    radius: F64(sketch.radius) + 0.04,
  }
}

// These are too far off to be anyone's partner, and put more of the marks inside the outline.
const far_corners: List<Dot> = [(-50.0, -50.0), (50.0, -50.0), (50.0, 50.0), (-50.0, 50.0)].map(
  ((east, north)) => Dot { is_mark: false, east, north, sigma: 0.21, radius: 0.0 }
)

type CornerCount = Int where 0 <= it <= 4

test "the entries are those of a flat model, anywhere on the sky" (
  few: Few,
  east: Shift,
  north: Shift,
  limit: Limit,
  footing: Footing,
  corner_count: CornerCount,
  anywhere: Position,
) {
  dots = few.map(it => dot_of(it.sketch)) + far_corners[..corner_count]
  offset = Point { east: F64(east), north: F64(north) }
  compare(dots, few, Settings { offset, footing, limit: F64(limit), needed: 2 }, anywhere)
}

type VolunteerCount = Int where 1 <= it <= 6
type Needed = Int where 1 <= it <= 3

test "so are they when the marks name their volunteers" (
  few: Few,
  volunteers: VolunteerCount,
  needed: Needed,
  east: Shift,
  limit: Limit,
  footing: Footing,
  corner_count: CornerCount,
  anywhere: Position,
) {
  // Drawn together, they agree more often.
  shrink = each(1, 5)
  dots = List.filled_by(few.size, id => {
    sketch = few[id].sketch
    closer = Sketch { ..sketch, east: sketch.east / shrink, north: sketch.north / shrink }
    Dot { ..dot_of(closer), volunteer: if sketch.side == :mark { id % volunteers } else { none } }
  })

  chosen = Settings {
    offset: Point { east: F64(east / shrink) },
    footing,
    limit: F64(limit),
    needed,
    slack: 0.005,
  }

  compare(dots + far_corners[..corner_count], few, chosen, anywhere)
}

type Place = Int where 0 <= it <= 9
type Slip = Int where -3 <= it <= 3

// Another click beside one of the marks, by its volunteer, with a sigma and radius of its own.
data Click { beside: Place, slip: Slip, sorted: Sorted }
type Clicks = List<Click> where 1 <= it.size <= 5

test "and when volunteers click again, on the spot or a little way off" (
  few: Few,
  clicks: Clicks,
  volunteers: VolunteerCount,
  needed: Needed,
  east: Shift,
  limit: Limit,
  anywhere: Position,
) {
  var all: List<Sorted> = copy few
  var dots = List.filled_by(few.size, id => {
    sketch = few[id].sketch
    closer = Sketch { ..sketch, east: sketch.east / 2, north: sketch.north / 2 }
    Dot { ..dot_of(closer), volunteer: if sketch.side == :mark { id % volunteers } else { none } }
  })

  for click in clicks {
    marks = dots.filter(it => it.is_mark)
    if marks.is_empty() { break }
    (first, own) = (marks[click.beside % marks.size], dot_of(click.sorted.sketch))
    dots.push(Dot {
      ..first,
      east: first.east + F64(click.slip) / 4.0,
      sigma: own.sigma,
      radius: own.radius,
    })

    all.push(click.sorted)
  }

  chosen = Settings {
    offset: Point { east: F64(east / 3) },
    footing: :firm,
    limit: F64(limit),
    needed,
    slack: 0.005,
  }

  compare(dots + far_corners, all, chosen, anywhere)
}

fn compare(put: [Dot], few: [Sorted], chosen: Settings, anywhere: Position) {
  dots = with_repeats_found(put)
  center = each(
    anywhere,
    Position { ra: 0, dec: 60 * sky.degree },
    Position { ra: sky.half_turn, dec: 90 * sky.degree - 2000 },
  )

  (chart, offset) = (Plane { center }, chosen.offset)
  var decisions: Decisions = Map()
  for id, each in few {
    group = group_of(dots, offset, id)
    if group[0] == id and each.galaxy is not none {
      decisions[group] = group.map(member => few[member].galaxy else 0)
    }
  }

  sources = dots.map(dot => {
    Source {
      name: "",
      side: if dot.is_mark { :mark } else { :reference },
      position: chart.position(Point { east: dot.east, north: dot.north }),
      sigma: sky.from_degrees(dot.sigma / 3600.0),
      radius: sky.from_degrees(dot.radius / 3600.0),
      volunteer: dot.volunteer.map(number => "v{number}"),
    }
  })

  survey = Survey(sources, chart, offset, 0, chosen.footing)
  thresholds = Thresholds { sure_sigmas: chosen.limit, needed: chosen.needed }
  entries = ledger.entries(survey, decisions, thresholds)
  for id in 0..dots.size {
    found = entries.filter(entry => entry.members.has(id)).map(entry => {
      members = entry.members.map(member => "{member}").join("+")
      if entry.outcome == :undecided {
        "undecided"
      } else {
        "{members} {entry.kind.name} {entry.outcome.name}"
      }
    })

    expect found == [expected(dots, chosen, decisions, id)]
      or found == [expected(dots, Settings { ..chosen, slack: -chosen.slack }, decisions, id)]
  }
}
