// The matching rules of README.md, worked out slowly on a flat sheet. It shares no code with the
// page, so it also checks the trigonometry, which the proofs take as given.
import ./fixtures { Sketch }
import ./ledger { Decisions }
import ./plane { Plane, Point }
import ./sky { Position }
import ./source { Source }
import ./survey { Footing, Survey }

// A source on the sheet, in arcseconds.
data Dot { is_mark: Bool, east: F64, north: F64, sigma: F64, radius: F64 }

fn apart(a: Dot, b: Dot) -> F64 { (a.east - b.east).hypot(a.north - b.north) }

fn is_plausible(a: Dot, b: Dot) -> Bool {
  apart(a, b) <= max(5.0 * a.sigma.hypot(b.sigma), max(a.radius, b.radius))
}

fn unshifted(dot: Dot, offset: Point) -> Dot {
  if not dot.is_mark { return dot }
  Dot { ..dot, east: dot.east - offset.east, north: dot.north - offset.north }
}

fn leads_to(dots: [Dot], offset: Point, a: Dot, b: Dot) -> Bool {
  if not a.is_mark { return false }
  if b.is_mark { return is_plausible(a, b) }
  has_partner = dots.any(it => not it.is_mark and is_plausible(unshifted(a, offset), it))
  is_plausible(if has_partner { unshifted(a, offset) } else { a }, b)
}

fn group_of(dots: [Dot], offset: Point, start: Size) -> List<Size> {
  var group: List<Size> = [start], done = 0
  while done < group.size {
    here = dots[group[done]]
    for id, other in dots {
      if group.has(id) { continue }
      if leads_to(dots, offset, here, other) or leads_to(dots, offset, other, here) {
        group.push(id)
      }
    }

    done += 1
  }

  group.sorted()
}

fn verdict_on(dots: [Dot], galaxy: [Size]) -> Text {
  marks = galaxy.count(id => dots[id].is_mark)
  kind = if galaxy.size == 1 {
    "unmatched"
  } else if galaxy.size == 2 and marks == 1 {
    "matched"
  } else {
    "blend"
  }

  outcome = if marks == 0 { "unmarked" } else if marks == galaxy.size { "new" } else { "known" }
  "{galaxy.map(id => "{id}").join("+")} {kind} {outcome}"
}

fn is_clear(dots: [Dot], offset: Point, group: [Size], limit: F64) -> Bool {
  if group.size != 2 { return group.size == 1 }
  (a, b) = (unshifted(dots[group[0]], offset), unshifted(dots[group[1]], offset))
  a.is_mark != b.is_mark and apart(a, b) <= limit * a.sigma.hypot(b.sigma)
}

fn twice_the_area(a: Dot, b: Dot, c: Dot) -> F64 {
  ((b.east - a.east) * (c.north - a.north) - (b.north - a.north) * (c.east - a.east)).abs()
}

// Whether a dot is in any triangle of references, or on its edge.
fn is_covered(dots: [Dot], dot: Dot) -> Bool {
  references = dots.filter(it => not it.is_mark)
  for a in references {
    for b in references {
      for c in references {
        parts = twice_the_area(a, b, dot) + twice_the_area(b, c, dot) + twice_the_area(c, a, dot)
        if 0.0 < twice_the_area(a, b, c) == parts { return true }
      }
    }
  }

  false
}

fn expected(
  dots: [Dot],
  offset: Point,
  footing: Footing,
  limit: F64,
  decisions: Decisions,
  id: Size,
) -> Text {
  group = group_of(dots, offset, id)
  if decisions.get(group) is some(numbers) {
    mine = numbers[group.find(id) else panic("a source is in its own group")]
    return verdict_on(dots, group.filter(other => group.find(other).map(at => numbers[at]) == mine))
  }

  is_lone_mark = group.size == 1 and dots[id].is_mark
  may_be_new = footing == :firm and is_covered(dots, unshifted(dots[id], offset))
  if is_lone_mark and not may_be_new { return "undecided" }
  if is_clear(dots, offset, group, limit) { verdict_on(dots, group) } else { "undecided" }
}

type Shift = Int where -12 <= it <= 12
type Limit = Int where 1 <= it <= 5
type GalaxyNumber = Int where 0 <= it <= 2

// A group is decided if its first member has been given a galaxy's number.
data Sorted { sketch: Sketch, galaxy: GalaxyNumber? }
type Few = List<Sorted> where it.size <= 10

// With these sizes, no two points of the grid are within 0.01 arcseconds of the edge of a rule, so
// rounding never decides. The edges themselves have their own tests.
const sigmas = [0.21, 0.81, 1.54]

fn dot_of(sketch: Sketch) -> Dot {
  Dot {
    is_mark: sketch.side == :mark,
    east: F64(sketch.east),
    north: F64(sketch.north),
    sigma: sigmas[sketch.sigma % sigmas.size],
    radius: F64(sketch.radius) + 0.04,
  }
}

// These are too far off to be anyone's partner, and put more of the marks inside the outline.
const far_corners: List<Dot> = [(-50.0, -50.0), (50.0, -50.0), (50.0, 50.0), (-50.0, 50.0)].map(
  ((east, north)) => Dot { is_mark: false, east, north, sigma: 0.21, radius: 0.0 }
)

type CornerCount = Int where 0 <= it <= 4

test "the entries are those of a flat model, anywhere on the sky" (
  few: Few,
  east: Shift,
  north: Shift,
  limit: Limit,
  footing: Footing,
  corner_count: CornerCount,
  anywhere: Position,
) {
  center = each(
    anywhere,
    Position { ra: 0, dec: 60 * sky.degree },
    Position { ra: sky.half_turn, dec: 90 * sky.degree - 2000 },
  )

  (chart, offset) = (Plane { center }, Point { east: F64(east), north: F64(north) })
  dots = few.map(it => dot_of(it.sketch)) + far_corners[..corner_count]
  var decisions: Decisions = Map()
  for id, each in few {
    group = group_of(dots, offset, id)
    if group[0] == id and each.galaxy is not none {
      decisions[group] = group.map(member => few[member].galaxy else 0)
    }
  }

  sources = dots.map(dot => {
    Source {
      name: "",
      side: if dot.is_mark { :mark } else { :reference },
      position: chart.position(Point { east: dot.east, north: dot.north }),
      sigma: sky.from_degrees(dot.sigma / 3600.0),
      radius: sky.from_degrees(dot.radius / 3600.0),
    }
  })

  entries = ledger.entries(Survey(sources, chart, offset, 0, footing), decisions, F64(limit), 2)
  for id in 0..dots.size {
    found = entries.filter(entry => entry.members.has(id)).map(entry => {
      members = entry.members.map(member => "{member}").join("+")
      if entry.outcome == :undecided {
        "undecided"
      } else {
        "{members} {entry.kind.name} {entry.outcome.name}"
      }
    })

    expect found == [expected(dots, offset, footing, F64(limit), decisions, id)]
  }
}
