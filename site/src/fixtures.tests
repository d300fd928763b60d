// Small fields for tests, laid out in arcseconds east and north of the wrap on the equator.
import random
import ./consensus { Needed }
import ./plane { Plane, Point }
import ./sky { Position }
import ./source { Source, Uncertainty }
import ./survey { OffsetError, Survey }
import ./thresholds { Thresholds }

pub fn at(east: F64, north: F64) -> Position {
  Position {
    ra: sky.wrapped(sky.from_degrees(east / 3600.0)),
    dec: sky.from_degrees(north / 3600.0),
  }
}

// With the usual uncertainties, a mark and a reference have a combined error of one arcsecond.
pub fn mark(name: Str, east: F64, north: F64 = 0.0, sigma: Uncertainty = 800) -> Source {
  Source { name, side: :mark, position: at(east, north), sigma }
}

pub fn reference(name: Str, east: F64, north: F64 = 0.0, sigma: Uncertainty = 600) -> Source {
  Source { name, side: :reference, position: at(east, north), sigma }
}

pub const chart = Plane { center: Position { ra: 0, dec: 0 } }

pub fn surveyed(sources: [Source], offset: Point = Point {}, error: OffsetError = 0) -> Survey {
  Survey(sources, chart, offset, error, :firm)
}

// The thresholds that a field starts with, apart from any that are given.
pub fn usual(sure_sigmas: F64 = 3.0, needed: Needed = 2) -> Thresholds {
  Thresholds { sure_sigmas, needed }
}

// These stretch the catalog's outline round a small field, and are nobody's partner.
pub const far_corners: List<Source> = [
  reference("West", -3000.0, north: -1000.0),
  reference("East", 3000.0, north: -1000.0),
  reference("North", 0.0, north: 2000.0),
]

type Step = Int where -15 <= it <= 15
type Tenths = Int where 1 <= it <= 15
type Extent = Int where 0 <= it <= 8

// A generated source. They all fall close together, so that they often overlap.
pub data Sketch { side: source.Side, east: Step, north: Step, sigma: Tenths, radius: Extent }

pub fn drawn(sketches: [Sketch]) -> List<Source> {
  List.filled_by(sketches.size, id => {
    sketch = sketches[id]
    Source {
      name: "S{id}",
      side: sketch.side,
      position: at(F64(sketch.east), F64(sketch.north)),
      sigma: 100 * sketch.sigma,
      radius: sky.arcsecond * sketch.radius,
    }
  })
}

pub fn mark_by(
  volunteer: Str,
  name: Str,
  east: F64,
  north: F64 = 0.0,
  sigma: Uncertainty = 1000,
) -> Source {
  Source { ..mark(name, east, north: north, sigma: sigma), volunteer }
}

// Five volunteers' marks: one on a place, and one an arcsecond to each side of it.
pub fn round(name: Str, east: F64, north: F64 = 0.0) -> List<Source> {
  [("a", 0.0, 0.0), ("b", 0.0, 1.0), ("c", 0.0, -1.0), ("d", 1.0, 0.0), ("e", -1.0, 0.0)].map(
    ((who, across, up)) => mark_by(who, "{name}{who}", east + across, north: north + up)
  )
}

// The grid's galaxies are 11 by 11, and 100 arcseconds apart.
const grid_points: List<Point> = List.filled_by(121, id => {
  Point { east: 100.0 * F64(id % 11 - 5), north: 100.0 * F64(id / 11 - 5) }
})

pub const grid_catalog: List<Source> = List.filled_by(121, id => {
  reference("R{id}", grid_points[id].east, north: grid_points[id].north, sigma: 300)
})

fn mark_at(name: Str, point: Point) -> Source {
  mark(name, point.east, north: point.north, sigma: 1000)
}

// One mark for each of the grid's galaxies. `put` says where the volunteers put it.
fn grid_marks(put: fn(Point) -> Point) -> List<Source> {
  List.filled_by(121, id => mark_at("M{id}", put(grid_points[id])))
}

pub const grid_rounds: List<Source> = List
  .filled_by(121, id => round("M{id}", grid_points[id].east, north: grid_points[id].north))
  .flat_map(it => it)

// The grid's catalog, with these marks where `put` takes them.
pub fn over_grid(marks: [Source], put: fn(Point) -> Point) -> List<Source> {
  moved = marks.map(each => {
    aim = put(chart.point(each.position))
    Source { ..each, position: at(aim.east, aim.north) }
  })

  moved + grid_catalog
}

// The grid with a round on each galaxy and then these marks, all of them moved 4 arcseconds east.
pub fn rounds_and(added: [Source]) -> List<Source> {
  over_grid(grid_rounds + added, it => it.plus(Point { east: 4.0 }))
}

// The grid with one mark or a round on each galaxy, and nothing else.
pub fn plain_grid(has_rounds: Bool, put: fn(Point) -> Point) -> List<Source> {
  over_grid(if has_rounds { grid_rounds } else { grid_marks(it => it) }, put)
}

// The grid with a mark on each galaxy, one called N for a new galaxy, and any others that are
// given.
pub fn grid_of_121(put: fn(Point) -> Point, others: [(Text, Point)] = []) -> List<Source> {
  new = mark_at("N", put(Point { east: 30.0, north: 40.0 }))
  grid_marks(put) + [new] + others.map(((name, point)) => mark_at(name, put(point))) + grid_catalog
}

// The grid with a round on each galaxy, a round N on a new one, and a stray click S. Each of
// `changes` replaces its namesake, or else is added. Then the marks are shifted.
pub fn rounds_on_121(changes: [Source] = [], shift: Point = Point { east: 4.0 }) -> List<Source> {
  stray = mark_by("a", "S", 170.0, north: 20.0)
  var all = grid_rounds + round("N", 30.0, north: 40.0) + [stray] + grid_catalog
  for change in changes {
    if all.find_where(it => it.name == change.name) is some(id) {
      all[id] = change
    } else {
      all.push(change)
    }
  }

  all
      .filter(it => it.is_mark())
      .map(it => Source { ..it, position: chart.moved(it.position, shift) })
    + all.filter(it => not it.is_mark())
}

// The grid with a mark by each of these many volunteers 4 arcseconds east of every galaxy.
pub fn heaps_on_121(volunteers: Size) -> List<Source> {
  heaps = grid_marks(it => it.plus(Point { east: 4.0 })).flat_map(each => {
    List.filled_by(volunteers, who => Source {
      ..each,
      name: "{each.name}v{who}",
      volunteer: "v{who}",
    })
  })

  heaps + grid_catalog
}

pub fn unsigned(sources: [Source]) -> List<Source> {
  sources.map(it => Source { ..it, volunteer: none })
}

// The same sources, further round the sky.
pub fn further_east(sources: [Source], turn: sky.Longitude) -> List<Source> {
  sources.map(each => {
    Source {
      ..each,
      position: Position { ..each.position, ra: sky.wrapped(each.position.ra + turn) },
    }
  })
}

// Turns a point from north through east about the center, and stretches it from there.
pub fn warped(point: Point, degrees: F64 = 0.0, percent: F64 = 0.0) -> Point {
  bearing = point.east.atan2(point.north) + degrees.to_radians()
  Point.toward(bearing, point.length() * (1.0 + percent / 100.0))
}

// Makes a point's distance from the center greater along one bearing, in degrees east of north.
pub fn stretched(point: Point, percent: F64, bearing: F64 = 90.0) -> Point {
  way = Point.toward(bearing.to_radians(), 1.0)
  point.plus(way.times(percent / 100.0 * point.dot(way)))
}

// A square of scattered galaxies, in which each mark and catalog row is off by a random error of
// its own sigma. The catalog has the `known` and the `unmarked`, and every volunteer marks the
// `known` and the `new`. With no volunteers, each of those has one mark that names nobody.
pub data Scatter {
  width: F64,
  known: Size,
  new: Size = 0,
  unmarked: Size = 0,
  volunteers: Size = 0,
  known_sigma: Uncertainty = 1000,
  new_sigma: Uncertainty = 1000,
  row_sigma: Uncertainty = 300,
  // The rows are then right on their galaxies, whatever their sigma says.
  are_rows_exact: Bool = false,
}

// A scatter whose catalog is as good as exact, and has every galaxy. Only the first few are marked.
pub fn Scatter.exact(width: F64, listed: Size, marked: Size) -> Scatter {
  Scatter { width, known: marked, unmarked: listed - marked, row_sigma: 100, are_rows_exact: true }
}

// `put` says where the volunteers aim. The names of new galaxies' marks start with N.
pub fn Scatter.sources(self, seed: Int, put: fn(Point) -> Point) -> List<Source> {
  var rng = random.new(seed), marks = List<Source>(), references = List<Source>()
  for id in 0..@known + @new + @unmarked {
    galaxy = Point { east: rng.float() - 0.5, north: rng.float() - 0.5 }.times(@width)
    is_new = @known <= id < @known + @new
    if not is_new {
      row = if @are_rows_exact { galaxy } else { blurred(edit rng, galaxy, @row_sigma) }
      references.push(reference("R{id}", row.east, north: row.north, sigma: @row_sigma))
    }

    if id >= @known + @new { continue }
    (letter, sigma) = if is_new { ("N", @new_sigma) } else { ("M", @known_sigma) }
    for who in 0..max(@volunteers, 1) {
      hit = blurred(edit rng, put(galaxy), sigma)
      made = mark_by("v{who}", "{letter}{id}v{who}", hit.east, north: hit.north, sigma: sigma)
      marks.push(if @volunteers == 0 { Source { ..made, volunteer: none } } else { made })
    }
  }

  marks + references
}

pub fn blurred(edit rng: random.Rng, point: Point, sigma: Uncertainty) -> Point {
  point.plus(Point { east: rng.normal(), north: rng.normal() }.times(sky.in_arcseconds(sigma)))
}
