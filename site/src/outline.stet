// The line that a band stretched round all of a catalog's galaxies would take.
//
// The band runs along great circles, which are straight when they're projected from the sphere's
// center onto a screen. So it's found there, in whole numbers, where rounding can't tangle it.
import ./sky { Position }

// What's within this many radians of the band is on it. That's 3 milliarcseconds, which is what
// rounding the positions can come to.
const slack = 1.5e-8

// The screen is one radius from the center, and this many of its steps make a radius. What's less
// than one step in front of the center is off the screen.
const steps = 1e9

// The galaxies are drawn together by this share, so that those of just half the sky fit the screen.
const squeeze = 1e-7

// The corners go counterclockwise.
pub type Outline = no_inside | no_outside | band(screen: Screen, corners: List<Spot>)

// Directions are measured from `longitude`, so the wrap is nowhere special.
pub type Screen { longitude: sky.Longitude, ahead: Vector, right: Vector, up: Vector }

pub type Spot { x: Int, y: Int }

type Vector { x: F64, y: F64, z: F64 }

pub fn Outline.around(galaxies: [Position]) -> Outline {
  longitude = galaxies.first()?.ra else return :no_inside
  directions = galaxies.map(it => direction(it, longitude))
  inner = point_among(directions) else return :no_inside
  squeezed = directions.filter_map(it => it.plus(inner.times(squeeze)).unit())
  screen = Screen.facing(middle_of(squeezed) else return :no_outside, longitude)
  corners = hull(squeezed.map(it => screen.spot(it) else panic("they're all in front of it")))
  :band(screen, hull(corners.flat_map(it => it.with_slack())))
}

// A position on the band itself counts as inside.
pub fn Outline.contains(self, position: Position) -> Bool {
  match self {
    :no_inside => false
    :no_outside => true
    :band(screen, corners) =>
      screen.spot(direction(position, screen.longitude)) is some(spot) and encloses(corners, spot)
  }
}

// The middle of a wide triangle of these directions. There's none if all are on one great circle.
fn point_among(directions: [Vector]) -> Vector? {
  a = try directions.first()
  b = try directions.max_by(it => a.cross(it).length())
  pole = try a.cross(b.minus(a)).unit()
  c = try directions.max_by(it => it.dot(pole).abs())
  if c.dot(pole).abs() <= slack { none } else { a.plus(b).plus(c).unit() }
}

// A direction that all of these are in front of, if they fit in half the sky. Their mean won't do,
// since a crowd pulls it away from the rest. Instead it's the middle of the smallest circle round a
// few of them, which the furthest joins for as long as that's well outside.
fn middle_of(directions: [Vector]) -> Vector? {
  var middle = try directions.first()
  var few: List<Vector> = [middle]
  loop {
    furthest = try directions.min_by(it => it.dot(middle))
    if furthest.dot(middle) >= least_depth(few, middle) / 2.0 { return middle }
    centers = circles_through(furthest, few)
    few.push(furthest)
    middle = try centers.max_by(it => least_depth(few, it))
    if least_depth(few, middle) < 4.0 / steps { return none }
  }
}

fn least_depth(directions: [Vector], ahead: Vector) -> F64 {
  directions.map(it => it.dot(ahead)).min() else 1.0
}

// The centers of the smallest circles that pass through a direction, and one or two of the others.
fn circles_through(own: Vector, others: [Vector]) -> List<Vector> {
  by_two = others.map(a => own.plus(a))
  by_three = others.flat_map(a => others.map(b => a.minus(own).cross(b.minus(own))))
  (by_two + by_three).filter_map(it => it.unit())
}

fn Screen.facing(ahead: Vector, longitude: sky.Longitude) -> Screen {
  bearing = ahead.y.atan2(ahead.x)
  right = Vector { x: -bearing.sin(), y: bearing.cos(), z: 0.0 }
  Screen { longitude, ahead, right, up: ahead.cross(right) }
}

fn Screen.spot(self, direction: Vector) -> Spot? {
  depth = direction.dot(@ahead)
  if depth < 1.0 / steps { return none }
  Spot {
    x: try (steps * direction.dot(@right) / depth).round().to_int(),
    y: try (steps * direction.dot(@up) / depth).round().to_int(),
  }
}

fn Spot.with_slack(self) -> List<Spot> {
  reach = (slack * steps).round().to_int() else panic("it's a small number")
  [(reach, 0), (0, reach), (-reach, 0), (0, -reach)].map(((x, y)) => Spot { x: @x + x, y: @y + y })
}

// This is Andrew's monotone chain.
fn hull(spots: [Spot]) -> List<Spot> {
  in_order = spots.sorted_by(it => (it.x, it.y))
  half_hull(in_order) + half_hull(in_order.reversed())
}

// It leaves off the last spot, which starts the other half.
fn half_hull(in_order: [Spot]) -> List<Spot> {
  var chain = List<Spot>()
  for next in in_order {
    while chain.size >= 2 and leftward(chain[chain.size - 2], chain[chain.size - 1], next) <= 0 {
      _ = chain.pop()
    }

    chain.push(next)
  }

  _ = chain.pop()
  chain
}

// The lines from the first corner to the others cut the inside into triangles, and only one of
// those can hold the spot.
fn encloses(corners: [Spot], spot: Spot) -> Bool {
  (first, last) = (corners[0], corners.size - 1)
  passed = corners[1..last].partition_point(corner => leftward(first, corner, spot) >= 0)
  passed > 0
    and leftward(corners[passed], corners[passed + 1], spot) >= 0
    and leftward(corners[last], first, spot) >= 0
}

// It's positive if the spot is to the left of the line, and 0 if it's on it.
fn leftward(from: Spot, to: Spot, spot: Spot) -> i128 {
  i128(to.x - from.x) * (spot.y - from.y) - i128(to.y - from.y) * (spot.x - from.x)
}

fn direction(position: Position, longitude: sky.Longitude) -> Vector {
  (gap, dec) = (sky.radians(sky.longitude_gap(longitude, position.ra)), sky.radians(position.dec))
  Vector { x: dec.cos() * gap.cos(), y: dec.cos() * gap.sin(), z: dec.sin() }
}

fn Vector.plus(self, other: Vector) -> Vector {
  Vector { x: @x + other.x, y: @y + other.y, z: @z + other.z }
}

fn Vector.minus(self, other: Vector) -> Vector { @plus(other.times(-1.0)) }

fn Vector.times(self, factor: F64) -> Vector {
  Vector { x: @x * factor, y: @y * factor, z: @z * factor }
}

fn Vector.dot(self, other: Vector) -> F64 { @x * other.x + @y * other.y + @z * other.z }

fn Vector.cross(self, other: Vector) -> Vector {
  Vector {
    x: @y * other.z - @z * other.y,
    y: @z * other.x - @x * other.z,
    z: @x * other.y - @y * other.x,
  }
}

fn Vector.length(self) -> F64 { @dot(self).sqrt() }

fn Vector.unit(self) -> Vector? {
  length = @length()
  if length == 0.0 { none } else { @times(1.0 / length) }
}
