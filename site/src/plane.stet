// A flat chart of a patch of sky, on which offsets are measured and pictures are drawn.
import json { Json }
import ./sky { Position }

// A point on the chart, or a step across it, in arcseconds.
pub data Point { east: F64 = 0.0, north: F64 = 0.0 }
Point is Json

pub fn Point.plus(self, other: Point) -> Point {
  Point { east: @east + other.east, north: @north + other.north }
}

pub fn Point.minus(self, other: Point) -> Point { @plus(other.times(-1.0)) }

pub fn Point.times(self, factor: F64) -> Point {
  Point { east: @east * factor, north: @north * factor }
}

pub fn Point.dot(self, other: Point) -> F64 { @east * other.east + @north * other.north }

pub fn Point.length(self) -> F64 { @east.hypot(@north) }

// The bearing is in radians, from north through east.
pub fn Point.toward(bearing: F64, length: F64) -> Point {
  Point { east: length * bearing.sin(), north: length * bearing.cos() }
}

// The projection is azimuthal equidistant, which has no seam at the wrap or at a pole.
pub data Plane { center: Position }

pub fn Plane.around(positions: [Position]) -> Plane {
  Plane { center: mean(positions.map(position => (position, 1.0))) }
}

pub fn Plane.point(self, position: Position) -> Point {
  gap = sky.radians(sky.longitude_gap(@center.ra, position.ra))
  (from, to) = (sky.radians(@center.dec), sky.radians(position.dec))
  east = to.cos() * gap.sin()
  north = from.cos() * to.sin() - from.sin() * to.cos() * gap.cos()
  ahead = from.sin() * to.sin() + from.cos() * to.cos() * gap.cos()
  Point.toward(east.atan2(north), east.hypot(north).atan2(ahead).to_degrees() * 3600.0)
}

pub fn Plane.position(self, point: Point) -> Position {
  angle = (point.length() / 3600.0).to_radians()
  step = Point.toward(point.east.atan2(point.north), angle.sin())
  dec = sky.radians(@center.dec)
  outward = angle.cos() * dec.cos() - step.north * dec.sin()
  upward = angle.cos() * dec.sin() + step.north * dec.cos()
  from_direction(@center.ra, outward, step.east, upward)
}

pub fn Plane.moved(self, position: Position, step: Point) -> Position {
  @position(@point(position).plus(step))
}

// The weighted mean is taken over directions, since the mean of 359° and 1° isn't 180°.
pub fn mean(weighted: [(Position, F64)]) -> Position {
  var x = 0.0, y = 0.0, z = 0.0
  for (position, weight) in weighted {
    (ra, dec) = (sky.radians(position.ra), sky.radians(position.dec))
    x += weight * dec.cos() * ra.cos()
    y += weight * dec.cos() * ra.sin()
    z += weight * dec.sin()
  }

  from_direction(0, x, y, z)
}

// The x axis points at this longitude on the equator, y is east of that, and z is north.
fn from_direction(longitude: sky.Longitude, x: F64, y: F64, z: F64) -> Position {
  Position {
    ra: sky.wrapped(longitude + sky.from_radians(y.atan2(x))),
    dec: sky.from_radians(z.atan2(x.hypot(y))),
  }
}
