fn at(ra: F64, dec: F64) -> Position {
  Position { ra: wrapped(from_degrees(ra)), dec: from_degrees(dec) }
}

test "positions on either side of the wrap are neighbors" {
  expect separation(at(359.9995, 0.0), at(0.0005, 0.0)) == 3600
  expect separation(at(0.0005, 60.0), at(359.9995, 60.0)) == 1800
}

test "positions on either side of a pole are neighbors" {
  expect separation(at(10.0, 89.999), at(190.0, 89.999)) == 7200
  expect separation(at(10.0, -90.0), at(123.0, -90.0)) == 0
}

test "wide separations follow a great circle" {
  expect separation(at(0.0, 0.0), at(180.0, 0.0)) == half_turn
  expect separation(at(0.0, 45.0), at(90.0, 45.0)) == 60 * degree
}

fn direction(position: Position) -> (F64, F64, F64) {
  (ra, dec) = (radians(position.ra), radians(position.dec))
  (dec.cos() * ra.cos(), dec.cos() * ra.sin(), dec.sin())
}

test "a separation agrees with the chord between two directions" (a: Position, b: Position) {
  (u, v) = (direction(a), direction(b))
  chord = (u.0 - v.0).hypot(u.1 - v.1).hypot(u.2 - v.2)
  expect (2.0 * (radians(separation(a, b)) / 2.0).sin()).is_near(chord, 1e-8)
  expect separation(a, b) == separation(b, a)
}

test "the quick bound never lengthens an arc" (a: Position, b: Position, step: u16) {
  beside = Position { ..a, ra: wrapped(a.ra + step) }
  for other in [b, Position { ..b, dec: a.dec }, beside] {
    along = arc(a.dec, other.dec, longitude_gap(a.ra, other.ra))
    expect separation(a, other) == max(along, (a.dec - other.dec).abs())
  }
}
