import math
import random { Rng }
import ./fixtures { at }
import ./plane { Plane, Point }

fn degrees(ra: Int, dec: Int) -> Position {
  Position { ra: sky.wrapped(ra * sky.degree), dec: dec * sky.degree }
}

test "the band spans dents, and what's on it is inside" {
  outline = Outline.around([
    at(-50.0, 0.0), at(50.0, 0.0), at(0.0, 10.0), at(50.0, 100.0), at(-50.0, 100.0),
  ])
  for inside in [at(0.0, 5.0), at(0.0, 0.0), at(50.0, 30.0), at(-50.0, 100.0)] {
    expect outline.contains(inside)
  }

  for outside in [at(0.0, -0.01), at(50.01, 30.0), at(-50.01, 100.0), degrees(180, 0)] {
    expect not outline.contains(outside)
  }
}

test "one galaxy, two, or any number on one great circle have no inside" {
  galaxies: List<Position> = each(
    [],
    [at(0.0, 0.0)],
    [at(-9.0, 0.0), at(9.0, 0.0)],
    [degrees(10, 20), degrees(190, -20)],
    [at(0.0, 0.0), at(0.0, 0.0), at(0.0, 0.0)],
    [at(-9.0, -3.0), at(0.0, 0.0), at(9.0, 3.0)],
    [degrees(0, 0), degrees(120, 0), degrees(240, 0)],
  )
  expect not Outline.around(galaxies).contains(at(0.0, 0.0))
}

// There's a galaxy every 10 degrees, on the edges too.
fn covering(last_ra: Int, first_dec: Int) -> Outline {
  var galaxies = List<Position>()
  for ra in 0..=last_ra by 10 {
    for dec in first_dec..=90 by 10 { galaxies.push(degrees(ra, dec)) }
  }

  Outline.around(galaxies)
}

test "the whole sky has no outside, but half of it has, and so has a slice from pole to pole" {
  (whole, north, slice) = (covering(350, -90), covering(350, 0), covering(30, -90))
  for ra in 5..360 by 50 {
    for dec in [-89, -45, -1, 1, 45, 89] {
      position = degrees(ra, dec)
      expect whole.contains(position)
      expect north.contains(position) == (dec > 0) and slice.contains(position) == (ra < 30)
    }
  }
}

test "a crowd at one end of a wide catalog doesn't cut off the other" {
  outline = Outline.around(List.filled(500, degrees(0, 0)) + [degrees(150, 20), degrees(150, -20)])
  expect outline.contains(degrees(140, 0)) and not outline.contains(degrees(160, 0))
}

// A position is inside just when it's in a triangle of galaxies. This shares nothing with the
// page's way of telling.
fn is_in_a_triangle(position: Position, galaxies: [Position]) -> Bool {
  galaxies.any(a => galaxies.any(b => galaxies.any(c => {
    [(a, b, c), (a, b, position), (b, c, position), (c, a, position)].all(
      it => is_left(it.0, it.1, it.2)
    )
  })))
}

fn is_left(from: Position, to: Position, position: Position) -> Bool {
  (ahead, aside) = (Plane { center: from }.point(to), Plane { center: from }.point(position))
  to != from and position != from and ahead.east * aside.north > ahead.north * aside.east
}

fn near(edit rng: Rng, center: Position, reach: F64) -> Position {
  Plane { center }.position(Point.toward(math.tau * rng.float(), reach * rng.float().sqrt()))
}

test "the inside is that of all the galaxies' triangles, for a catalog of any size and place" (
  center: Position,
  seed: u16,
  turn: sky.Longitude,
) {
  var rng = random.new(seed)
  reach = 3600.0 * [0.1, 20.0, 85.0, 100.0, 180.0][seed % 5]
  galaxies = List.filled_by(1 + rng.below(8), _ => near(edit rng, center, reach))
  (outline, turned) =
    (Outline.around(galaxies), Outline.around(galaxies.map(it => east_by(it, turn))))
  for _ in 0..6 {
    position = near(edit rng, center, reach)
    expect outline.contains(position) == is_in_a_triangle(position, galaxies)
    expect turned.contains(east_by(position, turn)) == outline.contains(position)
  }
}

fn east_by(position: Position, turn: sky.Longitude) -> Position {
  Position { ..position, ra: sky.wrapped(position.ra + turn) }
}

test "no catalog makes it panic" (galaxies: List<Position>, position: Position) {
  _ = Outline.around(galaxies).contains(position)
}

test "the largest catalog is quick even if every galaxy is a corner" {
  ring = List.filled_by(40_000, id => Position {
    ra: id * (sky.full_turn / 40_000),
    dec: 60 * sky.degree,
  })

  outline = Outline.around(ring)
  expect ring.all(it => outline.contains(Position { ..it, dec: it.dec + 100 }))
  expect not ring.any(it => outline.contains(Position { ..it, dec: it.dec - 100 }))
}
