test "east and north point the right way, across the wrap too" {
  chart = Plane { center: Position { ra: sky.full_turn - 1000, dec: 60 * sky.degree } }
  point = chart.point(Position { ra: 5000, dec: 60 * sky.degree + 4000 })
  expect point.east.is_near(3.0, 0.001) and point.north.is_near(4.0, 0.001)
}

test "a position comes back from the chart" (center: Position, position: Position) {
  chart = Plane { center }
  if sky.separation(center, position) > 179 * sky.degree { return }
  expect sky.separation(chart.position(chart.point(position)), position) <= 1
}

test "the middle of a patch that straddles the wrap is at the wrap" {
  ends = [Position { ra: 359 * sky.degree, dec: 0 }, Position { ra: sky.degree, dec: 0 }]
  expect Plane.around(ends).center == Position { ra: 0, dec: 0 }
}

test "a step can cross a pole" {
  start = Position { ra: 0, dec: 90 * sky.degree - 1000 }
  end = Plane { center: start }.moved(start, Point { north: 3.0 })
  expect end == Position { ra: sky.half_turn, dec: 90 * sky.degree - 2000 }
}
