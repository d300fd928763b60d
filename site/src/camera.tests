test "the points are framed with east on the left and north at the top" {
  (northeast, southwest) = (Point { east: 90.0, north: 30.0 }, Point { east: 10.0, north: 10.0 })
  camera = Camera.around([northeast, southwest], 10.0, 400.0, 400.0)
  expect camera.pixel(northeast) == Pixel { x: 40.0, y: 160.0 }
  expect camera.pixel(southwest) == Pixel { x: 360.0, y: 240.0 }
  expect camera.point(Pixel { x: 40.0, y: 160.0 }) == northeast
}
