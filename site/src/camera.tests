test "the points are framed with east on the left and north at the top" {
  (northeast, southwest) = (Point { east: 90.0, north: 30.0 }, Point { east: 10.0, north: 10.0 })
  camera = Camera.around([northeast, southwest], 10.0, 400.0, 400.0)
  expect camera.pixel(northeast) == Pixel { x: 40.0, y: 160.0 }
  expect camera.pixel(southwest) == Pixel { x: 360.0, y: 240.0 }
  expect camera.point(Pixel { x: 40.0, y: 160.0 }) == northeast
}

test "the point that's held follows a gesture, even when the zoom is at its limit" {
  whole = Camera { center: Point { east: 5.0 }, scale: 2.0, width: 400.0, height: 300.0 }
  before = Gaze { pan: Point { north: 7.0 }, zoom: 3.0 }
  held = whole.with_gaze(before).point(Pixel { x: 100.0, y: 50.0 })
  motion = Motion { x: 130.0, y: 40.0, dx: 30.0, dy: -10.0, scale: each(0.0, 1.0, 2.0, 1e9) }
  after = whole.with_gaze(before.following(motion, whole))
  expect after.pixel(held).x.is_near(130.0, 1e-6) and after.pixel(held).y.is_near(40.0, 1e-6)
  expect 0.5 <= after.scale <= 80.0
}
