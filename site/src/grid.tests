import ./fixtures

const view_of_field = Camera { center: Point {}, scale: 2.0, width: 800.0, height: 300.0 }

test "the lines carry on across the wrap, which is marked" {
  found = lines(fixtures.chart, view_of_field)
  expect found.map(line => line.label).join(" ")
    == "359.96° 359.98° 0° = 360° 0.02° 0.04° -0.02° -0.01° +0.00° +0.01° +0.02°"
  expect found[2].course == :wrap and found[2].pixels.all(pixel => pixel.x.is_near(400.0, 0.01))
  expect found[3].course == :meridian and found[3].pixels[0].x.is_near(400.0 - 144.0, 0.01)
}

test "meridians fan out from a pole that's in view" {
  found = lines(Plane { center: Position { ra: 0, dec: 90 * degree - 9000 } }, view_of_field)
  expect found.count(line => line.course != :parallel) == 6
  places = found.filter_map(line => line.label_at(view_of_field))
  expect places.size > 2
    and Set.of(places.map(at => "{at.x.round()} {at.y.round()}")).size == places.size
}

test "any view of the sky has a modest grid" (center: Position, zoom: u8) {
  camera = Camera { ..view_of_field, scale: 0.0001 * 1.06.powi(zoom) }
  expect lines(Plane { center }, camera).size <= 16
}

test "north is up on the equator, and toward the pole when that's in view" {
  on_the_right = Pixel { x: 600.0, y: 150.0 }
  expect north_at(on_the_right, fixtures.chart, view_of_field).is_near(0.0, 0.01)
  pole = Plane { center: Position { ra: 0, dec: 90 * degree } }
  expect north_at(on_the_right, pole, view_of_field).to_degrees().is_near(90.0, 0.1)
}
