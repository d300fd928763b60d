import random
import ./fixtures { chart, mark, reference }

// Four galaxies, too far apart for any wrong pairs.
const catalog: List<Source> = [
  reference("P", -150.0), reference("Q", -2.0), reference("R", 150.0), reference("S", 300.0),
]

test "the estimate is a weighted mean that leaves out a stray mark" {
  marks: List<Source> = [
    mark("A", -143.0, north: -4.0),
    mark("B", 5.0, north: -4.0),
    mark("C", 159.0, north: -4.0, sigma: 1908),  // With its reference's, this makes an error of 2.
    mark("D", 280.0, north: 20.0),
  ]
  found = poll(marks + catalog, chart).estimate else panic("three marks agree")
  expect found.step.east.is_near((7.0 + 7.0 + 9.0 / 4.0) / 2.25, 0.001)
  expect found.step.north.is_near(-4.0, 0.001)
  expect found.error.is_near(1.0 / 1.5, 0.001) and found.supporters == 3
}

test "too few pairs give no estimate" {
  expect poll([mark("A", -143.0), mark("B", 5.0)] + catalog, chart).estimate is none
  expect poll(catalog, chart).estimate is none
  expect poll([], chart).estimate is none
}

test "unrelated catalogs give no estimate, however crowded" {
  var rng = random.new(each(0..10))
  width = each(40.0, 400.0)
  var sources = List<Source>()
  for _ in 0..120 {
    sources.push(mark("M", width * rng.float(), north: width * rng.float()))
    sources.push(reference("R", width * rng.float(), north: width * rng.float()))
  }

  expect poll(sources, chart).estimate is none
}

test "an offset that's larger than the gaps between galaxies is found" {
  var rng = random.new(each(0..10))
  var sources = List<Source>()
  for _ in 0..200 {
    (east, north) = (300.0 * rng.float() - 150.0, 300.0 * rng.float())
    sources.push(reference("R", east, north: north))
    if rng.chance(0.5) {
      sources.push(mark("M", east - 40.0 + rng.normal(), north: north + 25.0 + rng.normal()))
    }
  }

  found = poll(sources, chart).estimate else panic("half of the galaxies are marked")
  expect found.step.minus(Point { east: -40.0, north: 25.0 }).length() < 4.0 * found.error
}
