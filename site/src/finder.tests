import ./fixtures { Sketch, at, drawn, mark, reference }

test "a search reaches across the wrap, and keeps to its side" {
  sources = [reference("west", -2.0), mark("M", 1.0), reference("east", 3.0), reference("far", 9.0)]
  finder = Finder(sources, :reference)
  expect finder.plausible(sources[1], sources[1].position) == [0, 2]

  // Five sigmas are 5 arcseconds, and "far" is 10 away.
  expect finder.within(mark("", -1.0), 4999) == [0, 2]
  expect finder.within(mark("", -1.0), 5000) == [0, 2, 3]
}

test "a search finds what measuring every source would" (sketches: List<Sketch>, distance: u16) {
  sources = drawn(sketches)
  seeker = mark("", 1.0, north: 2.0, sigma: 100)
  var expected = List<Size>()
  for id, each in sources {
    beyond = F64(sky.separation(seeker.position, each.position) - Int(distance))
    if each.is_mark() and beyond <= 5.0 * F64(each.sigma).hypot(100.0) { expected.push(id) }
  }

  expect Finder(sources, :mark).within(seeker, distance).sorted() == expected
}

// They go northward from the equator, a tenth of an arcsecond apart.
fn column_of(count: Int) -> List<Source> {
  List.filled_by(count, id => reference("R", 0.0, north: 0.1 * F64(id), sigma: 1))
}

fn each_finds_only_itself(ordinary: [Source], others: [Source]) -> Bool {
  finder = Finder(ordinary + others, :reference)
  ordinary.all(it => finder.plausible(it, it.position).size == 1)
}

// This takes under a second, unless each search goes through the whole catalog.
test "one outsized source doesn't slow the search for all the others" {
  expect each_finds_only_itself(column_of(100_000), [
    reference("Vague", -90_000.0, sigma: sky.degree),
  ])
}

test "nor do several, wherever they are, and whether it's their sigma or their radius that's large" {
  (sigma, radius) = each((sky.degree, 0), (1, sky.degree))
  wide = Source { ..reference("Wide", -90_000.0, north: each(5000.0, -90_000.0)), sigma, radius }
  expect each_finds_only_itself(column_of(100_000), List.filled(each(2, 20), wide))
}

test "an outsized source is found once, from near it and from its edge" {
  wide = Source { ..reference("Wide", 500.0), radius: sky.degree }
  seeker = mark("M", 500.0, north: each(0.0, 3599.0))
  expect Finder(column_of(200) + [wide], :reference).plausible(seeker, seeker.position) == [200]
}
