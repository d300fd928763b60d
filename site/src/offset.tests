import random { Rng }
import ./fixtures {
  Scatter, blurred, chart, mark, mark_by, reference, round, rounds_on_121, surveyed, usual,
}
import ./ledger

// Four galaxies, too far apart for any wrong pairs.
const catalog: List<Source> = [
  reference("P", -150.0), reference("Q", -2.0), reference("R", 150.0), reference("S", 300.0),
]

test "the estimate is a weighted mean that leaves out a stray mark" {
  marks: List<Source> = [
    mark("A", -143.0, north: -4.0),
    mark("B", 5.0, north: -4.0),
    mark("C", 159.0, north: -4.0, sigma: 1908),  // With its reference's, this makes an error of 2.
    mark("D", 280.0, north: 20.0),
  ]
  found = poll(marks + catalog, chart).estimate else panic("three marks agree")
  expect found.step.east.is_near((7.0 + 7.0 + 9.0 / 4.0) / 2.25, 0.001)
  expect found.step.north.is_near(-4.0, 0.001)
  expect found.error.is_near(1.0 / 1.5, 0.001) and found.supporters.size == 3
}

test "too few pairs give no estimate" {
  expect poll([mark("A", -143.0), mark("B", 5.0)] + catalog, chart).estimate is none
  expect poll(catalog, chart).estimate is none
  expect poll([], chart).estimate is none
}

test "unrelated catalogs give no estimate, however crowded" {
  var rng = random.new(each(0..10))
  width = each(40.0, 400.0)
  var sources = List<Source>()
  for _ in 0..120 {
    sources.push(mark("M", width * rng.float(), north: width * rng.float()))
    sources.push(reference("R", width * rng.float(), north: width * rng.float()))
  }

  expect poll(sources, chart).estimate is none
}

test "an offset that's larger than the gaps between galaxies is found" {
  var rng = random.new(each(0..10))
  var sources = List<Source>()
  for _ in 0..200 {
    (east, north) = (300.0 * rng.float() - 150.0, 300.0 * rng.float())
    sources.push(reference("R", east, north: north))
    if rng.chance(0.5) {
      sources.push(mark("M", east - 40.0 + rng.normal(), north: north + 25.0 + rng.normal()))
    }
  }

  found = poll(sources, chart).estimate else panic("half of the galaxies are marked")
  expect found.step.minus(Point { east: -40.0, north: 25.0 }).length() < 4.0 * found.error
}

test "the marks of one galaxy, or of two, give no estimate" {
  marked = each(1, 2)
  marks = catalog[..marked].flat_map(galaxy => {
    east = chart.point(galaxy.position).east
    [mark("A", east, north: 30.0), mark("B", east + 0.4, north: 30.0), mark("C", east, north: 30.4)]
  })

  expect poll(marks + catalog, chart).estimate is none
}

test "a galaxy has one say when it's listed several times too, or its marks claim too small a sigma" {
  thrice = [0.0, 0.4, 0.8]
  marks = thrice.map(east => mark("M", east, north: 30.0))
  expect poll(marks + thrice.map(east => reference("R", east)), chart).estimate is none

  overconfident = thrice.map(east => mark("M", east, north: 30.0, sigma: 10))
  expect poll(overconfident + [reference("R", 0.0)], chart).estimate is none
}

test "marking a galaxy again neither tightens the estimate nor spoils it" {
  once = [-150.0, -2.0, 150.0].map(east => mark("M", east + 7.0))
  var marks = List<Source>()
  for _ in 0..8 { marks.extend(once) }

  // This one is new, and its wrong pairs with S outnumber all the right ones.
  for _ in 0..40 { marks.push(mark("N", 300.0, north: 30.0)) }
  found = poll(marks + catalog, chart).estimate else panic("three galaxies agree")
  expect found.step.minus(Point { east: 7.0 }).length() < 0.001
  expect found.supporters.size == 3 and found.error.is_near(1.0 / 3.0.sqrt(), 0.001)
}

test "a large galaxy's mark doesn't silence those that lie over it" {
  large = Source { ..mark("L", 0.0, north: 100.0), radius: 600_000 }
  small = [-150.0, -2.0, 150.0].map(east => mark("M", east + 7.0))
  expect poll([large] + small + catalog, chart).estimate?.supporters.size == 3
}

fn anywhere(edit rng: Rng, width: F64) -> Point {
  Point { east: width * (rng.float() - 0.5), north: width * rng.float() }
}

fn marks_of(edit rng: Rng, galaxy: Point, most: Int) -> List<Source> {
  List.filled_by(1 + rng.below(most), _ => {
    mark("M", galaxy.east + 0.8 * rng.normal(), north: galaxy.north + 0.8 * rng.normal())
  })
}

// Luck does sometimes raise a pile, as it does with seed 21 and one mark a galaxy.
test "at most 1 in 100 unrelated catalogs gives an estimate, however often each galaxy was marked" {
  most_marks = each(1, 3, 8)
  var believed = 0
  for seed in 0..100 {
    var rng = random.new(seed), sources = List<Source>()
    for _ in 0..100 {
      (listed, marked) = (anywhere(edit rng, 400.0), anywhere(edit rng, 400.0))
      sources.push(reference("R", listed.east, north: listed.north))
      sources.append(marks_of(edit rng, marked, most_marks))
    }

    if poll(sources, chart).estimate is not none { believed += 1 }
  }

  expect believed <= 1
}

test "the offset is found in a crowd too, however often each galaxy was marked" {
  (most_marks, width) = (each(1, 3, 8), each(100.0, 400.0))
  shift = Point { east: 12.0, north: -9.0 }
  for seed in 0..10 {
    var rng = random.new(seed), sources = List<Source>()
    for _ in 0..100 {
      galaxy = anywhere(edit rng, width)
      sources.push(reference("R", galaxy.east, north: galaxy.north))
      sources.append(marks_of(edit rng, galaxy.plus(shift), most_marks))
    }

    found = poll(sources, chart).estimate else panic("every galaxy is marked")
    expect found.step.minus(shift).length() < 4.0 * found.error < 0.6
  }
}

test "the search reaches 60 arcseconds, or 20 times the marks' typical sigma" {
  (sigma, reach) = each((800, 60.0), (5000, 100.0))
  galaxies = List.filled_by(8, id => reference("R", 300.0 * F64(id)))

  // A pile that's over two sigmas further out might be cut off.
  edge = reach + 2.0 * sky.in_arcseconds(sigma).hypot(0.6)
  for shift in [reach - 1.0, edge - 0.1, edge + 0.1] {
    marks = List.filled_by(8, id => mark("M", 300.0 * F64(id), north: shift, sigma: sigma))
    expect (poll(marks + galaxies, chart).estimate is none) == (shift > edge)
  }
}

test "an offset near the edge of the search is as good as its error says, and makes nothing new" {
  set_time_limit(120s)
  (east, known_sigma, row_sigma) =
    each((60.0, 1000, 300), (58.0, 3000, 300), (55.0, 1000, 5000), (62.0, 1000, 300))
  sources = Scatter { width: 8000.0, known: 1000, known_sigma, row_sigma }.sources(
    each(0..3),
    it => it.plus(Point { east }),
  )
  polled = poll(sources, chart)
  expect polled.estimate is not none or east > 60.0
  found = polled.estimate else return
  expect found.step.minus(Point { east }).length() < 4.0 * found.error
  survey = surveyed(sources, offset: found.step, error: polled.error())
  expect ledger.entries(survey, Map(), usual()).count(it => it.outcome == :new) == 0
}

type Length = Int where 30 <= it <= 80
type Bearing = Int where 0 <= it < 360
type Pairs = Int where 16 <= it <= 300
type MarkSigma = Int where 200 <= it <= 3000
type RowSigma = Int where 50 <= it <= 8000

// The galaxies are too far apart for any wrong pairs, and their rows have two sigmas by turns.
test "an offset anywhere in reach is found from its whole pile, and any other is right or not given" (
  seed: u16,
  length: Length,
  bearing: Bearing,
  count: Pairs,
  mark_sigma: MarkSigma,
  even_sigma: RowSigma,
  odd_sigma: RowSigma,
) {
  set_time_limit(120s)
  shift = Point.toward(F64(bearing).to_radians(), F64(length))
  var rng = random.new(seed), sources = List<Source>(), steps = List<(Point, F64)>()
  for id in 0..count {
    galaxy = Point { east: 250.0 * F64(id % 17 - 8), north: 250.0 * F64(id / 17 - 8) }
    row_sigma = if id % 2 == 0 { even_sigma } else { odd_sigma }
    (put, row) =
      (blurred(edit rng, galaxy.plus(shift), mark_sigma), blurred(edit rng, galaxy, row_sigma))
    sources.push(mark("M", put.east, north: put.north, sigma: mark_sigma))
    sources.push(reference("R", row.east, north: row.north, sigma: row_sigma))
    steps.push((put.minus(row), F64(mark_sigma).hypot(F64(row_sigma)) / 1000.0))
  }

  estimate = poll(sources, chart).estimate
  expect estimate is not none or length > 60
  found = estimate else return
  expect found.step.minus(shift).length() < 6.0 * found.error
  if length > 60 { return }

  // The rougher pairs may all have been left out, and those on the rim may be coming and going.
  misses = steps
    .filter(((_, sigma)) => found.supporters.any(it => it.sigma.is_near(sigma, 1e-9)))
    .map(((step, sigma)) => step.minus(found.step).length() / sigma)
  expect misses.count(it => it < 2.9) <= found.supporters.size <= misses.count(it => it < 3.1)
}

const true_shift = Point { east: 12.0, north: -9.0 }

// Each sigma is that of one mark of a cataloged galaxy, and is honest.
fn marked_with(edit rng: Rng, sigmas: [Int], width: F64) -> List<Source> {
  var sources = List<Source>()
  for sigma in sigmas {
    galaxy = anywhere(edit rng, width)
    miss = Point { east: rng.normal(), north: rng.normal() }.times(sky.in_arcseconds(sigma))
    put = galaxy.plus(true_shift).plus(miss)
    sources.push(mark("M", put.east, north: put.north, sigma: sigma))
    sources.push(reference("R", galaxy.east, north: galaxy.north, sigma: 50))
  }

  sources
}

test "under a measured offset, no mark of a cataloged galaxy is new, whatever the mix of sigmas" {
  (fine, rough) = (each(20, 100, 500), each(1000, 3000))
  (fine_count, rough_count) = each((1, 7), (2, 30), (10, 10))
  sigmas = List.filled(fine_count, fine) + List.filled(rough_count, rough)
  for seed in 0..10 {
    var rng = random.new(seed)
    sources = marked_with(edit rng, sigmas, 1000.0)
    polled = poll(sources, chart)
    found = polled.estimate else panic("every galaxy is marked")
    survey = surveyed(sources + fixtures.far_corners, offset: found.step, error: polled.error())
    expect ledger.entries(survey, Map(), usual()).count(it => it.outcome == :new) == 0
  }
}

fn unmarked(edit rng: Rng, count: Int, width: F64) -> List<Source> {
  List.filled_by(count, _ => {
    galaxy = anywhere(edit rng, width)
    reference("R", galaxy.east, north: galaxy.north, sigma: 50)
  })
}

test "rough marks don't hide the offset that a dozen precise ones agree on" {
  var rng = random.new(1)
  sigmas = List.filled(12, 200) + List.filled(18, 5000)
  sources = marked_with(edit rng, sigmas, 300.0) + unmarked(edit rng, 200, 300.0)
  expect poll(sources, chart).estimate is some(found)
    and found.step.minus(true_shift).length() < 0.3
}

test "an offset that precise pairs give is still found among rough marks or rough references" {
  (side, sigma, count) = (each(source.Side.all), each(1000, 5000, 20_000), each(3, 20, 100))
  for seed in 0..5 {
    var rng = random.new(seed)
    precise = marked_with(edit rng, List.filled(15, 200), 300.0) + unmarked(edit rng, 200, 300.0)
    rough = unmarked(edit rng, count, 300.0).map(it => Source { ..it, side, sigma })
    expect poll(precise + rough, chart).estimate is some(found)
      and found.step.minus(true_shift).length() < 4.0 * found.error < 0.3
  }
}

test "at most 1 in 100 unrelated catalogs gives an estimate, with sigmas of many sizes" {
  width = each(150.0, 400.0, 1000.0)
  var believed = 0
  for seed in 0..100 {
    var rng = random.new(seed)
    var sources = unmarked(edit rng, 100, width)
    for id in 0..100 {
      put = anywhere(edit rng, width)
      sources.push(mark("M", put.east, north: put.north, sigma: 100 << (id % 6)))
    }

    if poll(sources, chart).estimate is not none { believed += 1 }
  }

  expect believed <= 1
}

// Each round's first mark is an arcsecond from its mean here. A mean's sigma is 0.447.
test "a consensus votes once, at its mean and with its mean's sigma" {
  found = poll(rounds_on_121().reversed(), chart).estimate else panic("every galaxy is marked")
  expect found.step.minus(Point { east: 4.0 }).length() < 0.001 and found.supporters.size == 121
  expect found.error.is_near(0.447.hypot(0.3) / 11.0, 0.0001)
}

test "agreement doesn't shorten the search, and marks that are no consensus still have one say" {
  rough = round("M", -150.0).map(it => Source { ..it, sigma: 5000 })
  expect poll(rough + catalog, chart).search_radius == 100.0
  expect poll(round("M", -150.0) + [mark_by("a", "again", -150.0)] + catalog, chart).votes.size == 1
}
