import math
import ./field { Field }
import ./fixtures { Scatter, further_east, grid_of_121, mark, plain_grid, stretched, warped }
import ./invent

fn found_in(sources: [Source]) -> Distortion? {
  chart = Field { title: "", sources }.chart()
  find(sources, chart, offset.poll(sources, chart))
}

// The turn in degrees and the stretch in percent, with a dash for one that isn't named.
fn sizes_in(sources: [Source]) -> Text {
  found = found_in(sources)
  [found?.turn_degrees, found?.stretch_percent].map(it => it?.to_fixed(2) else "-").join(" ")
}

// The corners are 707 arcseconds out, so 0.162° or 0.283% moves them by two sigmas.
test "each is named, with its size, just when it moves the outermost mark by two sigmas" {
  (degrees, percent, expected) = each(
    (0.0, 0.0, "- -"),
    (0.16, 0.28, "- -"),
    (0.17, 0.28, "0.17 -"),
    (0.16, 0.29, "- 0.29"),
    (-0.6, -1.0, "-0.60 -1.00"),
    (10.0, 0.0, "10.00 -"),
  )
  sources =
    grid_of_121(it => warped(it, degrees: degrees, percent: percent).plus(Point { east: 4.0 }))
  expect sizes_in(further_east(sources, each(0, sky.half_turn))) == expected
}

test "the outermost mark counts even if it has no partner" {
  sources = grid_of_121(it => warped(it, degrees: 0.1))
  expect sizes_in(sources) == "- -" and sizes_in(sources + [mark("Far", 1300.0)]) == "0.10 -"
}

test "a stretch along just one direction is noticed too" {
  way = Point.toward(each(0.0, 0.8, math.pi / 2.0), 1.0)
  expect sizes_in(grid_of_121(it => it.plus(way.times(0.02 * it.dot(way))))) == "- 2.00"
}

// Whether a stretch is named to within a fifth of this one, and no turn is.
fn is_only_stretched(sources: [Source], percent: F64) -> Bool {
  found = found_in(sources) else return false
  found.turn_degrees is none
    and found.stretch_percent is some(size)
    and size.is_near(percent, percent.abs() / 5.0)
}

test "a scattered field that's stretched from east to west is said to be that, and not turned" {
  set_time_limit(120s)
  field = Scatter { width: 1500.0, known: 500, volunteers: each(0, 5) }
  for seed in 0..10 {
    sources = field.sources(seed, it => stretched(it, 5.0).plus(Point { east: 4.0 }))
    expect is_only_stretched(sources, 5.0)
  }
}

const deep = Scatter {
  width: 780.0,
  known: 3000,
  unmarked: 32_000,
  known_sigma: 200,
  row_sigma: 50,
}

test "so is one on a deep catalog, whether its rows are shuffled or run from west to east" {
  set_time_limit(120s)
  var sources = deep.sources(1, it => stretched(it, 0.3).plus(Point { east: 2.0 }))
  if each(false, true) {
    sources.sort_by(it => (it.side.name, sky.longitude_gap(0, it.position.ra)))
  }

  expect is_only_stretched(sources, 0.3)
}

type Layout = grid | grid_with_rounds | sparse | team | mostly_new | wide
type RowOrder = shuffled | west_to_east | south_to_north | inside_out
type Bearing = Int where 0 <= it < 180
type Percent = Int where 2 <= it <= 10
type Degrees = Int where -2 <= it <= 2

fn laid_out(layout: Layout, seed: Int, put: fn(Point) -> Point) -> List<Source> {
  match layout {
    :grid => plain_grid(false, put)
    :grid_with_rounds => plain_grid(true, put)
    :sparse => Scatter { width: 1000.0, known: 60 }.sources(seed, put)
    :team => Scatter { width: 1200.0, known: 200, volunteers: 3 }.sources(seed, put)
    :mostly_new => Scatter { width: 1000.0, known: 120, new: 200, unmarked: 100 }.sources(seed, put)
    :wide => Scatter { width: 4000.0, known: 600 }.sources(seed, put)
  }
}

fn in_order(sources: [Source], order: RowOrder) -> List<Source> {
  sources.sorted_by(each => {
    place = fixtures.chart.point(each.position)
    rank = match order {
      :shuffled => (1000.0 * place.length()).sin()
      :west_to_east => place.east
      :south_to_north => place.north
      :inside_out => place.length()
    }

    (not each.is_mark(), rank)
  })
}

test "any stretch along one direction is named with its size, and a turn just if there is one" (
  layout: Layout,
  order: RowOrder,
  seed: u16,
  bearing: Bearing,
  size: Percent,
  is_shrunk: Bool,
  degrees: Degrees,
) {
  set_time_limit(240s)
  percent = if is_shrunk { -F64(size) } else { F64(size) }
  sources = laid_out(layout, seed, it => {
    warped(stretched(it, percent, bearing: F64(bearing)), degrees: F64(degrees))
      .plus(Point { east: 4.0 })
  })

  found = found_in(in_order(sources, order))
  expect found?.stretch_percent is some(named) and named.is_near(percent, F64(size) / 5.0)
  expect (found?.turn_degrees is none) == (degrees == 0)
  expect (found?.turn_degrees else 0.0).is_near(F64(degrees), 0.2)
}

test "a grid that's shrunk until its edge could be the next row is still measured rightly" {
  sources = plain_grid(each(false, true), it => {
    stretched(it, -10.0, bearing: 9.0).plus(Point { east: 4.0 })
  })

  expect is_only_stretched(in_order(sources, :west_to_east), -10.0)
}

test "on a deep catalog it doesn't matter how the rows are ordered, or where the precise marks are" {
  set_time_limit(240s)
  (order, bearing, percent, is_west_sharper) = each(
    (RowOrder.west_to_east, 90.0, 1.2, false),
    (RowOrder.south_to_north, 0.0, -0.3, false),
    (RowOrder.inside_out, 30.0, 0.6, false),
    (RowOrder.shuffled, 90.0, 0.3, true),
  )
  var sources =
    deep.sources(2, it => stretched(it, percent, bearing: bearing).plus(Point { east: 2.0 }))
  for edit each in sources {
    is_in_the_west = sky.longitude_gap(0, each.position.ra) < -300 * sky.arcsecond
    if is_west_sharper and each.is_mark() and is_in_the_west { each.sigma -= 1 }
  }

  expect is_only_stretched(in_order(sources, order), percent)
}

test "a turn is noticed among few pairs, in a crowd, and with no pile in a wide field or a dense one" {
  (width, listed, marked, degrees) = each(
    (1000.0, 15, 15, 0.6),
    (1000.0, 1000, 30, 0.6),
    (400.0, 400, 300, 1.5),
    (6000.0, 2000, 300, 0.6),
    (1500.0, 10_000, 200, 1.5),
  )
  for seed in 0..5 {
    sources = Scatter.exact(width, listed, marked).sources(seed, it => warped(it, degrees: degrees))
    expect found_in(sources)?.turn_degrees is some(found) and found.is_near(degrees, degrees / 4.0)
  }
}

// The strays are new galaxies, some of which luck puts near a cataloged one.
test "fewer than 1 in 100 sound fields are flagged, however few their pairs or many their strays" {
  set_time_limit(120s)
  (listed, marked, strays) = each((4, 4, 0), (10, 10, 2), (120, 4, 6), (120, 15, 30), (60, 50, 10))
  var flagged = 0
  for seed in 0..300 {
    sound = Scatter.exact(1000.0, listed, marked).sources(seed, it => it.plus(Point { east: 12.0 }))
    others = Scatter.exact(1000.0, strays, strays).sources(-1 - seed, it => it)
    if found_in(sound + others.filter(it => it.is_mark())) is not none { flagged += 1 }
  }

  expect flagged < 3
}

test "an invented field's blends and crowds aren't flagged, nor is a wrong offset" {
  invented = invent.invent(each(invent.Scene.all), each(0..10))
  (sources, chart) = (invented.sources, invented.chart())
  polled = offset.poll(sources, chart)
  expect find(sources, chart, polled) is none
  expect find_near(Point { east: 100.0 }, sources, chart, polled) is none
}

test "no sources make it panic, or give a size that isn't a number" (
  sketches: List<fixtures.Sketch>,
) {
  found = found_in(fixtures.drawn(sketches))
  expect (found?.turn_degrees else 0.0).is_finite()
    and (found?.stretch_percent else 0.0).is_finite()
}

test "volunteers' agreement doesn't change how large a turn has to be" {
  (degrees, expected) = each((0.15, "- -"), (0.17, "0.17 -"), (0.6, "0.60 -"), (4.0, "4.00 -"))
  sources = grid_of_121(it => warped(it, degrees: degrees)).flat_map(it => {
    place = fixtures.chart.point(it.position)
    if it.is_mark() { fixtures.round(it.name, place.east, north: place.north) } else { [it] }
  })

  expect sizes_in(sources) == expected
}
