import random
import ./combined
import ./fixtures { Scatter, mark, mark_by, reference, round, surveyed, usual }
import ./ledger
import ./source { Source }
import ./consensus

// These many marks of one sigma, of which the first few have partners at the `real` distances.
fn one_band(marks: Size, real: [F64], count: Size, moved: [F64]) -> Trials {
  unmoved = List.filled_by(marks, at => Unmoved { variance: 1.0, nearest: real.get(at) })
  Trials { catalog_variance: 0.0, bands: [Band { unmoved, variance: 1.0, count, moved }] }
}

test "the expected number comes from the marks that found nothing" {
  (real, moved) = ([0.5, 1.0, 2.0, 4.0], [1.0, 3.0, 4.5])
  trials = one_band(10, real, 8, moved)
  expect trials.rate(3.0) == 0.25
  expect trials.expected_matches(3.0).is_near(7.0 / 3.0, 1e-9)
  expect one_band(100, real, 8, moved).expected_matches(3.0) == 3.0
}

// A circle of twice the area is empty 9 times in 16, so its odds of a hit are 7 to 9.
test "a mark that's rougher than its band stands for more, but one mark can't stand for many" {
  var trials = one_band(3, [0.5, 1.0], 4, [1.0])
  trials.bands[0].unmoved[2].variance = 2.0
  expect trials.expected_matches(3.0).is_near(7.0 / 9.0, 1e-9)
  trials.bands += one_band(1, [], 100, List.filled(99, 1.0)).bands
  expect trials.expected_matches(3.0).is_near(7.0 / 9.0 + 0.99, 1e-9)
}

test "a mark's own galaxy is never counted as luck, however large it is" {
  trials = run_trials(surveyed([mark("M", 0.0), Source { ..reference("R", 2.0), radius: 60_000 }]))
  expect trials.bands is [band]
    and band.unmoved.map(it => it.nearest) == [2.0]
    and band.moved.is_empty()
  expect run_trials(surveyed([])).expected_matches(3.0) == 0.0
}

test "the estimate is near the number of chance matches in a field where that's known" {
  var rng = random.new(1), sources = List<Source>()
  for id in 0..3000 {
    (east, north) = (1000.0 * rng.float() - 500.0, 1000.0 * rng.float())
    sources.push(reference("R", east, north: north))
    if id < 1000 { sources.push(mark("known", east + 0.1, north: north)) }
    if id < 2000 {
      sources.push(mark("new", 1000.0 * rng.float() - 500.0, north: 1000.0 * rng.float()))
    }
  }

  // A circle of 3 arcseconds holds one of the 3,000 galaxies 8.1% of the time. For 2,000 new marks
  // that makes 163, give or take 12.
  trials = run_trials(surveyed(sources))
  expect trials.rate(3.0).is_near(0.081, 0.01)
  expect trials.expected_matches(3.0).is_near(163.0, 24.0)
  expect trials.expected_matches(3.0).is_near(F64(trials.real_within(3.0) - 1000), 36.0)
}

type MarkSigma = Int where 300 <= it <= 3000
type RowSigma = Int where 100 <= it <= 1000

// How often a point is within this many arcseconds of one of the field's scattered catalog rows.
fn luck_in(field: Scatter, distance: F64) -> F64 {
  1.0
    - (-math.pi * distance.powi(2) * F64(field.known + field.unmarked) / field.width.powi(2)).exp()
}

fn three_sigmas(field: Scatter, sigma: Int) -> F64 {
  3.0 * F64(sigma).hypot(F64(field.row_sigma)) / 1000.0
}

test "with any sigmas, the figure and each match's chance are what the catalog's density makes them" (
  seed: u16,
  known_sigma: MarkSigma,
  new_sigma: MarkSigma,
  row_sigma: RowSigma,
) {
  set_time_limit(120s)
  field = Scatter {
    width: 2000.0,
    known: 600,
    new: 600,
    unmarked: 2400,
    known_sigma,
    new_sigma,
    row_sigma,
  }

  survey = surveyed(field.sources(seed, it => it))
  trials = run_trials(survey)

  // About 7 of the cataloged galaxies' marks are over three sigmas off, and pass for uncataloged.
  lucky = 600.0 * luck_in(field, three_sigmas(field, new_sigma))
    + 7.0 * luck_in(field, three_sigmas(field, known_sigma))
  expect trials.expected_matches(3.0).is_near(lucky, 0.25 * lucky + 2.0)
  for galaxy in combined.galaxies(survey, ledger.entries(survey, Map(), usual()), trials) {
    fit = galaxy.fit else continue
    chance = luck_in(field, sky.in_arcseconds(fit.distance))
    expect fit.chance.is_near(chance, 0.3 * chance + 0.005)
  }
}

test "a mean of many marks is lucky as often as its own sigma says" {
  field = Scatter { width: 1000.0, known: 150, new: 150, unmarked: 2000, volunteers: each(5, 40) }
  expected = luck_in(field, three_sigmas(field, (1_000_000 / field.volunteers).isqrt()))
  trials = run_trials(surveyed(field.sources(each(0..3), it => it)))
  expect trials.rate(3.0).is_near(expected, 0.35 * expected)
}

type Volunteers = Int where 3 <= it <= 40
type Percent = Int where 0 <= it <= 15

// The names say which galaxy each mark is of, which the page can't see.
test "the figure is about that of one mark at each galaxy's mean, however many marked it and how" (
  seed: u16,
  volunteers: Volunteers,
  overlooked: Percent,
  clicked_again: Percent,
) {
  set_time_limit(120s)
  all = Scatter { width: 500.0, known: 100, new: 100, unmarked: 100, volunteers }.sources(
    seed,
    it => it,
  )
  var rng = random.new(seed + 1), marks = List<Source>(), galaxies = Map<Text, List<Source>>()
  for first in all.filter(it => it.is_mark()) {
    if rng.below(100) < overlooked { continue }
    marks.push(first)
    galaxies.get_or_insert(first.name.cut('v').0, []).push(first)
    if rng.below(100) >= clicked_again { continue }
    slip = Point.toward(math.tau * rng.float(), 0.6 + rng.float())
    marks.push(Source { ..first, position: fixtures.chart.moved(first.position, slip) })
  }

  catalog = all.filter(it => not it.is_mark())
  means = galaxies.values().map(it => consensus.weighted_mean(it, 0))
  (found, truth) = (run_trials(surveyed(marks + catalog)), run_trials(surveyed(means + catalog)))
  expect F64(found.real_within(3.0)).is_near(F64(truth.real_within(3.0)), 20.0)
  expect found.expected_matches(3.0)
    .is_near(truth.expected_matches(3.0), 0.5 + truth.expected_matches(3.0) / 2.0)
}

test "the histogram scales luck to the number of marks" {
  bins = one_band(10, [0.0, 0.5, 0.7, 9.0], 8, [0.6, 0.9, 4.9]).histogram()
  expect bins.map(bin => bin.real) == [2, 1, 0, 0, 0, 0, 0, 0, 0, 0]
  expect bins[1].by_luck == 2.5 and bins[9].by_luck == 1.25
}

test "if a misplaced mark always finds a galaxy, every match may be luck" {
  trials = one_band(3, [0.5, 1.0, 4.0], 2, [1.0, 2.0])
  expect trials.expected_matches(3.0) == 2.0
}

test "a consensus counts as one mark at its mean, with a second click on it or without" {
  catalog =
    List.filled_by(49, id => reference("R", 9.0 * F64(id % 7 - 3), north: 9.0 * F64(id / 7 - 3)))
  trials = run_trials(surveyed(round("M", 1.0).reversed() + catalog))
  single = run_trials(surveyed([mark("Mean", 1.0, sigma: 447)] + catalog))
  expect trials.bands.map(it => (it.unmoved, it.count))
    == single.bands.map(it => (it.unmoved, it.count))
  expect trials.real_within(5.0) == 1 and trials.rate(5.0) > 0.0
  expect run_trials(surveyed(round("M", 1.0) + [mark_by("a", "again", 1.6)] + catalog)) == trials
}

test "marks that are no consensus count once for each galaxy, unless they name no volunteers" {
  (marks, count) = each(
    (round("M", 0.0) + round("N", 6.0), 2),
    (round("M", 0.0) + round("N", 2.5), 2),
    (round("M", 0.0) + round("N", 6.0)[..1], 2),
    (round("M", 0.0) + round("N", 2.5)[..2], 1),
    (round("M", 0.0) + [mark_by("f", "F", 5.5)], 1),
    (fixtures.unsigned(round("M", 0.0)), 5),
  )
  expect run_trials(surveyed(marks)).bands.sum(band => band.unmoved.size) == count
}

test "repeats change no trial, wherever they are in the file" {
  catalog =
    List.filled_by(49, id => reference("R", 9.0 * F64(id % 7 - 3), north: 9.0 * F64(id / 7 - 3)))
  (first, second, again) = (round("M", 1.0), round("N", 14.0), [mark_by("a", "again", 1.4)])
  expect run_trials(surveyed(first + again + second + catalog))
    == run_trials(surveyed(first + second + catalog))
}

test "whatever the sources, the figure is within the matches and each chance is a probability" (
  sketches: List<fixtures.Sketch>,
  others: List<Source>,
  volunteers: Volunteers,
) {
  var sources = fixtures.drawn(sketches) + others
  for id in 0..sources.size {
    sources[id].volunteer = if sources[id].is_mark() { "v{id % volunteers}" } else { none }
  }

  survey = surveyed(sources)
  trials = run_trials(survey)
  expect 0.0 <= trials.expected_matches(3.0) <= F64(trials.real_within(3.0))
  galaxies = combined.galaxies(survey, ledger.entries(survey, Map(), usual()), trials)
  expect galaxies.filter_map(it => it.fit).all(fit => 0.0 < fit.chance <= 1.0)
}
