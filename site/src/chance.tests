import random
import ./fixtures { mark, mark_by, reference, round, surveyed }
import ./source { Source }

test "the expected number comes from the marks that found nothing" {
  trials = Trials { marks: 10, real: [0.5, 1.0, 2.0, 4.0], count: 8, moved: [1.0, 3.0, 4.5] }
  expect trials.rate(3.0) == 0.25
  expect trials.expected_matches(3.0).is_near(7.0 / 3.0, 1e-9)
  expect Trials { ..trials, marks: 100 }.expected_matches(3.0) == 3.0
}

test "a mark's own galaxy is never counted as luck, however large it is" {
  trials = run_trials(surveyed([mark("M", 0.0), Source { ..reference("R", 2.0), radius: 60_000 }]))
  expect trials.real == [2.0] and trials.moved.is_empty()
  expect run_trials(surveyed([])).expected_matches(3.0) == 0.0
}

test "the estimate is near the number of chance matches in a field where that's known" {
  var rng = random.new(1), sources = List<Source>()
  for id in 0..3000 {
    (east, north) = (1000.0 * rng.float() - 500.0, 1000.0 * rng.float())
    sources.push(reference("R", east, north: north))
    if id < 1000 { sources.push(mark("known", east + 0.1, north: north)) }
    if id < 2000 {
      sources.push(mark("new", 1000.0 * rng.float() - 500.0, north: 1000.0 * rng.float()))
    }
  }

  // A circle of 3 arcseconds holds one of the 3,000 galaxies 8.1% of the time. For 2,000 new marks
  // that makes 163, give or take 12.
  trials = run_trials(surveyed(sources))
  expect trials.rate(3.0).is_near(0.081, 0.01)
  expect trials.expected_matches(3.0).is_near(163.0, 24.0)
  expect trials.expected_matches(3.0).is_near(F64(trials.real_within(3.0) - 1000), 36.0)
}

test "the histogram scales luck to the number of marks" {
  bins =
    Trials { marks: 10, real: [0.0, 0.5, 0.7, 9.0], count: 8, moved: [0.6, 0.9, 4.9] }.histogram()
  expect bins.map(bin => bin.real) == [2, 1, 0, 0, 0, 0, 0, 0, 0, 0]
  expect bins[1].by_luck == 2.5 and bins[9].by_luck == 1.25
}

test "if a misplaced mark always finds a galaxy, every match may be luck" {
  trials = Trials { marks: 3, real: [0.5, 1.0, 4.0], count: 2, moved: [1.0, 2.0] }
  expect trials.expected_matches(3.0) == 2.0
}

test "a consensus has the trials of one mark at its mean, and other marks each have their own" {
  catalog =
    List.filled_by(49, id => reference("R", 9.0 * F64(id % 7 - 3), north: 9.0 * F64(id / 7 - 3)))
  trials = run_trials(surveyed(round("M", 1.0).reversed() + catalog))
  expect trials == run_trials(surveyed([mark("Mean", 1.0, sigma: 447)] + catalog))
  expect trials.real.size == 1 and not trials.moved.is_empty()
  expect run_trials(surveyed(round("M", 1.0) + [mark_by("a", "again", 1.6)] + catalog)).marks == 6
}

test "repeats change no trial, wherever they are in the file" {
  catalog =
    List.filled_by(49, id => reference("R", 9.0 * F64(id % 7 - 3), north: 9.0 * F64(id / 7 - 3)))
  (first, second, again) = (round("M", 1.0), round("N", 14.0), [mark_by("a", "again", 1.4)])
  expect run_trials(surveyed(first + again + second + catalog))
    == run_trials(surveyed(first + second + catalog))
}
