// Estimates how many matches are luck, by moving the marks to where they don't belong and seeing
// how often they still land on a catalog galaxy. Here a mark means a bundle of the volunteers'
// marks on one galaxy, at their mean, and a repeat is none.
//
// A rough mark has a wider circle to be lucky in. So marks are tried in bands of like sigma, and
// each takes its band's rate, scaled for the area of its own circle.
import math
import ./bundles { Bundle }
import ./counting
import ./finder { Finder }
import ./plane { Plane, Point }
import ./sky
import ./source { Source }
import ./statistics
import ./survey { Survey }

const most_marks_moved = 1000
const wanted_trials = 6000
const fewest_trials = 200

// The errors in a band differ by at most this factor.
const band_width = 2.0

// Turning by this angle again and again spreads directions evenly.
const golden_angle = math.pi * 0.7639320225002102

// A mark where it really is. `variance` is that of its step to an average reference, so the area of
// its circles goes by it. `nearest` is its distance from its nearest partner, in standard errors.
pub data Unmoved { variance: F64, nearest: F64? }

// `moved` has the same distance for each of `count` trials that found a plausible reference, in
// order. `variance` is the mean for those trials.
pub data Band { unmoved: List<Unmoved>, variance: F64, count: Size, moved: List<F64> }

pub data Trials { catalog_variance: F64, bands: List<Band> }

// The errors are those of the bundle's mean and of its roughest mark, against a typical reference.
data MeasuredBundle { marks: Bundle, mean: Source, error: F64, roughest_error: F64 }

pub fn run_trials(survey: Survey) -> Trials {
  references = Finder(survey.sources, :reference)
  errors = references.south_to_north.map(listed => F64(listed.source.sigma)).sorted()
  typical_error = statistics.median(errors) else 0.0

  // The few vaguest rows are left out, or one of them could swamp all the rest.
  usual = errors[..errors.size - errors.size / 100]
  catalog_variance = usual.sum(error => error * error) / F64(max(usual.size, 1))

  counted = counting.members(survey, source.mark_ids(survey.sources))
  measured = bundles.by_galaxy(survey.sources, survey.chains, counted).map(marks => {
    mean = survey.mean(marks)
    roughest = marks.map(id => survey.aligned[id].sigma).max() else panic("a galaxy has marks")
    MeasuredBundle {
      marks,
      mean,
      error: F64(mean.sigma).hypot(typical_error),
      roughest_error: F64(roughest).hypot(typical_error),
    }
  })

  // A very rough mark's trials take longer, and far more of them hit, so it gets fewer.
  costly_error = 4.0 * (statistics.median(measured.map(it => it.error)) else 0.0)
  bands = in_bands(measured).map(band => {
    share = costly_error / band[0].error
    wanted = (F64(wanted_trials) * share).to_int_clamped(fewest_trials, wanted_trials)
    try_band(survey, references, band, wanted, catalog_variance)
  })

  Trials { catalog_variance, bands }
}

// Each band starts at the most precise bundle that's left, and keeps the order of the file.
fn in_bands(measured: [MeasuredBundle]) -> List<List<MeasuredBundle>> {
  var left: List<MeasuredBundle> = copy measured, bands = List<List<MeasuredBundle>>()
  while left.map(it => it.error).min() is some(least) {
    bands.push(left.filter(it => it.error <= band_width * least))
    left.retain(it => it.error > band_width * least)
  }

  bands
}

fn try_band(
  survey: Survey,
  references: Finder,
  measured: [MeasuredBundle],
  wanted: Size,
  catalog_variance: F64,
) -> Band {
  sample = statistics.spread(measured, min(most_marks_moved, wanted))
  moves = wanted.ceil_div(sample.size)

  // A mark's first move goes by its place in the file, which the repeats before it mustn't change.
  repeated = survey.repeats.keys()
  moved = sample.flat_map(bundle => {
    place = bundle.marks[0] - repeated.partition_point(id => id < bundle.marks[0])
    trials_of(survey, references, bundle, place, moves)
  })

  unmoved = measured.map(bundle => Unmoved {
    variance: variance_of(bundle.mean, catalog_variance),
    nearest: survey.partners_of_any(bundle.marks)
      .map(other => source.sigmas_apart(bundle.mean, survey.aligned[other]))
      .min(),
  })

  Band {
    unmoved,
    variance: sample.sum(it => variance_of(it.mean, catalog_variance)) / F64(sample.size),
    count: sample.size * moves,
    moved: moved.sorted(),
  }
}

fn variance_of(mark: Source, catalog_variance: F64) -> F64 {
  F64(mark.sigma).powi(2) + catalog_variance
}

// A mark is moved by 10 to 20 standard errors, which clears its own galaxy and stays in its
// neighborhood. So a mark in a cluster is tried against the cluster. A mean goes as far as its
// roughest mark would, or it would only ever land among its marks' own partners.
fn trials_of(
  survey: Survey,
  references: Finder,
  bundle: MeasuredBundle,
  first_turn: Int,
  moves: Int,
) -> List<F64> {
  (mark, partners) = (bundle.mean, survey.partners_of_any(bundle.marks))
  sigma = bundle.roughest_error / F64(sky.arcsecond)
  chart = Plane { center: mark.position }
  var nearest = List<F64>()
  for turn in 0..moves {
    length = 10.0 * sigma * (1.0 + 3.0 * (F64(turn) + 0.5) / F64(moves)).sqrt()
    position = chart.position(Point.toward(golden_angle * F64(turn + first_turn), length))
    strangers = references.plausible(mark, position).filter(id => not partners.has(id))
    distances = strangers.map(id => {
      F64(sky.separation(position, survey.aligned[id].position))
        / source.combined_sigma(mark, survey.sources[id])
    })

    if distances.min() is some(distance) { nearest.push(distance) }
  }

  nearest
}

fn Unmoved.is_within(self, sigmas: F64) -> Bool { @nearest is some(it) and it <= sigmas }

fn Band.hits(self, sigmas: F64) -> Size { @moved.partition_point(it => it <= sigmas) }

// Turns the band's rate into that of a mark with this variance. A circle of twice the area is empty
// only if both of its halves are.
fn Band.scaled(self, rate: F64, variance: F64) -> F64 {
  1.0 - (1.0 - rate).pow(variance / @variance)
}

// For each mark, how often it would land this close to a catalog galaxy if it were misplaced.
fn Band.rates(self, sigmas: F64) -> List<F64> {
  rate = F64(@hits(sigmas)) / F64(@count)
  @unmoved.map(it => @scaled(rate, it.variance))
}

// Only a mark of an uncataloged galaxy can match by luck alone. The marks that have no reference
// this close are the ones that didn't, so each one's rate says how many more like it did. That
// can't be more than if the whole band were uncataloged.
fn Band.expected_matches(self, sigmas: F64) -> F64 {
  rates = @rates(sigmas)
  if @hits(sigmas) == @count { return rates.sum() }
  var lucky = 0.0
  for at, rate in rates {
    if not @unmoved[at].is_within(sigmas) { lucky += rate / (1.0 - rate) }
  }

  min(lucky, rates.sum())
}

pub fn Trials.expected_matches(self, sigmas: F64) -> F64 {
  min(@bands.sum(band => band.expected_matches(sigmas)), F64(@real_within(sigmas)))
}

pub fn Trials.real_within(self, sigmas: F64) -> Size {
  @bands.sum(band => band.unmoved.count(it => it.is_within(sigmas)))
}

// How many of the marks would land this close to a catalog galaxy, if all were misplaced.
fn Trials.lucky_within(self, sigmas: F64) -> F64 { @bands.sum(band => band.rates(sigmas).sum()) }

// The same, as a share of the marks.
pub fn Trials.rate(self, sigmas: F64) -> F64 {
  @lucky_within(sigmas) / F64(max(@bands.sum(band => band.unmoved.size), 1))
}

// How often a misplaced mark with this one's sigma comes this close. The match counts as one more
// trial, so that a chance is never given as 0.
pub fn Trials.chance(self, mark: Source, sigmas: F64) -> F64 {
  variance = variance_of(mark, @catalog_variance)
  band = @bands.min_by(it => (it.variance / variance).ln().abs()) else panic("a match has a mark")
  band.scaled(F64(band.hits(sigmas) + 1) / F64(band.count + 1), variance)
}

// `by_luck` is how many of the marks would fall in this bin if all were misplaced.
pub data Bin { from: F64, to: F64, real: Size, by_luck: F64 }

// The bins are half a standard error wide, and go out to the edge of what's plausible.
pub fn Trials.histogram(self) -> List<Bin> {
  List.filled_by(2 * source.plausible_sigmas, place => {
    (from, to) = (F64(place) / 2.0, F64(place + 1) / 2.0)
    below = if place == 0 { -1.0 } else { from }  // The first bin has the exact hits too.
    real = @real_within(to) - @real_within(below)
    Bin { from, to, real, by_luck: @lucky_within(to) - @lucky_within(below) }
  })
}
