// Estimates how many matches are luck, by moving the marks to where they don't belong and seeing
// how often they still land on a catalog galaxy. Here a consensus is one mark, at its mean,
// and a repeat is none.
import math
import ./consensus
import ./finder { Finder }
import ./plane { Plane, Point }
import ./sky
import ./source
import ./statistics
import ./survey { Survey }

const most_marks_moved = 1000
const wanted_trials = 6000

// Turning by this angle again and again spreads directions evenly.
const golden_angle = math.pi * 0.7639320225002102

// Each list has the distances, in standard errors, to the nearest plausible reference. `real` is
// for the marks where they are, and `moved` for the trials. Those that found none are left out.
pub data Trials { marks: Size, real: List<F64>, count: Size, moved: List<F64> }

pub fn run_trials(survey: Survey) -> Trials {
  counted = survey.counted(source.mark_ids(survey.sources))
  sightings = consensus.sightings(survey.sources, survey.chains, counted)
  references = Finder(survey.sources, :reference)
  errors = references.south_to_north.map(listed => F64(listed.source.sigma))
  typical_error = statistics.median(errors) else 0.0
  sample = statistics.spread(sightings, most_marks_moved)
  moves = wanted_trials.ceil_div(max(sample.size, 1))

  // A mark's first move goes by its place in the file, which the repeats before it mustn't change.
  repeated = survey.repeats.keys()
  moved = sample.flat_map(marks => {
    place = marks[0] - repeated.partition_point(id => id < marks[0])
    trials_of(survey, references, marks, place, typical_error, moves)
  })

  real = sightings.filter_map(marks => {
    survey.partners_of_any(marks).map(other => survey.mean_sigmas(marks, other)).min()
  })

  Trials {
    marks: sightings.size,
    real: real.sorted(),
    count: sample.size * moves,
    moved: moved.sorted(),
  }
}

// A mark is moved by 10 to 20 standard errors, which clears its own galaxy and stays in its
// neighborhood. So a mark in a cluster is tried against the cluster.
fn trials_of(
  survey: Survey,
  references: Finder,
  marks: [Size],
  first_turn: Int,
  typical_error: F64,
  moves: Int,
) -> List<F64> {
  (seeker, partners) = (survey.mean(marks), survey.partners_of_any(marks))
  sigma = F64(seeker.sigma).hypot(typical_error) / F64(sky.arcsecond)
  chart = Plane { center: seeker.position }
  var nearest = List<F64>()
  for turn in 0..moves {
    length = 10.0 * sigma * (1.0 + 3.0 * (F64(turn) + 0.5) / F64(moves)).sqrt()
    position = chart.position(Point.toward(golden_angle * F64(turn + first_turn), length))
    strangers = references.plausible(seeker, position).filter(id => not partners.has(id))
    distances = strangers.map(id => {
      F64(sky.separation(position, survey.aligned[id].position))
        / source.combined_sigma(seeker, survey.sources[id])
    })

    if distances.min() is some(distance) { nearest.push(distance) }
  }

  nearest
}

pub fn Trials.moved_within(self, sigmas: F64) -> Size { @moved.partition_point(it => it <= sigmas) }

pub fn Trials.real_within(self, sigmas: F64) -> Size { @real.partition_point(it => it <= sigmas) }

// The share of misplaced marks that land this close to a catalog galaxy.
pub fn Trials.rate(self, sigmas: F64) -> F64 { F64(@moved_within(sigmas)) / F64(max(@count, 1)) }

// Only a mark of an uncataloged galaxy can match by luck alone. The marks that have no reference
// this close are the ones that didn't, so the rate says how many more did.
pub fn Trials.expected_matches(self, sigmas: F64) -> F64 {
  close = @real_within(sigmas)
  rate = @rate(sigmas)
  if rate >= 1.0 { return F64(close) }
  min(F64(@marks - close) * rate / (1.0 - rate), F64(close))
}

// `by_luck` is how many of the marks would fall in this bin if all were misplaced.
pub data Bin { from: F64, to: F64, real: Size, by_luck: F64 }

// The bins are half a standard error wide, and go out to the edge of what's plausible.
pub fn Trials.histogram(self) -> List<Bin> {
  List.filled_by(2 * source.plausible_sigmas, place => {
    (from, to) = (F64(place) / 2.0, F64(place + 1) / 2.0)
    below = if place == 0 { -1.0 } else { from }  // The first bin has the exact hits too.
    real = @real_within(to) - @real_within(below)
    Bin { from, to, real, by_luck: (@rate(to) - @rate(below)) * F64(@marks) }
  })
}
