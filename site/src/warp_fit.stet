// Fits a warp to the offset's votes, and says how well it explains them.
import math
import ./offset { Poll, Vote }
import ./piles { Ring }
import ./plane { Point }
import ./statistics
import ./warp { Warp }

// What's worked out again and again until it settles is given up after this many rounds.
const most_rounds = 30

// Pairs that lie within about this many sigmas of a line say nothing of the field across it.
const line_sigmas = 3.0

const east = Point { east: 1.0 }
const north = Point { north: 1.0 }

// How many ways each shape of warp may change in.
pub table Shape | way_count: Size {
  shifted       | 2
  even          | 4
  uneven        | 6
}

// The pairs are the votes that support the warp.
pub data Fit { shape: Shape, warp: Warp, pairs: List<Vote> }

// A warp that's fitted to some pairs reaches others, and is fitted again until no more come or go.
pub fn grown(shape: Shape, start: [Vote], votes: [Vote]) -> Fit? {
  var fit = Fit { shape, warp: Warp {}, pairs: start }
  for _ in 0..most_rounds {
    if fit.pairs.is_empty() { break }
    before = Set.of(fit.pairs.map(pair => (pair.mark, pair.reference)))
    fit.warp = fitted(shape, fit.pairs)
    fit.pairs = fit.warp.supporters(votes)
    if fit.pairs.size == before.size and fit.pairs.all(it => before.has((it.mark, it.reference))) {
      break
    }
  }

  if fit.pairs.is_empty() { none } else { fit }
}

// This is least squares. No way overlaps another, so each can be fitted by itself.
fn fitted(shape: Shape, pairs: [Vote]) -> Warp {
  var warp = Warp {}
  for way in [Warp { shift: east }, Warp { shift: north }] + ways_of(shape, pairs) {
    pull = pairs.sum(pair => pair.weight() * pair.step.dot(way.at(pair.place)))
    firmness = way.firmness(pairs)
    if firmness > 0.0 { warp = warp.plus(way, pull / firmness) }
  }

  warp
}

// The ways, besides a shift, in which a warp of this shape is fitted to these pairs.
fn ways_of(shape: Shape, pairs: [Vote]) -> List<Warp> {
  pivot = middle_of(pairs)
  match shape {
    :shifted => []
    :even => [Warp { turn: 1.0 }.about(pivot), Warp { stretch: 1.0 }.about(pivot)]
    :uneven => axes_of(pairs, pivot)
      .flat_map(axis => [east, north].map(step => Warp.one_way(axis, step).about(pivot)))
      .filter(way => way.firmness(pairs) > line_sigmas.powi(2) * F64(pairs.size))
  }
}

// The directions in which the pairs are spread the most and the least.
fn axes_of(pairs: [Vote], pivot: Point) -> List<Point> {
  var upright = 0.0, slanted = 0.0
  for pair in pairs {
    arm = pair.place.minus(pivot)
    upright += pair.weight() * (arm.north.powi(2) - arm.east.powi(2))
    slanted += pair.weight() * 2.0 * arm.east * arm.north
  }

  bearing = slanted.atan2(upright) / 2.0
  [Point.toward(bearing, 1.0), Point.toward(bearing + math.pi / 2.0, 1.0)]
}

// How many wrong votes fall on a square arcsecond. That's judged both over the whole search and in
// the ring round the fit's pile.
pub fn lucky_density(fit: Fit, polled: Poll) -> F64 {
  sigma = statistics.median(fit.pairs.map(pair => pair.sigma)) else panic("a fit has pairs")
  ring = Ring.around_pile(sigma)
  in_ring = polled.votes.count(vote => ring.has(fit.warp.miss(vote).length()))
  overall = polled.votes.sum(vote => vote.reach(polled.search_radius).powi(-2))
  max(overall, F64(in_ring) / ring.area_over_pi()) / math.pi
}

// The logarithm of how much likelier a fit makes the votes than luck alone does. It pays for each
// way in which it could change, since with enough of those a warp would fit anything.
pub fn log_odds(fit: Fit, density: F64, polled: Poll) -> F64 {
  odds = fit.pairs.map(pair => {
    pair.weight() * (-fit.warp.squared_sigmas(pair) / 2.0).exp() / (math.tau * density)
  })

  // Some of the pairs are luck too. This settles on how many aren't.
  var real = F64(odds.size)
  for _ in 0..most_rounds { real = odds.sum(it => real * it / (1.0 + real * it)) }

  places_tried = 1.0 + fit.pairs.sum(pair => pair.weight()) * polled.search_radius.powi(2) / 2.0
  odds.sum(it => (real * it).log1p()) - real - F64(fit.shape.way_count) / 2.0 * places_tried.ln()
}

// The standard error of the turn, which for an even warp is also that of the stretch. In a long,
// thin field an uneven warp's is far larger.
pub fn slope_error(shape: Shape, pairs: [Vote]) -> F64 {
  ways_of(shape, pairs).sum(way => way.turn.powi(2) / way.firmness(pairs)).sqrt()
}

fn middle_of(pairs: [Vote]) -> Point {
  var total = Point {}
  for pair in pairs { total = total.plus(pair.place.times(pair.weight())) }
  total.times(1.0 / pairs.sum(pair => pair.weight()))
}
