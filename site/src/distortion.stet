// Notices when the marks are turned or stretched against the catalog, which no offset can mend.
//
// The offset's votes are fitted with a plain shift, and with warps that can also turn and stretch.
// A warp is believed only if it explains them better than both the shift and luck do, after paying
// for its extra freedom.
import json { Json }
import math
import ./offset { Poll, Vote }
import ./plane { Plane, Point }
import ./sky
import ./source { Source }
import ./statistics
import ./survey { Footing }

// A turn or a stretch matters if it moves a mark by more than this many of the typical sigma.
const harmless_sigmas = 2.0

// A warp has to be this many times likelier than the next best explanation.
const least_odds = 3.0

// Once it's believed, a part of it is named only if it's this many of its own standard errors.
const named_sigmas = 3.0

const most_rounds = 30

// A guess may turn the field by about 14°, or stretch it by a quarter. With much more, any regular
// pattern could be laid on any other.
const wildest_guess = 0.25

// Pairs that lie within about this many sigmas of a line say nothing of the field across it.
const line_sigmas = 3.0

// A turn goes from north through east, and a stretch is below 0 if the marks are drawn together.
// Each is none unless it's both real and large enough to matter.
pub data Distortion { turn_degrees: F64?, stretch_percent: F64? }
Distortion is Json

// The step from a galaxy to its mark, as it changes across the chart. `upright` and `slanted` make
// the stretch greater one way than the other.
data Warp {
  shift: Point = Point {},
  turn: F64 = 0.0,
  stretch: F64 = 0.0,
  upright: F64 = 0.0,
  slanted: F64 = 0.0,
}

const east = Point { east: 1.0 }
const north = Point { north: 1.0 }

// How many ways each shape of warp may change in.
table Shape | way_count: Size {
  shifted   | 2
  even      | 4
  uneven    | 6
}

// The pairs are the votes that support the warp.
data Fit { shape: Shape, warp: Warp, pairs: List<Vote> }

pub fn footing(found: Distortion?, has_offset: Bool) -> Footing {
  claim (result == :firm) == (found is none and has_offset)

  match found {
    some(it) => if it.turn_degrees is none { :stretched } else { :turned }
    none => if has_offset { :firm } else { :no_offset }
  }
}

// `polled` is the poll of these sources, on this chart.
pub fn find(sources: [Source], chart: Plane, polled: Poll) -> Distortion? {
  pile = offset.supporters(polled.votes, polled.estimate?.step else Point {})
  var starts: List<List<Vote>> = [pile]

  // A strong distortion leaves few marks in the pile, or no pile to start from.
  if 2 * pile.size < voters_in(polled.votes).size {
    starts.append(best_guesses(polled).map(guess => guess.supporters(polled.votes)))
  }

  fits = starts.flat_map(start => Shape.all.filter_map(shape => grown(shape, start, polled.votes)))
  density = try fits.map(fit => lucky_density(fit, polled)).max()
  best = try fits.max_by(fit => evidence(fit, density, polled))
  rivals = fits.filter(fit => fit.shape == :shifted).map(fit => evidence(fit, density, polled))
  to_beat = max(rivals.max() else 0.0, 0.0) + least_odds.ln()
  if evidence(best, density, polled) <= to_beat { return none }
  what_matters(best, sources.filter(it => it.is_mark()), chart)
}

// The same, among the pairs that are near an entered offset, which the poll may not have reached.
pub fn find_near(entered: Point, sources: [Source], chart: Plane, polled: Poll) -> Distortion? {
  is_searched =
    entered.minus(polled.estimate?.step else Point {}).length() < polled.search_radius / 4.0
  if is_searched { return none }
  moved = sources.map(each => {
    if not each.is_mark() { return each }
    Source { ..each, position: chart.moved(each.position, entered.times(-1.0)) }
  })

  find(moved, chart, offset.poll(moved, chart))
}

// The even warp that most votes agree with, and the uneven one. The first comes from taking each of
// a few votes for a right one.
fn best_guesses(polled: Poll) -> List<Warp> {
  votes = polled.votes
  plain = Warp { shift: polled.estimate?.step else offset.commonest_step(votes) else return [] }
  others = sample(votes, 100, 2000)
  judges = sample(votes, 300, 20_000)
  evens = sample(votes, 40, 200).filter_map(anchor => guess_from(anchor, others))

  // On a regular pattern, the best even warp may lay one row on another.
  best_evens = likeliest(evens, judges, 4)
  tries = tries_for(plain, polled)
  unevens = uneven_guesses(plain, votes, tries)
    + best_evens.flat_map(even => uneven_guesses(even, votes, tries / 4))
  likeliest(best_evens, judges, 1) + likeliest(unevens, judges, 1)
}

// The more of a pile is luck, the more tries it takes to draw two right votes from it.
fn tries_for(plain: Warp, polled: Poll) -> Size {
  lucky = polled.votes.sum(vote => (3.0 * vote.sigma / vote.reach(polled.search_radius)).powi(2))
  if F64(plain.supporters(polled.votes).size) > 4.0 * lucky { 16 } else { 40 }
}

fn likeliest(guesses: [Warp], judges: [Vote], most: Size) -> List<Warp> {
  scored = guesses.map(guess => (guess, judges.count(vote => guess.squared_sigmas(vote) <= 9.0)))
  scored.sorted_by(it => -it.1)[..min(most, scored.size)].map(it => it.0)
}

// All the votes of some evenly spaced marks, within about these limits.
fn sample(votes: [Vote], most_marks: Size, most_votes: Size) -> List<Vote> {
  voters = voters_in(votes)
  count = min(most_marks, (most_votes * voters.size).ceil_div(max(votes.size, 1)))
  chosen = Set.of(statistics.spread(voters, count))
  votes.filter(vote => chosen.has(vote.mark))
}

fn voters_in(votes: [Vote]) -> List<Size> { Set.of(votes.map(vote => vote.mark)).keys() }

// Each other vote gives a turn and a stretch about the anchor. If the anchor is right, those of the
// right votes pile up, as their steps do for a plain offset.
fn guess_from(anchor: Vote, others: [Vote]) -> Warp? {
  slopes = others.filter_map(vote => slope_from(anchor, vote))
  even_through(anchor, try offset.commonest_step(slopes))
}

// A vote whose step is the turn and the stretch that would make both of these right.
fn slope_from(anchor: Vote, vote: Vote) -> Vote? {
  (arm, gap) = (vote.place.minus(anchor.place), vote.step.minus(anchor.step))
  if gap.length() >= wildest_guess * arm.length() { return none }
  slope = Point { east: gap.dot(Warp { turn: 1.0 }.at(arm)), north: gap.dot(arm) }
  Vote {
    ..vote,
    step: slope.times(1.0 / arm.dot(arm)),
    sigma: vote.sigma.hypot(anchor.sigma) / arm.length(),
  }
}

fn even_through(anchor: Vote, slope: Point) -> Warp {
  Warp { turn: slope.east, stretch: slope.north }.about(anchor.place)
    .plus(Warp { shift: anchor.step }, 1.0)
}

// In a field that's stretched along one direction, a shift or an even warp is right only along a
// strip. So its supporters are taken two at a time for right ones. On a deep catalog, the other
// votes are those that it misses by least.
fn uneven_guesses(start: Warp, votes: [Vote], tries: Size) -> List<Warp> {
  var others = sample(votes, 200, votes.size).sorted_by(vote => start.miss(vote).length())
  others.truncate(2000)
  anchors = statistics.spread(start.supporters(votes), tries + 1)
  var guesses = List<Warp>()
  for at in 1..anchors.size {
    guesses.push(guess_across(anchors[at - 1], anchors[at], others) else continue)
  }

  guesses
}

// Two right votes fix the warp along the line between them. Each other vote then says how it
// changes across that line, and the right ones pile up.
fn guess_across(anchor: Vote, second: Vote, others: [Vote]) -> Warp? {
  along = even_through(anchor, try slope_from(anchor, second)?.step)
  arm = second.place.minus(anchor.place)
  across = Warp { turn: 1.0 }.at(arm).times(1.0 / arm.length())
  slopes = others.filter_map(vote => {
    (aside, miss) = (vote.place.minus(anchor.place).dot(across), along.miss(vote))
    if miss.length() >= wildest_guess * aside.abs() { return none }
    Vote {
      ..vote,
      step: miss.times(1.0 / aside),
      sigma: vote.sigma.hypot(anchor.sigma) / aside.abs(),
    }
  })

  along.plus(Warp.one_way(across, try offset.commonest_step(slopes)).about(anchor.place), 1.0)
}

// A warp that's fitted to some pairs reaches others, and is fitted again until no more come or go.
fn grown(shape: Shape, start: [Vote], votes: [Vote]) -> Fit? {
  var fit = Fit { shape, warp: Warp {}, pairs: start }
  for _ in 0..most_rounds {
    if fit.pairs.is_empty() { break }
    before = Set.of(fit.pairs.map(pair => (pair.mark, pair.reference)))
    fit.warp = fitted(shape, fit.pairs)
    fit.pairs = fit.warp.supporters(votes)
    if fit.pairs.size == before.size and fit.pairs.all(it => before.has((it.mark, it.reference))) {
      break
    }
  }

  if fit.pairs.is_empty() { none } else { fit }
}

// This is least squares. No way overlaps another, so each can be fitted by itself.
fn fitted(shape: Shape, pairs: [Vote]) -> Warp {
  var warp = Warp {}
  for way in [Warp { shift: east }, Warp { shift: north }] + slopes_of(shape, pairs) {
    pull = pairs.sum(pair => weight(pair) * pair.step.dot(way.at(pair.place)))
    firmness = way.firmness(pairs)
    if firmness > 0.0 { warp = warp.plus(way, pull / firmness) }
  }

  warp
}

// The ways, besides a shift, in which a warp of this shape is fitted to these pairs.
fn slopes_of(shape: Shape, pairs: [Vote]) -> List<Warp> {
  pivot = middle_of(pairs)
  match shape {
    :shifted => []
    :even => [Warp { turn: 1.0 }.about(pivot), Warp { stretch: 1.0 }.about(pivot)]
    :uneven => axes_of(pairs, pivot)
      .flat_map(axis => [east, north].map(step => Warp.one_way(axis, step).about(pivot)))
      .filter(way => way.firmness(pairs) > line_sigmas.powi(2) * F64(pairs.size))
  }
}

// The directions in which the pairs are spread the most and the least.
fn axes_of(pairs: [Vote], pivot: Point) -> List<Point> {
  var upright = 0.0, slanted = 0.0
  for pair in pairs {
    arm = pair.place.minus(pivot)
    upright += weight(pair) * (arm.north.powi(2) - arm.east.powi(2))
    slanted += weight(pair) * 2.0 * arm.east * arm.north
  }

  bearing = slanted.atan2(upright) / 2.0
  [Point.toward(bearing, 1.0), Point.toward(bearing + math.pi / 2.0, 1.0)]
}

// How many wrong votes fall on a square arcsecond. A cluster makes them uneven, so that's judged
// both over the whole search and in a ring that stands clear of the fit.
fn lucky_density(fit: Fit, polled: Poll) -> F64 {
  sigma = statistics.median(fit.pairs.map(pair => pair.sigma)) else panic("a fit has pairs")
  (inner, outer) = (6.0 * sigma, 15.0 * sigma)
  in_ring = polled.votes.count(vote => inner < fit.warp.miss(vote).length() <= outer)
  overall = polled.votes.sum(vote => vote.reach(polled.search_radius).powi(-2))
  max(overall, F64(in_ring) / (outer.powi(2) - inner.powi(2))) / math.pi
}

// The logarithm of how much likelier a fit makes the votes than luck alone does. It pays for each
// way in which it could change, since with enough of those a warp would fit anything.
fn evidence(fit: Fit, density: F64, polled: Poll) -> F64 {
  odds = fit.pairs.map(pair => {
    weight(pair) * (-fit.warp.squared_sigmas(pair) / 2.0).exp() / (math.tau * density)
  })

  // Some of the pairs are luck too. This settles on how many aren't.
  var real = F64(odds.size)
  for _ in 0..most_rounds { real = odds.sum(it => real * it / (1.0 + real * it)) }

  places_tried = 1.0 + fit.pairs.sum(weight) * polled.search_radius.powi(2) / 2.0
  odds.sum(it => (real * it).log1p()) - real - F64(fit.shape.way_count) / 2.0 * places_tried.ln()
}

// The chart is centered on the marks, so it's about their middle that they're turned or stretched.
fn what_matters(fit: Fit, marks: [Source], chart: Plane) -> Distortion? {
  turn = fit.warp.turn.atan2(1.0 + fit.warp.stretch)
  even = fit.warp.turn.hypot(1.0 + fit.warp.stretch) - 1.0
  greatest = even + fit.warp.upright.hypot(fit.warp.slanted).copysign(even)

  places = marks.map(mark => chart.point(mark.position))
  harmless = harmless_sigmas * (try statistics.median(marks.map(it => sky.in_arcseconds(it.sigma))))
  is_turned = turn.abs() > named_sigmas * slope_error(fit.shape, fit.pairs)
    and Warp { turn }.moves_any(places, harmless)
  is_stretched = greatest.abs() > named_sigmas * slope_error(:even, fit.pairs)
    and Warp { ..fit.warp, shift: Point {}, turn: 0.0, stretch: even }.moves_any(places, harmless)

  if not is_turned and not is_stretched { return none }
  Distortion {
    turn_degrees: if is_turned { turn.to_degrees() } else { none },
    stretch_percent: if is_stretched { 100.0 * greatest } else { none },
  }
}

// The standard error of the turn, which for an even warp is also that of the stretch. In a long,
// thin field an uneven warp's is far larger.
fn slope_error(shape: Shape, pairs: [Vote]) -> F64 {
  slopes_of(shape, pairs).sum(way => way.turn.powi(2) / way.firmness(pairs)).sqrt()
}

fn weight(vote: Vote) -> F64 { 1.0 / (vote.sigma * vote.sigma) }

fn middle_of(pairs: [Vote]) -> Point {
  var total = Point {}
  for pair in pairs { total = total.plus(pair.place.times(weight(pair))) }
  total.times(1.0 / pairs.sum(weight))
}

// The warp that grows by `step` for each arcsecond along an axis, and doesn't change across it.
fn Warp.one_way(axis: Point, step: Point) -> Warp {
  Warp {
    turn: (step.east * axis.north - step.north * axis.east) / 2.0,
    stretch: (step.north * axis.north + step.east * axis.east) / 2.0,
    upright: (step.north * axis.north - step.east * axis.east) / 2.0,
    slanted: (step.east * axis.north + step.north * axis.east) / 2.0,
  }
}

fn Warp.at(self, place: Point) -> Point {
  Point {
    east: @shift.east + (@stretch - @upright) * place.east + (@slanted + @turn) * place.north,
    north: @shift.north + (@stretch + @upright) * place.north + (@slanted - @turn) * place.east,
  }
}

// The same warp, with a pivot in place of the chart's center.
fn Warp.about(self, pivot: Point) -> Warp { Warp { ..self, shift: @at(pivot.times(-1.0)) } }

fn Warp.plus(self, way: Warp, amount: F64) -> Warp {
  Warp {
    shift: @shift.plus(way.shift.times(amount)),
    turn: @turn + way.turn * amount,
    stretch: @stretch + way.stretch * amount,
    upright: @upright + way.upright * amount,
    slanted: @slanted + way.slanted * amount,
  }
}

// How firmly these pairs fix the amount of one way, as the inverse of its variance.
fn Warp.firmness(self, pairs: [Vote]) -> F64 {
  pairs.sum(pair => weight(pair) * @at(pair.place).dot(@at(pair.place)))
}

fn Warp.moves_any(self, places: [Point], distance: F64) -> Bool {
  places.any(place => @at(place).length() > distance)
}

fn Warp.miss(self, vote: Vote) -> Point { vote.step.minus(@at(vote.place)) }

fn Warp.squared_sigmas(self, vote: Vote) -> F64 { weight(vote) * @miss(vote).dot(@miss(vote)) }

fn Warp.supporters(self, votes: [Vote]) -> List<Vote> {
  misses = votes.map(vote => Vote { ..vote, step: @miss(vote) })
  offset.supporters(misses, Point {}).map(it => Vote { ..it, step: it.step.plus(@at(it.place)) })
}
