// Notices when the marks are turned or stretched against the catalog, which no offset can mend.
//
// The offset's votes are fitted with a plain shift, and with warps that can also turn and stretch.
// A warp is believed only if it explains them better than both the shift and luck do, after paying
// for its extra freedom. This gives that verdict. The fits are made in warp_fit.stet, from the
// offset's pile or from the guesses of warp_search.stet.
import json { Json }
import ./offset { Poll, Vote }
import ./plane { Plane, Point }
import ./sky
import ./source { Source }
import ./statistics
import ./survey { Footing }
import ./warp { Warp }
import ./warp_fit { Fit, Shape, log_odds, slope_error }
import ./warp_search

// A turn or a stretch matters if it moves a mark by more than this many of the typical sigma.
const harmless_sigmas = 2.0

// A warp has to be this many times likelier than the next best explanation.
const least_odds = 3.0

// Once it's believed, a part of it is named only if it's this many of its own standard errors.
const named_sigmas = 3.0

// An entered offset that's within this share of the search's radius from the measured one has the
// same pairs near it, and needs no search of its own.
const searched_share = 0.25

// A turn goes from north through east, and a stretch is below 0 if the marks are drawn together.
// Each is none unless it's both real and large enough to matter.
pub data Distortion { turn_degrees: F64?, stretch_percent: F64? }
Distortion is Json

pub fn footing(found: Distortion?, has_offset: Bool) -> Footing {
  claim (result == :firm) == (found is none and has_offset)

  match found {
    some(it) => if it.turn_degrees is none { :stretched } else { :turned }
    none => if has_offset { :firm } else { :no_offset }
  }
}

// `polled` is the poll of these sources, on this chart.
pub fn find(sources: [Source], chart: Plane, polled: Poll) -> Distortion? {
  pile = offset.supporters(polled.votes, polled.estimate?.step else Point {})
  var starts: List<List<Vote>> = [pile]

  // A strong distortion leaves under half of the marks in the pile, or no pile to start from.
  if 2 * pile.size < offset.voters_in(polled.votes).size {
    starts.append(warp_search.best_guesses(polled).map(guess => guess.supporters(polled.votes)))
  }

  fits = starts.flat_map(
    start => Shape.all.filter_map(shape => warp_fit.grown(shape, start, polled.votes))
  )
  density = try fits.map(fit => warp_fit.lucky_density(fit, polled)).max()
  best = try fits.max_by(fit => log_odds(fit, density, polled))
  rivals = fits.filter(fit => fit.shape == :shifted).map(fit => log_odds(fit, density, polled))
  to_beat = max(rivals.max() else 0.0, 0.0) + least_odds.ln()
  if log_odds(best, density, polled) <= to_beat { return none }
  what_matters(best, sources.filter(it => it.is_mark()), chart)
}

// The same, among the pairs that are near an entered offset, which the poll may not have reached.
pub fn find_near(entered: Point, sources: [Source], chart: Plane, polled: Poll) -> Distortion? {
  is_searched = entered.minus(polled.estimate?.step else Point {}).length()
    < searched_share * polled.search_radius
  if is_searched { return none }
  moved = sources.map(each => {
    if not each.is_mark() { return each }
    Source { ..each, position: chart.moved(each.position, entered.times(-1.0)) }
  })

  find(moved, chart, offset.poll(moved, chart))
}

// The chart is centered on the marks, so it's about their middle that they're turned or stretched.
fn what_matters(fit: Fit, marks: [Source], chart: Plane) -> Distortion? {
  turn = fit.warp.turn.atan2(1.0 + fit.warp.stretch)
  even = fit.warp.turn.hypot(1.0 + fit.warp.stretch) - 1.0
  greatest = even + fit.warp.upright.hypot(fit.warp.slanted).copysign(even)

  places = marks.map(mark => chart.point(mark.position))
  harmless = harmless_sigmas * (try statistics.median(marks.map(it => sky.in_arcseconds(it.sigma))))
  is_turned = turn.abs() > named_sigmas * slope_error(fit.shape, fit.pairs)
    and Warp { turn }.moves_any(places, harmless)
  is_stretched = greatest.abs() > named_sigmas * slope_error(:even, fit.pairs)
    and Warp { ..fit.warp, shift: Point {}, turn: 0.0, stretch: even }.moves_any(places, harmless)

  if not is_turned and not is_stretched { return none }
  Distortion {
    turn_degrees: if is_turned { turn.to_degrees() } else { none },
    stretch_percent: if is_stretched { 100.0 * greatest } else { none },
  }
}
