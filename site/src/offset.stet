// Estimates the offset that all the marks share.
//
// Each mark is paired with every reference near it. The steps of the wrong pairs are scattered,
// while those of the right ones pile up at the offset.
import ./finder { Finder }
import ./plane { Plane, Point }
import ./sky
import ./source { Source }
import ./statistics

const least_search_radius = 60 * sky.arcsecond
const most_voters = 1500
const most_votes = 100_000
const fewest_supporters = 3
const supporting_sigmas = 3.0
const refinements = 8

// A pile is believed only if luck would raise one as high less often than this.
const false_alarm_rate = 0.01

// The step from a reference to a mark, and its standard error in arcseconds.
pub data Vote { mark: Size, step: Point, sigma: F64 }

pub data Estimate { step: Point, error: F64, supporters: Size }

// There's no estimate if no pile stands out.
pub data Poll { search_radius: F64, votes: List<Vote>, estimate: Estimate? }

pub fn poll(sources: [Source], chart: Plane) -> Poll {
  typical_error = statistics.median(sources.filter(it => it.is_mark()).map(it => F64(it.sigma)))
  reach = max(least_search_radius, (20.0 * (typical_error else 0.0)).to_int_clamped())
  votes = cast_votes(sources, chart, reach)
  search_radius = sky.in_arcseconds(reach)
  Poll { search_radius, votes, estimate: estimate(votes, search_radius) }
}

fn cast_votes(sources: [Source], chart: Plane, reach: Int) -> List<Vote> {
  references = Finder(sources, :reference)
  points = sources.map(each => chart.point(each.position))
  var votes = List<Vote>()
  for mark in statistics.spread(source.mark_ids(sources), most_voters) {
    if votes.size >= most_votes { break }
    for other in references.within(sources[mark].position, reach) {
      sigma = source.combined_sigma(sources[mark], sources[other]) / F64(sky.arcsecond)
      votes.push(Vote { mark, step: points[mark].minus(points[other]), sigma })
    }
  }

  votes
}

fn estimate(votes: [Vote], search_radius: F64) -> Estimate? {
  typical_sigma = try statistics.median(votes.map(vote => vote.sigma))
  var found = try mean_of(supporters(votes, try highest_pile(votes, 1.5 * typical_sigma)))
  for _ in 0..refinements { found = try mean_of(supporters(votes, found.step)) }

  places_tried = (search_radius / typical_sigma).powi(2)
  luck =
    statistics.poisson_tail_bound(found.supporters, background(votes, found.step, search_radius))
  is_believed = found.supporters >= fewest_supporters and luck * places_tried < false_alarm_rate
  if is_believed { found } else { none }
}

// Finds the block of three cells by three that has the most votes, and returns their middle.
fn highest_pile(votes: [Vote], cell_size: F64) -> Point? {
  var blocks = Map<(Int, Int), (Int, Point)>()
  for vote in votes {
    column = (vote.step.east / cell_size).floor().to_int_clamped()
    row = (vote.step.north / cell_size).floor().to_int_clamped()
    for place in 0..9 {
      edit block = blocks.get_or_insert((column + place % 3, row + place / 3), (0, Point {}))
      block = (block.0 + 1, block.1.plus(vote.step))
    }
  }

  (count, total) = try blocks.values().max_by(block => block.0)
  total.times(1.0 / F64(count))
}

fn Vote.sigmas_from(self, step: Point) -> F64 { @step.minus(step).length() / @sigma }

// Each mark supports a step with its closest vote alone, so a crowd doesn't count for more.
fn supporters(votes: [Vote], step: Point) -> List<Vote> {
  var closest = Map<Size, Vote>()
  for vote in votes {
    to_beat = closest.get(vote.mark).map(best => best.sigmas_from(step)) else supporting_sigmas
    if vote.sigmas_from(step) <= to_beat { closest[vote.mark] = vote }
  }

  closest.values()
}

fn mean_of(votes: [Vote]) -> Estimate? {
  if votes.is_empty() { return none }
  var total = Point {}, weight = 0.0
  for vote in votes {
    total = total.plus(vote.step.times(1.0 / vote.sigma.powi(2)))
    weight += 1.0 / vote.sigma.powi(2)
  }

  Estimate { step: total.times(1.0 / weight), error: 1.0 / weight.sqrt(), supporters: votes.size }
}

// How many votes luck would put at a step. A cluster makes the scatter uneven, so it's judged both
// over the whole search and in a ring of 21 times the pile's area. The ring stands well clear of
// the pile, whose own blends and loose fits would otherwise count against it.
fn background(votes: [Vote], step: Point, search_radius: F64) -> F64 {
  overall = votes.sum(vote => (supporting_sigmas * vote.sigma / search_radius).powi(2))
  in_ring = votes.count(vote => 2.0 < vote.sigmas_from(step) / supporting_sigmas <= 5.0)
  max(overall, F64(in_ring) / 21.0)
}
