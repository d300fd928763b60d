// Estimates the offset that all the marks share.
//
// Each mark is paired with every reference near it. The steps of the wrong pairs are scattered,
// while those of the right ones pile up at the offset. Each galaxy has one say, however often it
// was marked, since many marks of it would make even a wrong pair pile up. Votes are cast a few
// sigmas beyond the search, since the mean of a pile that's cut off would be too near.
import ./bundles
import ./consensus
import ./finder { Finder, could_be_one }
import ./piles { Ring, supporting_sigmas }
import ./plane { Plane, Point }
import ./sky
import ./source { Source }
import ./statistics
import ./survey { OffsetError }

const least_search_radius = 60 * sky.arcsecond
const most_voters = 1500
const most_votes = 100_000
const patches_across = 4
const fewest_supporters = 3
const refinements = 8

// The fractions of its multiples are spread evenly, and in no order.
const golden_ratio = 1.618033988749895

// A pile is believed only if luck would raise one as high less often than this.
const false_alarm_rate = 0.01

// The step from a reference's place to a mark, and its standard error in arcseconds.
pub data Vote { mark: Size, reference: Size, place: Point, step: Point, sigma: F64 }

// How long a step with this vote's error may be, and still be cast.
pub fn Vote.reach(self, search_radius: F64) -> F64 {
  search_radius + F64(source.plausible_sigmas) * @sigma
}

pub fn Vote.weight(self) -> F64 { 1.0 / (@sigma * @sigma) }

fn Vote.is_within(self, search_radius: F64) -> Bool { @step.length() <= search_radius }

pub fn voters_in(votes: [Vote]) -> List<Size> { Set.of(votes.map(vote => vote.mark)).keys() }

pub data Estimate { step: Point, error: F64, supporters: List<Vote> }

// There's no estimate if no pile stands out.
pub data Poll { search_radius: F64, votes: List<Vote>, estimate: Estimate? }

// Three pairs of the largest sigmas give an error of under a degree.
pub fn Poll.error(self) -> OffsetError { sky.from_degrees((@estimate?.error else 0.0) / 3600.0) }

// The votes inside the search, and the part of the pile that's beyond it.
pub fn Poll.shown(self) -> List<Vote> {
  pile = @estimate?.supporters else []
  @votes.filter(it => it.is_within(@search_radius))
    + pile.filter(it => not it.is_within(@search_radius))
}

pub fn poll(sources: [Source], chart: Plane) -> Poll {
  // No offset is measured on the word of one galaxy, or of two.
  claim if result.estimate is some(found) {
    found.supporters.size >= 3
      and share_no_source(found.supporters)
      and come_from_different_galaxies(sources, found.supporters)
  }

  typical_error = statistics.median(sources.filter(it => it.is_mark()).map(it => F64(it.sigma)))
  reach = max(least_search_radius, (20.0 * (typical_error else 0.0)).to_int_clamped())
  votes = cast_votes(sources, chart, reach)
  search_radius = sky.in_arcseconds(reach)
  Poll { search_radius, votes, estimate: estimate(votes, search_radius) }
}

spec fn share_no_source(votes: [Vote]) -> Bool {
  every later in 0..votes.size {
    every earlier in 0..later {
      votes[earlier].mark != votes[later].mark
        and votes[earlier].reference != votes[later].reference
    }
  }
}

spec fn come_from_different_galaxies(sources: [Source], votes: [Vote]) -> Bool {
  every a in votes {
    every b in votes { a.mark == b.mark or are_apart(sources, a.mark, b.mark) }
  }
}

spec fn are_apart(sources: [Source], a: Size, b: Size) -> Bool {
  if a >= sources.size or b >= sources.size { return false }
  (one, other) = (sources[a], sources[b])
  not (could_be_one(one, one.position, other) and could_be_one(other, other.position, one))
}

fn cast_votes(sources: [Source], chart: Plane, reach: Int) -> List<Vote> {
  claim come_from_different_galaxies(sources, result)

  references = Finder(sources, :reference)
  points = sources.map(each => chart.point(each.position))
  (electorate, means) = electorate_of(sources)
  voters = one_per_galaxy(sources, electorate)
  var ballots = Map<Size, List<Vote>>(), count = 0
  for mark in in_turn(sources, points, voters) {
    invariant every id, ballot in ballots {
      every vote in ballot { vote.mark == id }
    }

    if count >= most_votes { break }
    voter = means.get(mark) else sources[mark]
    point = chart.point(voter.position)
    ballots[mark] = references.within(voter, reach).map(other => {
      sigma = source.combined_sigma(voter, sources[other]) / F64(sky.arcsecond)
      place = points[other]
      Vote { mark, reference: other, place, step: point.minus(place), sigma }
    })

    count += ballots[mark].count(vote => vote.is_within(sky.in_arcseconds(reach)))
  }

  voters.flat_map(mark => ballots.get(mark) else [])
}

// On a deep catalog only the first voters are heard, and they have to speak for the whole field. So
// it's cut into patches, which take turns to send their most precise voter. Equal ones are drawn
// from all through the file, which may be sorted.
fn in_turn(sources: [Source], points: [Point], voters: [Size]) -> List<Size> {
  easts = voters.map(id => points[id].east).sorted()
  norths = voters.map(id => points[id].north).sorted()
  var sent = Map<(Int, Int), Int>(), turns = Map<Size, Int>()
  for id in voters.sorted_by(it => (sources[it].reach(), (F64(it) * golden_ratio).floor_mod(1.0))) {
    patch = (band_of(points[id].east, easts), band_of(points[id].north, norths))
    sent.get_or_insert(patch, 0) += 1
    turns[id] = sent[patch]
  }

  voters.sorted_by(id => turns[id])
}

// Each band has as many of the sorted values as another.
fn band_of(value: F64, sorted: [F64]) -> Int {
  patches_across * sorted.partition_point(it => it < value) / sorted.size
}

// The marks that may vote, and the means that some of them vote at. A consensus goes by its first
// mark, and has its place before any single mark, since it's the better measured.
fn electorate_of(sources: [Source]) -> (List<Size>, Map<Size, Source>) {
  marks = source.mark_ids(sources)
  if not source.names_volunteers(sources) { return (statistics.spread(marks, most_voters), Map()) }

  all = bundles.by_consensus(sources, consensus.chains(sources), marks)
  agreed = statistics.spread(all.filter(it => it.size > 1), most_voters)
  single = statistics.spread(all.filter(it => it.size == 1), most_voters - agreed.size)
  means = Map.of(agreed, it => (it[0], consensus.mean_of(sources, it)))
  ((agreed + single).map(it => it[0]), means)
}

// Leaves out each mark that could be one that's already kept. The most precise go first, so a large
// galaxy can't silence all the small ones that lie over it.
fn one_per_galaxy(sources: [Source], marks: [Size]) -> List<Size> {
  claim every a in result {
    every b in result { a == b or are_apart(sources, a, b) }
  }

  var kept = List<Size>()
  for mark in marks.sorted_by(id => sources[id].reach()) {
    seeker = sources[mark]
    if not kept.any(other => could_be_one(seeker, seeker.position, sources[other])) {
      kept.push(mark)
    }
  }

  kept
}

spec fn is_supported(found: Estimate, votes: [Vote]) -> Bool {
  found.supporters.size >= 3
    and share_no_source(found.supporters)
    and every vote in found.supporters {
      any cast in votes { cast.mark == vote.mark }
    }
}

// Rough votes fit almost any step, and can bury a pile of precise ones. So while none stands out,
// the roughest are left out and the rest are counted again.
fn estimate(votes: [Vote], search_radius: F64) -> Estimate? {
  claim if result is some(found) { is_supported(found, votes) }

  var counted: List<Vote> = copy votes
  loop {
    if outstanding_pile(counted, search_radius) is some(found) { return found }
    roughest = try counted.map(vote => vote.sigma).max()
    counted = counted.filter(vote => vote.sigma < roughest / 2.0)
  }
}

fn outstanding_pile(votes: [Vote], search_radius: F64) -> Estimate? {
  claim if result is some(found) { is_supported(found, votes) }

  inside = votes.filter(vote => vote.is_within(search_radius))
  sigma = try (typical_sigma(inside) else typical_sigma(votes))
  var found = try mean_of(supporters(votes, try highest_pile(votes, sigma)))
  for _ in 0..refinements { found = try mean_of(supporters(votes, found.step)) }

  // A pile that crosses the edge of the search is judged with the votes beyond it.
  expected = if found.fits_in(_ => search_radius) {
    background(inside, found.step, _ => search_radius)
  } else if found.fits_in(vote => vote.reach(search_radius)) {
    background(votes, found.step, vote => vote.reach(search_radius))
  } else {
    return none
  }

  places_tried = (search_radius / sigma).powi(2)
  count = found.supporters.size
  luck = statistics.poisson_tail_bound(count, expected)
  is_believed = count >= fewest_supporters and luck * places_tried < false_alarm_rate
  if is_believed { found } else { none }
}

// Whether every step that could support this one is within the radius for votes like it.
fn Estimate.fits_in(self, radius_for: fn(Vote) -> F64) -> Bool {
  @supporters.all(vote => @step.length() + supporting_sigmas * vote.sigma <= radius_for(vote))
}

fn typical_sigma(votes: [Vote]) -> F64? { statistics.median(votes.map(vote => vote.sigma)) }

pub fn commonest_step(votes: [Vote]) -> Point? { highest_pile(votes, try typical_sigma(votes)) }

fn highest_pile(votes: [Vote], sigma: F64) -> Point? { piles.highest(votes, sigma, it => it.step) }

fn Vote.sigmas_from(self, step: Point) -> F64 { @step.minus(step).length() / @sigma }

// Each mark and each reference supports a step only once, with the closest vote that's left to it,
// so a crowd doesn't count for more.
pub fn supporters(votes: [Vote], step: Point) -> List<Vote> {
  claim share_no_source(result)
  claim every vote in result {
    any cast in votes { cast.mark == vote.mark }
  }

  near = votes.filter(vote => vote.sigmas_from(step) <= supporting_sigmas)
  var taken = Set<Size>(), chosen = List<Vote>()
  for vote in near.sorted_by(it => it.sigmas_from(step)) {
    invariant every each in chosen { taken.has(each.mark) and taken.has(each.reference) }

    if taken.has(vote.mark) or taken.has(vote.reference) { continue }
    taken.add(vote.mark)
    taken.add(vote.reference)
    chosen.push(vote)
  }

  chosen
}

fn mean_of(votes: [Vote]) -> Estimate? {
  if votes.is_empty() { return none }
  var total = Point {}, weight = 0.0
  for vote in votes {
    total = total.plus(vote.step.times(1.0 / vote.sigma.powi(2)))
    weight += 1.0 / vote.sigma.powi(2)
  }

  Estimate { step: total.times(1.0 / weight), error: 1.0 / weight.sqrt(), supporters: votes }
}

// How many supporters luck would give a step. That's judged both over the whole search and in the
// ring round the pile, in which each vote is measured in its own sigmas.
fn background(votes: [Vote], step: Point, radius_for: fn(Vote) -> F64) -> F64 {
  overall = votes.sum(vote => (supporting_sigmas * vote.sigma / radius_for(vote)).powi(2))
  ring = Ring.around_pile(1.0)
  in_ring = votes.count(vote => ring.has(vote.sigmas_from(step)))
  piles_in_ring = ring.area_over_pi() / supporting_sigmas.powi(2)
  lucky_votes = max(overall, F64(in_ring) / piles_in_ring)

  // In a crowd, some of those votes would fall on the same reference.
  references = F64(Set.of(votes.map(vote => vote.reference)).size)
  references * (1.0 - (-lucky_votes / references).exp())
}
