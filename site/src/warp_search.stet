// Guesses at the warp of a field that's so distorted that its votes make no pile to start a fit from.
import ./offset { Poll, Vote }
import ./piles { supporting_sigmas }
import ./plane { Point }
import ./statistics
import ./warp { Warp }

// A guess may turn the field by about 14°, or stretch it by a quarter. With much more, any regular
// pattern could be laid on any other.
const wildest_guess = 0.25

// How much a warp's step grows for each arcsecond in some direction, and the standard error of that.
data Slope { growth: Point, error: F64 }

// The even warp that most votes agree with, and the uneven one. The first comes from taking each of
// a few votes for a right one.
pub fn best_guesses(polled: Poll) -> List<Warp> {
  votes = polled.votes
  plain = Warp { shift: polled.estimate?.step else offset.commonest_step(votes) else return [] }
  others = sample(votes, 100, 2000)
  judges = sample(votes, 300, 20_000)
  evens = sample(votes, 40, 200).filter_map(anchor => guess_from(anchor, others))

  // On a regular pattern, the best even warp may lay one row on another.
  best_evens = likeliest(evens, judges, 4)
  tries = tries_for(plain, polled)
  unevens = uneven_guesses(plain, votes, tries)
    + best_evens.flat_map(even => uneven_guesses(even, votes, tries / 4))
  likeliest(best_evens, judges, 1) + likeliest(unevens, judges, 1)
}

// The more of a pile is luck, the more tries it takes to draw two right votes from it.
fn tries_for(plain: Warp, polled: Poll) -> Size {
  lucky = polled.votes.sum(vote => (supporting_sigmas * vote.sigma / vote.reach(polled.search_radius)).powi(2))
  if F64(plain.supporters(polled.votes).size) > 4.0 * lucky { 16 } else { 40 }
}

fn likeliest(guesses: [Warp], judges: [Vote], most: Size) -> List<Warp> {
  limit = supporting_sigmas.powi(2)
  scored = guesses.map(guess => (guess, judges.count(vote => guess.squared_sigmas(vote) <= limit)))
  scored.sorted_by(it => -it.1)[..min(most, scored.size)].map(it => it.0)
}

// All the votes of some evenly spaced marks, within about these limits.
fn sample(votes: [Vote], most_marks: Size, most_votes: Size) -> List<Vote> {
  voters = offset.voters_in(votes)
  count = min(most_marks, (most_votes * voters.size).ceil_div(max(votes.size, 1)))
  chosen = Set.of(statistics.spread(voters, count))
  votes.filter(vote => chosen.has(vote.mark))
}

// Each other vote gives a turn and a stretch about the anchor. If the anchor is right, those of the
// right votes pile up, as their steps do for a plain offset.
fn guess_from(anchor: Vote, others: [Vote]) -> Warp? {
  slopes = others.filter_map(vote => slope_from(anchor, vote))
  even_through(anchor, try commonest_growth(slopes))
}

// The northward slope of the even warp that would make both of these right.
fn slope_from(anchor: Vote, vote: Vote) -> Slope? {
  (arm, gap) = (vote.place.minus(anchor.place), vote.step.minus(anchor.step))
  if gap.length() >= wildest_guess * arm.length() { return none }
  growth = Point { east: gap.dot(Warp { turn: 1.0 }.at(arm)), north: gap.dot(arm) }
  Slope {
    growth: growth.times(1.0 / arm.dot(arm)),
    error: vote.sigma.hypot(anchor.sigma) / arm.length(),
  }
}

// Going north, an even warp's step grows eastward by its turn, and northward by its stretch.
fn even_through(anchor: Vote, northward: Point) -> Warp {
  Warp { turn: northward.east, stretch: northward.north }.about(anchor.place)
    .plus(Warp { shift: anchor.step }, 1.0)
}

fn commonest_growth(slopes: [Slope]) -> Point? {
  piles.highest(slopes, try statistics.median(slopes.map(it => it.error)), it => it.growth)
}

// In a field that's stretched along one direction, a shift or an even warp is right only along a
// strip. So its supporters are taken two at a time for right ones. On a deep catalog, the other
// votes are those that it misses by least.
fn uneven_guesses(start: Warp, votes: [Vote], tries: Size) -> List<Warp> {
  var others = sample(votes, 200, votes.size).sorted_by(vote => start.miss(vote).length())
  others.truncate(2000)
  anchors = statistics.spread(start.supporters(votes), tries + 1)
  var guesses = List<Warp>()
  for at in 1..anchors.size {
    guesses.push(guess_across(anchors[at - 1], anchors[at], others) else continue)
  }

  guesses
}

// Two right votes fix the warp along the line between them. Each other vote then says how it
// changes across that line, and the right ones pile up.
fn guess_across(anchor: Vote, second: Vote, others: [Vote]) -> Warp? {
  along = even_through(anchor, try slope_from(anchor, second)?.growth)
  arm = second.place.minus(anchor.place)
  across = Warp { turn: 1.0 }.at(arm).times(1.0 / arm.length())
  slopes = others.filter_map(vote => {
    (aside, miss) = (vote.place.minus(anchor.place).dot(across), along.miss(vote))
    if miss.length() >= wildest_guess * aside.abs() { return none }
    Slope { growth: miss.times(1.0 / aside), error: vote.sigma.hypot(anchor.sigma) / aside.abs() }
  })

  along.plus(Warp.one_way(across, try commonest_growth(slopes)).about(anchor.place), 1.0)
}
