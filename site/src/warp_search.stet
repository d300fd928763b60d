// Guesses at the warp of a field that's too distorted for a fit to start from the offset's pile.
import ./offset { Poll, Vote }
import ./piles { supporting_sigmas }
import ./plane { Point }
import ./statistics
import ./warp { Warp }

// A guess may turn the field by about 14°, or stretch it by a quarter. With much more, any regular
// pattern could be laid on any other.
const wildest_guess = 0.25

// A sample has all the votes of some evenly spaced marks, within about these limits. They bound the
// time that the search takes, however deep the catalog is.
data Quota { marks: Size, votes: Size }

// Each of these votes is taken in turn for a right one, so each costs a whole guess.
const anchor_quota = Quota { marks: 40, votes: 200 }

// These give their slopes from each anchor, for an even warp.
const even_quota = Quota { marks: 100, votes: 2000 }

// These give theirs for an uneven warp. The marks are taken first, and then the best of their
// votes.
const uneven_quota = Quota { marks: 200, votes: 2000 }

// The guesses are ranked by how many of these support them.
const judge_quota = Quota { marks: 300, votes: 20_000 }

// On a regular pattern the best even warp may lay one row on another, so this many are followed up.
const evens_followed = 4

// The more of a pile is luck, the more tries it takes to draw two right votes from it. It's mostly
// real if it has over this many times the votes that luck would put there.
const mostly_real_ratio = 4.0
const tries_if_mostly_real = 16
const tries_otherwise = 40

// How much a warp's step grows for each arcsecond in some direction, and the standard error of
// that.
data Slope { growth: Point, error: F64 }

// The even warp that most votes agree with, and the uneven one. The first comes from taking each of
// a few votes for a right one.
pub fn best_guesses(polled: Poll) -> List<Warp> {
  votes = polled.votes
  plain = Warp { shift: polled.estimate?.step else offset.commonest_step(votes) else return [] }
  others = sample(votes, even_quota)
  judges = sample(votes, judge_quota)
  evens = sample(votes, anchor_quota).filter_map(anchor => guess_from(anchor, others))
  best_evens = likeliest(evens, judges, most: evens_followed)

  // The plain shift gets all of these tries, and the even warps share as many again.
  tries = tries_for(plain, polled)
  unevens = uneven_guesses(plain, votes, tries)
    + best_evens.flat_map(even => uneven_guesses(even, votes, tries / evens_followed))
  likeliest(best_evens, judges, most: 1) + likeliest(unevens, judges, most: 1)
}

fn tries_for(plain: Warp, polled: Poll) -> Size {
  radius = polled.search_radius
  lucky = polled.votes.sum(vote => (supporting_sigmas * vote.sigma / vote.reach(radius)).powi(2))
  is_mostly_real = F64(plain.supporters(polled.votes).size) > mostly_real_ratio * lucky
  if is_mostly_real { tries_if_mostly_real } else { tries_otherwise }
}

fn likeliest(guesses: [Warp], judges: [Vote], most: Size) -> List<Warp> {
  limit = supporting_sigmas.powi(2)
  scored = guesses.map(guess => (guess, judges.count(vote => guess.squared_sigmas(vote) <= limit)))
  scored.sorted_by(it => -it.1)[..min(most, scored.size)].map(it => it.0)
}

fn sample(votes: [Vote], quota: Quota) -> List<Vote> {
  voters = offset.voters_in(votes)
  count = min(quota.marks, (quota.votes * voters.size).ceil_div(max(votes.size, 1)))
  chosen = Set.of(statistics.spread(voters, count))
  votes.filter(vote => chosen.has(vote.mark))
}

// Each other vote gives a turn and a stretch about the anchor. If the anchor is right, those of the
// right votes pile up, as their steps do for a plain offset.
fn guess_from(anchor: Vote, others: [Vote]) -> Warp? {
  slopes = others.filter_map(vote => slope_from(anchor, vote))
  even_through(anchor, try commonest_growth(slopes))
}

// The northward slope of the even warp that would make both of these right.
fn slope_from(anchor: Vote, vote: Vote) -> Slope? {
  (arm, gap) = (vote.place.minus(anchor.place), vote.step.minus(anchor.step))
  if gap.length() >= wildest_guess * arm.length() { return none }
  growth = Point { east: gap.dot(Warp { turn: 1.0 }.at(arm)), north: gap.dot(arm) }
  Slope {
    growth: growth.times(1.0 / arm.dot(arm)),
    error: vote.sigma.hypot(anchor.sigma) / arm.length(),
  }
}

// Going north, an even warp's step grows eastward by its turn, and northward by its stretch.
fn even_through(anchor: Vote, northward: Point) -> Warp {
  Warp { turn: northward.east, stretch: northward.north }.about(anchor.place)
    .plus(Warp { shift: anchor.step }, 1.0)
}

fn commonest_growth(slopes: [Slope]) -> Point? {
  piles.highest(slopes, try statistics.median(slopes.map(it => it.error)), it => it.growth)
}

// In a field that's stretched along one direction, a shift or an even warp is right only along a
// strip. So its supporters are taken two at a time for right ones. On a deep catalog, the other
// votes are those that it misses by least.
fn uneven_guesses(start: Warp, votes: [Vote], tries: Size) -> List<Warp> {
  sampled = sample(votes, Quota { ..uneven_quota, votes: votes.size })
  var others = sampled.sorted_by(vote => start.miss(vote).length())
  others.truncate(uneven_quota.votes)
  anchors = statistics.spread(start.supporters(votes), tries + 1)
  var guesses = List<Warp>()
  for at in 1..anchors.size {
    guesses.push(guess_across(anchors[at - 1], anchors[at], others) else continue)
  }

  guesses
}

// Two right votes fix the warp along the line between them. Each other vote then says how it
// changes across that line, and the right ones pile up.
fn guess_across(anchor: Vote, second: Vote, others: [Vote]) -> Warp? {
  along = even_through(anchor, try slope_from(anchor, second)?.growth)
  arm = second.place.minus(anchor.place)
  across = Warp { turn: 1.0 }.at(arm).times(1.0 / arm.length())
  slopes = others.filter_map(vote => {
    (aside, miss) = (vote.place.minus(anchor.place).dot(across), along.miss(vote))
    if miss.length() >= wildest_guess * aside.abs() { return none }
    Slope { growth: miss.times(1.0 / aside), error: vote.sigma.hypot(anchor.sigma) / aside.abs() }
  })

  along.plus(Warp.one_way(across, try commonest_growth(slopes)).about(anchor.place), 1.0)
}
