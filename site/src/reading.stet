// The ways in which a group could be divided into galaxies.
import ./bundles { Bundle }
import ./consensus { Needed }
import ./counting
import ./doubt { Doubt }
import ./survey { Survey }
import ./thresholds { Thresholds }

// A number for each member of a group. Members that have the same number are one galaxy.
pub type Reading = List<Size>

// Trying every pair first is only worth its time in a small group.
const most_pairs_tried = 12
const most_pairings_offered = 3

// One vague repeat can join any number of groups.
const most_readings_by_piece = 12

// A source that's left over costs half as much as a pair at the edge of what's plausible.
const edge_cost = 25.0

// `marks` is a consensus or a single mark. It fits if it could be the reference once it's aligned.
data Pair { marks: Bundle, reference: Size, sigmas: F64, fits: Bool }

// The readings that are worth offering, with the likeliest first.
pub fn offered(survey: Survey, group: [Size], thresholds: Thresholds) -> List<Reading> {
  claim not result.is_empty()
  claim every reading in result { reading.size == group.size }
  claim every reading in result { parts_no_repeat(survey, group, reading) }

  // A repeat has no say, and goes where its earlier mark does.
  counted = counting.members(survey, group)
  places = Map.of(List.filled_by(counted.size, place => place), place => (counted[place], place))
  offered_by_piece(survey, group, thresholds)
    .map(reading => group.map(id => reading[places[counting.stand_in(survey, id)]]))
}

pub spec fn parts_no_repeat(survey: Survey, group: [Size], reading: [Size]) -> Bool {
  every a, id in group {
    every b, other in group {
      if survey.repeats.get(id) == other { reading.get(a) == reading.get(b) }
    }
  }
}

// The readings of a group's counted members. Each piece is read as the group that it would be
// without the repeats, and after the likeliest reading of all they're varied one at a time.
fn offered_by_piece(survey: Survey, group: [Size], thresholds: Thresholds) -> List<Reading> {
  claim not result.is_empty()

  pieces = counting.pieces(survey, group)
  offers =
    pieces.map(piece => offered_for_piece(survey, piece, doubt.of(survey, piece, thresholds)))
  if offers is [only] { return only }
  var likeliest = Map<Size, Size>()
  for at, piece in pieces { sort_into(edit likeliest, piece, offers[at][0]) }

  counted = counting.members(survey, group)
  var readings: List<Reading> = [renumbered(counted.map(id => likeliest[id]))]
  for at, piece in pieces {
    for other in offers[at][1..] {
      if readings.size >= most_readings_by_piece { break }
      var varied = copy likeliest
      sort_into(edit varied, piece, other)
      readings.push(renumbered(counted.map(id => varied[id])))
    }
  }

  readings + [List.filled(counted.size, 0)]
}

// A galaxy's label is the id of a member of its piece, so no two pieces share one.
fn sort_into(edit galaxy_of: Map<Size, Size>, piece: [Size], reading: Reading) {
  for at, id in piece { galaxy_of[id] = piece[reading[at]] }
}

// The readings of a group that has no repeats.
fn offered_for_piece(survey: Survey, group: [Size], doubt: Doubt?) -> List<Reading> {
  claim not result.is_empty()

  together: Reading = List.filled(group.size, 0)
  apart: Reading = List.filled_by(group.size, place => place)
  var readings = List<Reading>()
  if doubt is none | some(:marked_twice | :listed_twice) { readings.push(together) }

  bundled = bundles.by_consensus(survey.sources, survey.chains, survey.marks_in(group))
  for pairs in likeliest_pairings(survey, bundled) {
    add_new(edit readings, from_pairs(survey, group, bundled, pairs))
  }

  add_new(edit readings, together)
  add_new(edit readings, from_pairs(survey, group, bundled, []))
  add_new(edit readings, apart)
  readings
}

fn add_new(edit readings: List<Reading>, reading: Reading) {
  if not readings.has(reading) { readings.push(reading) }
}

// Numbers the galaxies from 0 in the order that they come, so that readings can be compared.
pub fn renumbered(labels: [Size]) -> Reading {
  claim result.size == labels.size

  var numbers = Map<Size, Size>(), reading = List<Size>()
  for label in labels {
    next = numbers.size
    reading.push(numbers.get_or_insert(label, next))
  }

  reading
}

// The marks that aren't in these pairs are of new galaxies.
fn from_pairs(survey: Survey, group: [Size], bundled: [Bundle], pairs: [Pair]) -> Reading {
  claim result.size == group.size

  var galaxy_of = Map<Size, Size>()
  for pair in pairs {
    for id in pair.marks { galaxy_of[id] = pair.reference }
  }

  left = bundled.filter(marks => not galaxy_of.has(marks[0]))
  loose =
    left.filter(it => it is [id] and survey.sources[id].volunteer is not none).map(it => it[0])
  for marks in left.filter(it => it.size > 1) + bundles.by_nearness(survey.sources, loose) {
    for id in marks { galaxy_of[id] = marks[0] }
  }

  renumbered(group.map(id => galaxy_of.get(id) else id))
}

// Taking the closest pair first can strand its neighbors, so each pair gets a turn at going first.
fn likeliest_pairings(survey: Survey, bundled: [Bundle]) -> List<List<Pair>> {
  all_pairs = bundled.flat_map(marks => pairs_of(survey, marks)).sorted_by(pair => pair.sigmas)
  fitting = all_pairs.filter(pair => pair.fits)
  closest_first = pair_off(survey, fitting)

  // Where a galaxy has gathered several, that would only move one mark among many.
  if Set.of(closest_first.map(it => it.reference)).size < closest_first.size {
    return [closest_first]
  }

  var pairings: List<List<Pair>> = [closest_first]
  for first in all_pairs[..min(all_pairs.size, most_pairs_tried)] {
    pairs = pair_off(survey, [first] + copy fitting)
    if not pairings.has(pairs) { pairings.push(pairs) }
  }

  pairings.sort_by(pairs => pairs.sum(pair => cost(pair) - edge_cost))
  pairings.truncate(most_pairings_offered)
  pairings
}

fn pairs_of(survey: Survey, marks: Bundle) -> List<Pair> {
  survey.partners_of_any(marks).map(reference => {
    fits = marks.any(mark => doubt.fits(survey, mark, reference))
    Pair { marks, reference, sigmas: survey.mean_sigmas(marks, reference), fits }
  })
}

// Takes each pair in turn, unless its marks have been taken, or its reference already has a mark by
// one of their volunteers. Marks that name no volunteer count as one person's.
fn pair_off(survey: Survey, candidates: [Pair]) -> List<Pair> {
  var taken = Set<Size>(), marked_by = Set<(Size, Text?)>(), pairs = List<Pair>()
  for pair in candidates {
    if taken.has(pair.marks[0]) { continue }
    if pair.marks.any(id => marked_by.has((pair.reference, survey.sources[id].volunteer))) {
      continue
    }

    taken.add(pair.marks[0])
    for id in pair.marks {
      marked_by.add((pair.reference, survey.sources[id].volunteer))
    }

    pairs.push(pair)
  }

  pairs.sorted_by(pair => pair.marks[0])
}

// This is the pair's chi-square, but a mark inside a large galaxy is never worse than the edge.
fn cost(pair: Pair) -> F64 {
  chi_square = pair.sigmas.powi(2)
  if pair.fits { min(chi_square, edge_cost) } else { chi_square }
}
