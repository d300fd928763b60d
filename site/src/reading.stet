// The ways in which a group could be divided into galaxies.
import ./doubt { Doubt }
import ./survey { Survey }

// A number for each member of a group. Members that have the same number are one galaxy.
pub type Reading = List<Size>

// Trying every pair first is only worth its time in a small group.
const most_pairs_tried = 12
const most_pairings_offered = 3

// A source that's left over costs half as much as a pair at the edge of what's plausible.
const edge_cost = 25.0

data Pair { mark: Size, reference: Size }

// The readings that are worth offering, with the likeliest first.
pub fn offered(survey: Survey, group: [Size], doubt: Doubt?) -> List<Reading> {
  claim not result.is_empty()
  claim every reading in result { reading.size == group.size }

  together: Reading = List.filled(group.size, 0)
  apart: Reading = List.filled_by(group.size, place => place)
  var readings = List<Reading>()
  if doubt is not some(:crowded | :far | :unshifted) { readings.push(together) }
  for pairs in likeliest_pairings(survey, group) {
    add_new(edit readings, reading_of(group, pairs))
  }

  add_new(edit readings, together)
  add_new(edit readings, apart)
  readings
}

fn add_new(edit readings: List<Reading>, reading: Reading) {
  if not readings.has(reading) { readings.push(reading) }
}

// Numbers the galaxies from 0 in the order that they come, so that readings can be compared.
pub fn renumbered(labels: [Size]) -> Reading {
  claim result.size == labels.size

  var numbers = Map<Size, Size>(), reading = List<Size>()
  for label in labels {
    next = numbers.size
    reading.push(numbers.get_or_insert(label, next))
  }

  reading
}

fn reading_of(group: [Size], pairs: [Pair]) -> Reading {
  mark_of = Map.of(pairs, pair => (pair.reference, pair.mark))
  renumbered(group.map(id => mark_of.get(id) else id))
}

// Taking the closest pair first can strand its neighbors, so each pair gets a turn at going first.
fn likeliest_pairings(survey: Survey, group: [Size]) -> List<List<Pair>> {
  all_pairs = group
    .flat_map(mark => survey.partners[mark].map(reference => Pair { mark, reference }))
    .sorted_by(pair => survey.sigmas(pair.mark, pair.reference))
  fitting = all_pairs.filter(pair => doubt.fits(survey, pair.mark, pair.reference))
  var pairings = List<List<Pair>>()
  pairings.push(pair_off(fitting))
  for first in all_pairs[..min(all_pairs.size, most_pairs_tried)] {
    pairs = pair_off([first] + copy fitting)
    if not pairings.has(pairs) { pairings.push(pairs) }
  }

  pairings.sort_by(pairs => pairs.sum(pair => cost(survey, pair) - edge_cost))
  pairings.truncate(most_pairings_offered)
  pairings
}

// Takes each pair in turn, unless one of its sources has been taken.
fn pair_off(candidates: [Pair]) -> List<Pair> {
  var taken = Set<Size>(), pairs = List<Pair>()
  for pair in candidates {
    if taken.has(pair.mark) or taken.has(pair.reference) { continue }
    taken.add(pair.mark)
    taken.add(pair.reference)
    pairs.push(pair)
  }

  pairs.sorted_by(pair => pair.mark)
}

// This is the pair's chi-square, but a mark inside a large galaxy is never worse than the edge.
fn cost(survey: Survey, pair: Pair) -> F64 {
  chi_square = survey.sigmas(pair.mark, pair.reference).powi(2)
  if doubt.fits(survey, pair.mark, pair.reference) {
    min(chi_square, edge_cost)
  } else {
    chi_square
  }
}
