// Sorts marks into bundles, which are marks that count as one, at their mean. There are three
// rules:
//
// - `by_consensus` bundles only what the volunteers agree on. The offset's votes use it, since a
//   wrong guess there would move the offset. So do a reading's pairs, where it's for the catalog to
//   say which galaxy each other mark is of.
// - `by_nearness` guesses, for marks that are no consensus. A reading uses it for those that no
//   catalog galaxy took, since each mark has to be in some entry.
// - `by_galaxy` uses both, and drops what seem to be second clicks. The chance matches use it,
//   since they count galaxies, and mustn't go by the catalog that they're testing.
//
// None of them looks for repeats, so callers leave those out first.
import ./consensus
import ./finder { Finder }
import ./partition
import ./sky { Position }
import ./source { Source }

// The ids of its marks.
pub type Bundle = List<Size>

const gathering_rounds = 3

// Each consensus is a bundle, and so is every other mark by itself. The marks have to be whole
// chains, as those of a group are.
pub fn by_consensus(sources: [Source], chains: [Size], marks: [Size]) -> List<Bundle> {
  var found = List<Bundle>()
  for chain in take split_chains(chains, marks) {
    if consensus.agree(sources, chain) {
      found.push(chain)
    } else {
      for id in chain { found.push([id]) }
    }
  }

  found.sort_by(it => it[0])
  found
}

// Each mark that's still free starts a bundle, which takes each volunteer's nearest mark. The first
// may be on its galaxy's edge, so they're chosen again from their mean.
pub fn by_nearness(sources: [Source], ids: [Size]) -> List<Bundle> {
  marks = ids.map(id => sources[id])
  finder = Finder(marks, :mark)
  var taken = Set<Size>(), found = List<Bundle>()
  for at, first in marks {
    if taken.has(at) { continue }
    var chosen: List<Size> = [at]
    for _ in 0..gathering_rounds {
      if chosen.is_empty() { break }
      center = consensus.mean_of(marks, chosen).position
      chosen = nearest_of_each(marks, finder, taken, first, center)
    }

    for each in chosen { taken.add(each) }
    found.push(chosen.map(each => ids[each]))
  }

  found
}

// Each volunteer's nearest free mark that could be `seeker`, if that were at `center`.
fn nearest_of_each(
  marks: [Source],
  finder: Finder,
  taken: Set<Size>,
  seeker: Source,
  center: Position,
) -> List<Size> {
  free = finder.plausible(seeker, center).filter(at => not taken.has(at))
  var nearest = Map<Text?, Size>()
  for at in free.sorted_by(it => sky.separation(center, marks[it].position)) {
    if not nearest.has(marks[at].volunteer) { nearest[marks[at].volunteer] = at }
  }

  nearest.values()
}

// A bundle for each galaxy that these marks are likely to be of. The marks have to be whole chains.
pub fn by_galaxy(sources: [Source], chains: [Size], marks: [Size]) -> List<Bundle> {
  if not source.names_volunteers(sources) { return by_consensus(sources, chains, marks) }
  found = split_chains(chains, marks).flat_map(chain => {
    if consensus.agree(sources, chain) { return [chain] }
    without_second_clicks(sources, by_nearness(sources, chain).filter(it => not it.is_empty()))
  })

  found.sorted_by(it => it[0])
}

fn split_chains(chains: [Size], marks: [Size]) -> List<List<Size>> {
  partition.by_label(marks, marks.map(id => chains[id]))
}

// A bundle that could be another with at least twice as many volunteers is taken for second clicks
// on that one, which were too far off to be repeats.
fn without_second_clicks(sources: [Source], found: [Bundle]) -> List<Bundle> {
  means = found.map(marks => consensus.mean_of(sources, marks))
  finder = Finder(means, :mark)
  var kept = List<Bundle>()
  for at, marks in found {
    others = finder.plausible(means[at], means[at].position)
    if others.all(other => found[other].size < 2 * marks.size) { kept.push(marks) }
  }

  kept
}
