// Guesses which marks are of one galaxy, where the volunteers' marks are no consensus.
import ./consensus
import ./finder { Finder }
import ./partition { Part }
import ./sky { Position }
import ./source { Source }

const gathering_rounds = 3

// The galaxies that these marks are likely to be of, going by the marks alone. Some second clicks
// are in none. The marks have to be whole chains.
pub fn galaxies(sources: [Source], firsts: [Size], marks: [Size]) -> List<Part> {
  if not source.names_volunteers(sources) { return consensus.sightings(sources, firsts, marks) }
  chains = partition.by_label(marks, marks.map(id => firsts[id]))
  found = chains.flat_map(chain => {
    if consensus.agree(sources, chain) { return [chain] }
    without_second_clicks(sources, gathered(sources, chain).filter(it => not it.is_empty()))
  })

  found.sorted_by(it => it[0])
}

// Leaves out each galaxy that could be another which has at least twice as many volunteers.
fn without_second_clicks(sources: [Source], found: [Part]) -> List<Part> {
  means = found.map(marks => consensus.mean_of(sources, marks))
  finder = Finder(means, :mark)
  var kept = List<Part>()
  for at, marks in found {
    others = finder.plausible(means[at], means[at].position)
    if others.all(other => found[other].size < 2 * marks.size) { kept.push(marks) }
  }

  kept
}

// Each mark that's still free starts a galaxy, which takes each volunteer's nearest mark. The first
// may be on the galaxy's edge, so they're chosen again from their mean.
pub fn gathered(sources: [Source], ids: [Size]) -> List<Part> {
  marks = ids.map(id => sources[id])
  finder = Finder(marks, :mark)
  var taken = Set<Size>(), galaxies = List<Part>()
  for at, first in marks {
    if taken.has(at) { continue }
    var chosen: List<Size> = [at]
    for _ in 0..gathering_rounds {
      if chosen.is_empty() { break }
      center = consensus.mean_of(marks, chosen).position
      chosen = nearest_of_each(marks, finder, taken, first, center)
    }

    for each in chosen { taken.add(each) }
    galaxies.push(chosen.map(each => ids[each]))
  }

  galaxies
}

// Each volunteer's nearest free mark that could be `seeker`, if that were at `center`.
fn nearest_of_each(
  marks: [Source],
  finder: Finder,
  taken: Set<Size>,
  seeker: Source,
  center: Position,
) -> List<Size> {
  free = finder.plausible(seeker, center).filter(at => not taken.has(at))
  var nearest = Map<Text?, Size>()
  for at in free.sorted_by(it => sky.separation(center, marks[it].position)) {
    if not nearest.has(marks[at].volunteer) { nearest[marks[at].volunteer] = at }
  }

  nearest.values()
}
