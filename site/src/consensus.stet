// Finds the marks that volunteers agree on, and where they put the galaxy.
import graph { UnionFind }
import ./finder { Finder, could_be_one }
import ./partition { Part }
import ./plane
import ./sky
import ./source { Source }

// A mark agrees with a mean that's within this many of its own sigmas.
const agreeing_sigmas = 4

// For each source, the first of the marks that a chain of "could be one" joins it to. A chain goes
// from mark to mark, so no offset changes it, and a reference is in one of its own.
pub fn chains(sources: [Source]) -> List<Size> {
  claim are_the_chains(result, sources)

  marks = Finder(sources, :mark)
  var joined = UnionFind.new()
  for id, each in sources {
    if not each.is_mark() { continue }
    for other in marks.plausible(each, each.position) { _ = joined.union(id, other) }
  }

  joined.labels(sources.size)
}

// Linked marks are in one chain, and there's no way to split a chain without parting two of them.
pub spec fn are_the_chains(firsts: [Size], sources: [Source]) -> Bool {
  if firsts.size != sources.size { return false }
  takes_in_links = every a in 0..sources.size {
    every b in 0..sources.size {
      if are_linked(sources, a, b) { firsts[a] == firsts[b] }
    }
  }

  takes_in_no_more = every island: Part {
    if parts_no_link(island, sources) {
      every id, first in firsts { island.has(id) == island.has(first) }
    }
  }

  takes_in_links and takes_in_no_more and every first in firsts { first < sources.size }
}

pub spec fn are_linked(sources: [Source], a: Size, b: Size) -> Bool {
  if a >= sources.size or b >= sources.size { return false }
  sources[a].is_mark()
    and sources[b].is_mark()
    and could_be_one(sources[a], sources[a].position, sources[b])
}

pub spec fn parts_no_link(ids: [Size], sources: [Source]) -> Bool {
  every a in 0..sources.size {
    every b in 0..sources.size {
      if are_linked(sources, a, b) { ids.has(a) == ids.has(b) }
    }
  }
}

// Whether the marks of one chain are a consensus. If they name no volunteers, only a lone one is.
pub fn agree(sources: [Source], marks: [Size]) -> Bool {
  if marks.size <= 1 { return marks.size == 1 }
  if not are_independent(sources, marks) { return false }
  center = mean_of(sources, marks).position
  marks.all(
    id => sky.separation(sources[id].position, center) <= agreeing_sigmas * sources[id].sigma
  )
}

// Whether no volunteer made two of these marks. Those that name nobody may all be one person's.
pub fn are_independent(sources: [Source], marks: [Size]) -> Bool {
  marks.size <= 1 or volunteers(sources, marks) == marks.size
}

// How many different volunteers these sources name.
pub fn volunteers(sources: [Source], ids: [Size]) -> Size {
  Set.of(ids.filter_map(id => sources[id].volunteer)).size
}

// The one mark that these count as, where they were put.
pub fn mean_of(sources: [Source], marks: [Size]) -> Source {
  if marks is [only] { sources[only] } else { weighted_mean(marks.map(id => sources[id]), 0) }
}

// An error that the marks share doesn't average out, so it's added once.
pub fn weighted_mean(marks: [Source], shared_error: Int) -> Source {
  weighted = marks.map(mark => (mark.position, 1.0 / F64(mark.sigma).powi(2)))
  sigma = (1.0 / weighted.sum(it => it.1).sqrt()).hypot(F64(shared_error))
  Source {
    name: "",
    side: :mark,
    position: plane.mean(weighted),
    sigma: sigma.round().to_int_clamped(1, sky.degree),
    radius: marks.map(mark => mark.radius).max() else 0,
  }
}

// What these marks count as: each consensus once, and every other mark by itself. They have to be
// whole chains, as those of a group are.
pub fn sightings(sources: [Source], firsts: [Size], marks: [Size]) -> List<Part> {
  var found = List<Part>()
  for chain in take partition.by_label(marks, marks.map(id => firsts[id])) {
    if agree(sources, chain) {
      found.push(chain)
    } else {
      for id in chain { found.push([id]) }
    }
  }

  found.sort_by(it => it[0])
  found
}
