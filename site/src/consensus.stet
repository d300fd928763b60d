// Finds the marks that volunteers agree on, and where they put the galaxy.
import graph { UnionFind }
import ./finder { Finder, could_be_one }
import ./partition { Part }
import ./plane
import ./repeats { Repeats }
import ./sky
import ./source { Source }

// A mark agrees with a mean that's within this many of its own sigmas.
const agreeing_sigmas = 4

// How many volunteers a new galaxy needs.
pub type Needed = Int where 1 <= it <= 100, "Give from 1 to 100 volunteers."

// For each source, the first of the marks that a chain of "could be one" joins it to. A chain goes
// from mark to mark, so no offset changes it. A reference is in one of its own, and so is a repeat
// that's left out.
pub fn chains(sources: [Source], left_out: Repeats = Map()) -> List<Size> {
  claim are_the_chains(result, sources, left_out)

  marks = Finder(sources, :mark)
  var joined = UnionFind.new()
  for id, each in sources {
    invariant joins_links_below(id, joined, sources, left_out)
      and joins_only_links(joined, sources, left_out)

    if not each.is_mark() or left_out.has(id) { continue }
    linked = marks.plausible(each, each.position).filter(other => not left_out.has(other))
    prove every other: Size {
      linked.has(other) == are_linked(sources, left_out, id, other)
    }

    for at, other in linked {
      invariant joins_links_below(id, joined, sources, left_out)
        and joins_only_links(joined, sources, left_out)
      invariant every done in 0..at { are_joined(joined, id, linked[done]) }

      _ = joined.union(id, other)
    }
  }

  joined.labels(sources.size)
}

pub spec fn are_joined(joined: UnionFind, a: Size, b: Size) -> Bool {
  joined.smallest_in_set(a) == joined.smallest_in_set(b)
}

spec fn joins_links_below(
  end: Size,
  joined: UnionFind,
  sources: [Source],
  left_out: Repeats,
) -> Bool {
  every a in 0..end {
    every b in 0..sources.size {
      if are_linked(sources, left_out, a, b) { are_joined(joined, a, b) }
    }
  }
}

spec fn joins_only_links(joined: UnionFind, sources: [Source], left_out: Repeats) -> Bool {
  every island: Part {
    if parts_no_link(island, sources, left_out) {
      every a in 0..sources.size {
        every b in 0..sources.size {
          if are_joined(joined, a, b) { island.has(a) == island.has(b) }
        }
      }
    }
  }
}

// Linked marks are in one chain, and there's no way to split a chain without parting two of them.
pub spec fn are_the_chains(chains: [Size], sources: [Source], left_out: Repeats) -> Bool {
  if chains.size != sources.size { return false }
  takes_in_links = every a in 0..sources.size {
    every b in 0..sources.size {
      if are_linked(sources, left_out, a, b) { chains[a] == chains[b] }
    }
  }

  takes_in_no_more = every island: Part {
    if parts_no_link(island, sources, left_out) {
      every id, first in chains { island.has(id) == island.has(first) }
    }
  }

  takes_in_links and takes_in_no_more and every first in chains { first < sources.size }
}

pub spec fn are_linked(sources: [Source], left_out: Repeats, a: Size, b: Size) -> Bool {
  if a >= sources.size or b >= sources.size or left_out.has(a) or left_out.has(b) { return false }
  sources[a].is_mark()
    and sources[b].is_mark()
    and could_be_one(sources[a], sources[a].position, sources[b])
}

pub spec fn parts_no_link(ids: [Size], sources: [Source], left_out: Repeats) -> Bool {
  every a in 0..sources.size {
    every b in 0..sources.size {
      if are_linked(sources, left_out, a, b) { ids.has(a) == ids.has(b) }
    }
  }
}

// Whether the marks of one chain are a consensus. If they name no volunteers, only a lone one is.
pub fn agree(sources: [Source], marks: [Size]) -> Bool {
  claim result == are_agreed(sources, marks)

  if marks.size <= 1 { return marks.size == 1 }
  if not are_independent(sources, marks) { return false }
  center = mean_of(sources, marks).position
  marks.all(
    id => sky.separation(sources[id].position, center) <= agreeing_sigmas * sources[id].sigma
  )
}

pub spec fn are_agreed(sources: [Source], marks: [Size]) -> Bool {
  if marks.size <= 1 { return marks.size == 1 }
  are_by_different_volunteers(sources, marks) and every id in marks {
    id < sources.size
      and sky.separation(sources[id].position, mean_of(sources, marks).position)
        <= 4 * sources[id].sigma
  }
}

// Whether no volunteer made two of these marks. Those that name nobody may all be one person's.
pub fn are_independent(sources: [Source], marks: [Size]) -> Bool {
  claim result == are_by_different_volunteers(sources, marks)

  marks.size <= 1 or volunteers(sources, marks) == marks.size
}

pub spec fn are_by_different_volunteers(sources: [Source], marks: [Size]) -> Bool {
  marks.size <= 1 or every at in 0..marks.size { is_first_of_its_volunteer(sources, marks, at) }
}

// How many different volunteers these sources name.
pub fn volunteers(sources: [Source], ids: [Size]) -> Size {
  claim result == head_count(sources, ids)

  var seen = Set<Text>()
  for at, id in ids {
    invariant seen.size
      == range_list(0, at).count(done => is_first_of_its_volunteer(sources, ids, done))
    invariant every name: Text {
      seen.has(name) == any done in 0..at { sources.get(ids[done])?.volunteer == name }
    }

    if sources[id].volunteer is some(name) { seen.add(name) }
  }

  seen.size
}

// Each volunteer is counted at the first of these sources that names them.
pub spec fn head_count(sources: [Source], ids: [Size]) -> Int {
  range_list(0, ids.size).count(at => is_first_of_its_volunteer(sources, ids, at))
}

spec fn is_first_of_its_volunteer(sources: [Source], ids: [Size], at: Int) -> Bool {
  if not 0 <= at < ids.size { return false }
  name = sources.get(ids[at])?.volunteer
  name is not none and every earlier in 0..at { sources.get(ids[earlier])?.volunteer != name }
}

// The one mark that these count as, where they were put.
pub fn mean_of(sources: [Source], marks: [Size]) -> Source {
  if marks is [only] { sources[only] } else { weighted_mean(marks.map(id => sources[id]), 0) }
}

// An error that the marks share doesn't average out, so it's added once.
pub fn weighted_mean(marks: [Source], shared_error: Int) -> Source {
  weighted = marks.map(mark => (mark.position, 1.0 / F64(mark.sigma).powi(2)))
  sigma = (1.0 / weighted.sum(it => it.1).sqrt()).hypot(F64(shared_error))
  Source {
    name: "",
    side: :mark,
    position: plane.mean(weighted),
    sigma: sigma.round().to_int_clamped(1, sky.degree),
    radius: marks.map(mark => mark.radius).max() else 0,
  }
}
