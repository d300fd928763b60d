// Finds each mark's partners, and the groups of sources that could be of the same galaxies.
//
// `aligned` has the same sources as `sources`, once the offset has been removed.
import graph { UnionFind }
import ./consensus { are_joined, are_the_chains }
import ./finder { Finder, could_be_one }
import ./partition { Part, appearances, is_ascending }
import ./repeats { Repeats }
import ./source { Source }

pub fn partners_of(mark: Source, aligned: Source, references: Finder) -> List<Size> {
  claim every listed in references.south_to_north {
    is_plausible = could_be_one(aligned, aligned.position, listed.source)
      or could_be_one(mark, mark.position, listed.source)
    if mark.is_mark() and is_plausible { not result.is_empty() }
  }

  spec fits_any = any listed in references.south_to_north {
    could_be_one(aligned, aligned.position, listed.source)
  }

  spec tried = if fits_any { aligned } else { mark }
  claim every id: Size {
    result.has(id)
      == (mark.is_mark() and any listed in references.south_to_north {
        listed.id == id and could_be_one(tried, tried.position, listed.source)
      })
  }

  if not mark.is_mark() { return [] }
  found = references.plausible(aligned, aligned.position)
  if found.is_empty() { references.plausible(mark, mark.position) } else { found }
}

// Sources are in one group if a chain of neighbors joins them. Marks are joined to each other too,
// since a new galaxy may have been marked twice.
pub fn gather(
  sources: [Source],
  aligned: [Source],
  repeats: Repeats,
  partners: [List<Size>],
  chains: [Size],
) -> List<Part> {
  proved require partners.size == sources.size and are_the_partners(partners, sources, aligned)
  proved require are_the_chains(chains, sources, repeats)
  proved require every id, earlier in repeats {
    earlier < id < sources.size and sources[id].is_mark()
  }

  claim every id in 0..sources.size { appearances(result, id) == 1 }
  claim every group in result {
    every id in group { id < sources.size }
  }

  claim every group in result { not group.is_empty() and is_ascending(group) }
  claim every group in result { is_cut_off(group, sources, aligned, repeats) }
  claim every group in result { is_one_piece(group, sources, aligned, repeats) }

  var joined = UnionFind.new()
  for id, each in sources {
    invariant joins_neighbors_below(id, joined, sources, aligned, repeats, chains)
    invariant joins_only_neighbors(joined, sources, aligned, repeats)

    if not each.is_mark() { continue }
    neighbors = direct_neighbors(sources, aligned, repeats, partners, id) + [chains[id]]
    prove every island: Part {
      if is_cut_off(island, sources, aligned, repeats) {
        consensus.parts_no_link(island, sources, repeats)
          and every other in neighbors { island.has(id) == island.has(other) }
      }
    }

    for at, other in neighbors {
      invariant joins_neighbors_below(id, joined, sources, aligned, repeats, chains)
      invariant joins_only_neighbors(joined, sources, aligned, repeats)
      invariant every done in 0..at { are_joined(joined, id, neighbors[done]) }

      _ = joined.union(id, other)
    }
  }

  ids: List<Size> = List.filled_by(sources.size, id => id)
  partition.by_label(ids, joined.labels(sources.size))
}

// A mark's neighbors, apart from those in its chain.
fn direct_neighbors(
  sources: [Source],
  aligned: [Source],
  repeats: Repeats,
  partners: [List<Size>],
  id: Size,
) -> List<Size> {
  proved require partners.size == sources.size and are_the_partners(partners, sources, aligned)
  proved require id < sources.size
    and sources[id].is_mark()
    and (repeats.get(id) else 0) < sources.size
  claim every other: Size {
    result.has(other) == leads_directly_to(sources, aligned, repeats, id, other)
  }

  earlier = repeats.get(id) else return partners[id]
  prove partners[earlier].is_empty() or is_partner(sources, aligned, earlier, partners[earlier][0])
  if partners[earlier].is_empty() { partners[id] + [earlier] } else { [earlier] }
}

// The rest is for the proofs. First come the rules that they hold the code to.

// A mark's partners are the references that it could be once the offset is removed. Only if there
// are none is it tried where it was put.
pub spec fn is_partner(sources: [Source], aligned: [Source], id: Size, other: Size) -> Bool {
  if id >= sources.size or id >= aligned.size or other >= sources.size { return false }
  (mark, moved, reference) = (sources[id], aligned[id], sources[other])
  if not mark.is_mark() or reference.is_mark() { return false }
  fits_any = any each in sources {
    not each.is_mark() and could_be_one(moved, moved.position, each)
  }

  tried = if fits_any { moved } else { mark }
  could_be_one(tried, tried.position, reference)
}

pub spec fn are_the_partners(partners: [List<Size>], sources: [Source], aligned: [Source]) -> Bool {
  every id, listed in partners {
    every other: Size { listed.has(other) == is_partner(sources, aligned, id, other) }
  }
}

// A mark's neighbors are its partners, and the marks that it could be. Two references are never
// neighbors. A repeat follows its earlier mark, and leads nowhere else unless it has a partner and
// that mark has none.
pub spec fn leads_to(
  sources: [Source],
  aligned: [Source],
  repeats: Repeats,
  id: Size,
  other: Size,
) -> Bool {
  if id >= sources.size or other >= sources.size or not sources[id].is_mark() { return false }
  if repeats.get(id) is some(earlier) {
    is_stranded = every each in 0..sources.size { not is_partner(sources, aligned, earlier, each) }
    return other == earlier or (is_stranded and is_partner(sources, aligned, id, other))
  }

  if not sources[other].is_mark() { return is_partner(sources, aligned, id, other) }
  not repeats.has(other) and could_be_one(sources[id], sources[id].position, sources[other])
}

// Whether none of these sources has a neighbor among the rest.
pub spec fn is_cut_off(
  ids: [Size],
  sources: [Source],
  aligned: [Source],
  repeats: Repeats,
) -> Bool {
  every a in 0..sources.size {
    every b in 0..sources.size {
      if leads_to(sources, aligned, repeats, a, b) { ids.has(a) == ids.has(b) }
    }
  }
}

// Whether every way of splitting these sources would part two neighbors.
pub spec fn is_one_piece(
  ids: [Size],
  sources: [Source],
  aligned: [Source],
  repeats: Repeats,
) -> Bool {
  every island: Part {
    if is_cut_off(island, sources, aligned, repeats) {
      every a in ids {
        every b in ids { island.has(a) == island.has(b) }
      }
    }
  }
}

// Whether a mark could be any reference, with the offset removed or without. It then has a partner,
// so a wrong offset can't make a mark new that was put right on top of a galaxy.
pub spec fn has_plausible_partner(sources: [Source], mark: Source, aligned: Source) -> Bool {
  any other in sources {
    not other.is_mark()
      and (could_be_one(aligned, aligned.position, other)
        or could_be_one(mark, mark.position, other))
  }
}

spec fn leads_directly_to(
  sources: [Source],
  aligned: [Source],
  repeats: Repeats,
  id: Size,
  other: Size,
) -> Bool {
  leads_to(sources, aligned, repeats, id, other)
    and (repeats.has(id) or sources.get(other)?.side == :reference)
}

// Marks that could be one are joined by way of the first of their chain.
spec fn joins_neighbors_below(
  end: Size,
  joined: UnionFind,
  sources: [Source],
  aligned: [Source],
  repeats: Repeats,
  chains: [Size],
) -> Bool {
  every a in 0..end {
    is_in_its_chain =
      sources.get(a)?.side != :mark or (a < chains.size and are_joined(joined, a, chains[a]))
    is_in_its_chain and every b in 0..sources.size {
      if leads_directly_to(sources, aligned, repeats, a, b) { are_joined(joined, a, b) }
    }
  }
}

spec fn joins_only_neighbors(
  joined: UnionFind,
  sources: [Source],
  aligned: [Source],
  repeats: Repeats,
) -> Bool {
  every island: Part {
    if is_cut_off(island, sources, aligned, repeats) {
      every a in 0..sources.size {
        every b in 0..sources.size {
          if are_joined(joined, a, b) { island.has(a) == island.has(b) }
        }
      }
    }
  }
}
