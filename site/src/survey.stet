// The marks laid over the catalog with the offset removed, and the distances between them.
import ./consensus { are_the_chains }
import ./finder { Finder }
import ./grouping { are_the_partners, has_plausible_partner, is_cut_off, is_one_piece, leads_to }
import ./outline { Outline }
import ./partition { Part, appearances, is_ascending }
import ./plane { Plane, Point }
import ./repeats { Repeats, are_the_repeats }
import ./sky
import ./source { Source }

// The standard error of the offset along each axis.
pub type OffsetError = Int where 0 <= it <= sky.degree

// Whether removing the offset can be trusted to bring a mark to its galaxy.
pub type Footing = firm | no_offset | turned | stretched

// A source is known by its place in `sources`, which is also its place in the next three lists.
pub type Survey {
  pub readonly sources: List<Source>,
  // Each source as it is once the marks' shared offset has been removed.
  pub readonly aligned: List<Source>,
  // The references that each mark could be of, by the rule in `grouping.is_partner`.
  pub readonly partners: List<List<Size>>,
  pub readonly repeats: Repeats,
  // The first mark of each one's chain. Only the marks of one chain can be a consensus.
  pub readonly chains: List<Size>,
  // Sources are in one group if a chain of neighbors joins them.
  pub readonly groups: List<Part>,
  // The groups were found as if no mark were a repeat. old_work.stet says when that's wanted.
  pub readonly keeps_old_groups: Bool,
  pub readonly footing: Footing,
  // The sky that the catalog is taken to cover.
  pub readonly outline: Outline,
  pub readonly offset_error: OffsetError,
}
  claim @aligned.size == @sources.size and @partners.size == @sources.size
  // The offset changes no reference.
  claim every id, each in @sources { each.is_mark() or @aligned[id] == each }
  claim are_the_partners(@partners, @sources, @aligned)
  claim are_the_repeats(@repeats, @sources)
  // A repeat is always in the same group as its earlier mark.
  claim every id, earlier in @repeats {
    leads_to(@sources, @aligned, known_repeats(@repeats, @keeps_old_groups), id, earlier)
  }
  claim are_the_chains(@chains, @sources, @repeats)
  // Every source is in exactly one group.
  claim every id in 0..@sources.size { appearances(@groups, id) == 1 }
  claim every group in @groups {
    every id in group { id < @sources.size }
  }
  // A group is always listed in the same order, since a decision is kept under that list.
  claim every group in @groups { not group.is_empty() and is_ascending(group) }
  // Nothing in a group has a neighbor outside it.
  claim every group in @groups {
    is_cut_off(group, @sources, @aligned, known_repeats(@repeats, @keeps_old_groups))
  }
  // And no group takes in more than that needs.
  claim every group in @groups {
    is_one_piece(group, @sources, @aligned, known_repeats(@repeats, @keeps_old_groups))
  }
  // No mark's plausible partners are overlooked.
  claim every id, mark in @sources {
    if mark.is_mark() and has_plausible_partner(@sources, mark, @aligned[id]) {
      not @partners[id].is_empty()
    }
  }

// The repeats that the rule for neighbors is told of.
pub spec fn known_repeats(all: Repeats, keeps_old_groups: Bool) -> Repeats {
  if keeps_old_groups { Map() } else { all }
}

// The offset is the step on this chart from a galaxy to where the volunteers mark it.
pub fn Survey.new(
  sources: [Source],
  chart: Plane,
  offset: Point,
  offset_error: OffsetError,
  footing: Footing,
  keeps_old_groups: Bool = false,
) -> Survey {
  claim result.sources == sources and result.footing == footing
  claim result.keeps_old_groups == keeps_old_groups
  claim every id, each in sources {
    if each.is_mark() {
      result.aligned[id].position == chart.moved(each.position, offset.times(-1.0))
        and result.aligned[id].radius == each.radius
        and combines(result.aligned[id].sigma, each.sigma, offset_error)
    }
  }

  aligned = sources.map(each => {
    if each.is_mark() { align(each, chart, offset, offset_error) } else { each }
  })

  references = Finder(sources, :reference)
  partners =
    List.filled_by(sources.size, id => grouping.partners_of(sources[id], aligned[id], references))
  repeated = repeats.find(sources)
  chains = consensus.chains(sources, left_out: repeated)
  groups = if keeps_old_groups {
    grouping.gather(sources, aligned, Map(), partners, consensus.chains(sources))
  } else {
    grouping.gather(sources, aligned, repeated, partners, chains)
  }

  outline = Outline.around(sources.filter(it => not it.is_mark()).map(it => it.position))
  Survey {
    sources,
    aligned,
    partners,
    repeats: repeated,
    chains,
    groups,
    keeps_old_groups,
    footing,
    outline,
    offset_error,
  }
}

fn align(mark: Source, chart: Plane, offset: Point, offset_error: OffsetError) -> Source {
  variance = mark.sigma * mark.sigma + offset_error * offset_error
  position = chart.moved(mark.position, offset.times(-1.0))
  Source { ..mark, position, sigma: min(variance.isqrt(), sky.degree) }
}

// A mark that has been moved is known no better than the offset that moved it. The two errors add
// in quadrature, to the milliarcsecond and up to the largest sigma.
spec fn combines(sigma: Int, own: Int, offset_error: Int) -> Bool {
  variance = own * own + offset_error * offset_error
  sigma * sigma <= variance and (variance < (sigma + 1) * (sigma + 1) or sigma == sky.degree)
}

pub fn Survey.marks_in(self, part: [Size]) -> List<Size> {
  require part.all(id => id < @sources.size)
  claim never panics
  claim result == part.filter(id => @sources[id].side == :mark)

  part.filter(id => @sources[id].is_mark())
}

pub fn Survey.references_in(self, part: [Size]) -> List<Size> {
  require part.all(id => id < @sources.size)
  claim never panics
  claim result == part.filter(id => @sources[id].side == :reference)

  part.filter(id => not @sources[id].is_mark())
}

// Whether the counted marks of a group are just one consensus.
pub fn Survey.is_consensus(self, marks: [Size]) -> Bool {
  marks.all(id => @chains[id] == @chains[marks[0]]) and consensus.agree(@sources, marks)
}

// The one mark that these count as, once the offset has been removed.
pub fn Survey.mean(self, marks: [Size]) -> Source {
  if marks is [only] { return @aligned[only] }
  moved = marks.map(id => Source { ..@aligned[id], sigma: @sources[id].sigma })
  consensus.weighted_mean(moved, @offset_error)
}

pub fn Survey.distance(self, a: Size, b: Size) -> Int {
  sky.separation(@aligned[a].position, @aligned[b].position)
}

// The distance between two sources, in their combined standard errors. Two marks are moved alike,
// so the offset's error doesn't come between them.
pub fn Survey.sigmas(self, a: Size, b: Size) -> F64 {
  sigma = if @sources[a].side == @sources[b].side {
    source.combined_sigma(@sources[a], @sources[b])
  } else {
    source.combined_sigma(@aligned[a], @aligned[b])
  }

  F64(@distance(a, b)) / sigma
}

// The same, from the mean of some marks to a reference.
pub fn Survey.mean_sigmas(self, marks: [Size], reference: Size) -> F64 {
  source.sigmas_apart(@mean(marks), @aligned[reference])
}

pub fn Survey.mean_distance(self, marks: [Size], reference: Size) -> Int {
  sky.separation(@mean(marks).position, @aligned[reference].position)
}

// The references that any of these marks could be of.
pub fn Survey.partners_of_any(self, marks: [Size]) -> List<Size> {
  if marks is [only] { return @partners[only] }
  Set.of(marks.flat_map(id => @partners[id])).keys()
}
