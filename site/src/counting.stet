// Says which members of a group or an entry count. A repeat is listed, but counts for nothing.
//
// Here repeats are filtered out and every source keeps its id, since decisions are saved under
// those ids and each repeat has to be listed. The offset is measured before there's a survey, and
// there `Field.without_repeats` takes them out of the field instead.
import graph { UnionFind }
import ./consensus { Needed }
import ./partition { Part }
import ./survey { Survey }

// These sources, apart from the repeats.
pub fn members(survey: Survey, part: [Size]) -> List<Size> {
  claim never panics
  claim result == part.filter(id => survey.repeats.get(id) is none)

  part.filter(id => not survey.repeats.has(id))
}

pub fn marks(survey: Survey, part: [Size]) -> List<Size> {
  require part.all(id => id < survey.sources.size)
  claim never panics
  claim result == members(survey, part).filter(id => survey.sources[id].side == :mark)

  survey.marks_in(members(survey, part))
}

pub fn volunteers(survey: Survey, part: [Size]) -> Size {
  consensus.volunteers(survey.sources, members(survey, part))
}

// Marks that name no volunteers can't confirm each other, and needn't.
pub fn are_enough(survey: Survey, part: [Size], needed: Needed) -> Bool {
  part.all(id => survey.sources[id].volunteer is none) or volunteers(survey, part) >= needed
}

// The source itself, unless it's a repeat.
pub fn stand_in(survey: Survey, id: Size) -> Size { survey.repeats.get(id) else id }

// The members by which a galaxy is measured. If it has nothing but repeats that the scientist has
// parted from their earlier marks, those stand in for them.
pub fn measured(survey: Survey, part: [Size]) -> List<Size> {
  counted = members(survey, part)
  if counted.is_empty() { Set.of(part.map(id => stand_in(survey, id))).keys() } else { counted }
}

// The groups that one would fall into without its repeats.
pub fn pieces(survey: Survey, group: [Size]) -> List<Part> {
  counted = members(survey, group)
  if counted.size == group.size { return [counted] }
  places = Map.of(List.filled_by(counted.size, place => place), place => (counted[place], place))
  var joined = UnionFind.new()
  for place, id in counted {
    for other in survey.partners[id] + [survey.chains[id]] {
      _ = joined.union(place, places[other])
    }
  }

  partition.by_label(counted, joined.labels(counted.size))
}
