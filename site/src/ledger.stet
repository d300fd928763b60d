// The combined catalog: what the page worked out, with the scientist's decisions laid over it.
import ./doubt { Doubt }
import ./partition { Part, appearances }
import ./reading { Reading }
import ./survey { Survey, has_plausible_partner }

// A decision is kept under its group's members. So if a change of offset gives a group a new
// member, it's asked about again, and an old answer is never stretched to cover it.
pub type Decisions = Map<Part, Reading>

pub table Standing | label: Str {
  automatic        | "Automatic"
  pending          | "To review"
  settled          | "Settled"
}

pub table Kind | label: Str {
  matched      | "Match"
  blend        | "Blend"
  unmatched    | "Unmatched"
}

pub table Outcome | label: Str {
  known           | "Known"
  new             | "New"
  unmarked        | "Not marked"
  undecided       | "Undecided"
}

// One galaxy. While its group is pending, this is only the likeliest reading's guess at it.
pub data Entry { group: Size, members: Part, standing: Standing, kind: Kind, outcome: Outcome }

pub fn entries(survey: Survey, decisions: Decisions, sure_sigmas: F64) -> List<Entry> {
  // Every input object appears in exactly one entry.
  claim every id in 0..survey.sources.size { times_listed(result, id) == 1 }
  claim every entry in result { is_sound(survey, decisions, sure_sigmas, entry) }

  var all = List<Entry>()
  for group in 0..survey.groups.size {
    invariant every id: Size {
      times_listed(all, id) == appearances(survey.groups[..group], id)
    }

    all.append(entries_of(survey, group, decisions, sure_sigmas))
  }

  all
}

pub spec fn times_listed(entries: [Entry], id: Size) -> Int {
  entries.sum(entry => entry.members.count_of(id))
}

// An entry is part of its group, and is harmless unless the scientist decided that very group.
spec fn is_sound(survey: Survey, decisions: Decisions, sure_sigmas: F64, entry: Entry) -> Bool {
  if entry.group >= survey.groups.size or entry.members.is_empty() { return false }
  group = survey.groups[entry.group]
  if any id in entry.members { not group.has(id) or id >= survey.sources.size } { return false }
  decisions.has(group)
    or (is_new_only_if_alone(survey, entry) and is_known_only_if_close(survey, sure_sigmas, entry))
}

// What's called new is a single mark that has no plausible partner anywhere in the catalog.
spec fn is_new_only_if_alone(survey: Survey, entry: Entry) -> Bool {
  if entry.outcome != :new { return true }
  [id] = entry.members else return false
  if id >= survey.sources.size { return false }
  mark = survey.sources[id]
  mark.is_mark() and not has_plausible_partner(survey.sources, mark, survey.aligned[id])
}

// What's called known is one mark and one reference, close together and alone in their group.
spec fn is_known_only_if_close(survey: Survey, sure_sigmas: F64, entry: Entry) -> Bool {
  if entry.outcome != :known { return true }
  [a, b] = entry.members else return false
  if a >= survey.sources.size or b >= survey.sources.size { return false }
  survey.groups.has(entry.members)
    and survey.sources[a].side != survey.sources[b].side
    and survey.sigmas(a, b) <= sure_sigmas
}

fn entries_of(survey: Survey, group: Size, decisions: Decisions, sure_sigmas: F64) -> List<Entry> {
  require group < survey.groups.size
  claim every id: Size {
    times_listed(result, id) == survey.groups[group].count_of(id)
  }

  claim every entry in result { is_sound(survey, decisions, sure_sigmas, entry) }

  members = survey.groups[group]
  standing = standing_of(survey, members, decisions, sure_sigmas)
  if standing == :automatic { return [entry(survey, group, members, standing)] }
  parts = partition.by_label(members, reading_of(survey, members, decisions, sure_sigmas))
  parts.map(part => entry(survey, group, part, standing))
}

pub fn standing_of(
  survey: Survey,
  members: Part,
  decisions: Decisions,
  sure_sigmas: F64,
) -> Standing {
  if decision_on(members, decisions) is not none { return :settled }
  if doubt.is_clear(survey, members, sure_sigmas) { :automatic } else { :pending }
}

// The reading that stands: the scientist's, or else the likeliest.
pub fn reading_of(
  survey: Survey,
  members: Part,
  decisions: Decisions,
  sure_sigmas: F64,
) -> Reading {
  claim result.size == members.size
  claim if decision_on(members, decisions) is some(decided) { result == decided }

  decision_on(members, decisions)
    else reading.offered(survey, members, doubt_about(survey, members, sure_sigmas))[0]
}

pub fn doubt_about(survey: Survey, members: Part, sure_sigmas: F64) -> Doubt? {
  if doubt.is_clear(survey, members, sure_sigmas) {
    none
  } else {
    doubt.about(survey, members, sure_sigmas)
  }
}

fn decision_on(members: Part, decisions: Decisions) -> Reading? {
  decided = try decisions.get(members)
  if decided.size == members.size { decided } else { none }
}

fn entry(survey: Survey, group: Size, members: Part, standing: Standing) -> Entry {
  marks = members.count(id => survey.sources[id].is_mark())
  references = members.size - marks
  outcome = if standing == :pending { Outcome.undecided } else { outcome_of(marks, references) }
  Entry { group, members, standing, kind: kind_of(marks, references), outcome }
}

table kind_of(marks: Int, references: Int) -> Kind {
  1 | 1 => :matched
  1 | 0 => :unmatched
  0 | 1 => :unmatched
  _ | _ => :blend
}

table outcome_of(marks: Int, references: Int) -> Outcome {
  0 | _ => :unmarked
  _ | 0 => :new
  _ | _ => :known
}
