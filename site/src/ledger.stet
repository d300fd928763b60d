// The combined catalog: what the page worked out, with the scientist's decisions laid over it.
import ./consensus { Needed, head_count }
import ./counting
import ./doubt
import ./grouping { has_plausible_partner, is_cut_off, is_partner }
import ./partition { Part, appearances, follows_labels }
import ./reading { Reading }
import ./sky
import ./source { Source }
import ./survey { Survey, known_repeats }
import ./thresholds { Thresholds }

// A decision is kept under its group's members. So if a change of offset gives a group a new
// member, it's asked about again, and an old answer is never stretched to cover it.
pub type Decisions = Map<Part, Reading>

pub table Standing | label: Str {
  automatic        | "Automatic"
  pending          | "To review"
  settled          | "Settled"
}

pub table Kind | label: Str {
  matched      | "Match"
  blend        | "Blend"
  unmatched    | "Unmatched"
}

pub table Outcome | label: Str {
  known           | "Known"
  new             | "New"
  unconfirmed     | "Unconfirmed"
  unmarked        | "Not marked"
  undecided       | "Undecided"
}

// One galaxy. While its group is pending, this is only the likeliest reading's guess at it.
pub data Entry { group: Size, members: Part, standing: Standing, kind: Kind, outcome: Outcome }

pub fn entries(survey: Survey, decisions: Decisions, thresholds: Thresholds) -> List<Entry> {
  // Every input object appears in exactly one entry.
  claim every id in 0..survey.sources.size { times_listed(result, id) == 1 }

  // No galaxy is new on the word of too few volunteers, whoever decided it. A repeat is nobody's
  // word.
  claim every entry in result {
    if entry.outcome == :new {
      every id in entry.members {
        survey.sources.get(id)?.volunteer is none
          or head_count(survey.sources, entry.members.filter(it => not survey.repeats.has(it)))
            >= thresholds.needed
      }
    }
  }

  claim every entry in result { is_sound(survey, decisions, thresholds.sure_sigmas, entry) }
  claim every entry in result { follows_decision(survey, decisions, entry) }
  claim every entry in result { is_labeled_rightly(survey, thresholds.needed, entry) }
  claim every entry in result { lets_a_consensus_through(survey, thresholds, entry) }
  claim every entry in result { has_what_it_repeats(survey, entry) }

  var all = List<Entry>()
  for group in 0..survey.groups.size {
    invariant every id: Size {
      times_listed(all, id) == appearances(survey.groups[..group], id)
    }

    invariant every entry in all { is_sound(survey, decisions, thresholds.sure_sigmas, entry) }

    all.append(entries_of(survey, group, decisions, thresholds))
  }

  all
}

pub spec fn times_listed(entries: [Entry], id: Size) -> Int {
  entries.sum(entry => entry.members.count_of(id))
}

// An entry is part of its group, and is harmless unless the scientist decided that very group.
spec fn is_sound(survey: Survey, decisions: Decisions, sure_sigmas: F64, entry: Entry) -> Bool {
  if entry.group >= survey.groups.size or entry.members.is_empty() { return false }
  group = survey.groups[entry.group]
  if any id in entry.members { not group.has(id) or id >= survey.sources.size } { return false }
  is_decided(group, decisions)
    or (is_new_only_if_alone(survey, entry)
      and is_known_only_if_close(survey, sure_sigmas, entry)
      and is_unmarked_only_if_alone(survey, entry))
}

spec fn is_decided(group: Part, decisions: Decisions) -> Bool {
  decisions.get(group) is some(decided) and decided.size == group.size
}

spec fn leads_to(survey: Survey, id: Size, other: Size) -> Bool {
  known = known_repeats(survey.repeats, survey.keeps_old_groups)
  grouping.leads_to(survey.sources, survey.aligned, known, id, other)
}

spec fn stand_alone(survey: Survey, ids: [Size]) -> Bool {
  is_cut_off(
    ids,
    survey.sources,
    survey.aligned,
    known_repeats(survey.repeats, survey.keeps_old_groups),
  )
}

// What's called new or unconfirmed is one consensus and its repeats. None of those has a plausible
// partner anywhere in the catalog, or any other neighbor. If it's new, its galaxy would have been
// found if it were there.
spec fn is_new_only_if_alone(survey: Survey, entry: Entry) -> Bool {
  if entry.outcome is not :new | :unconfirmed { return true }
  have_no_partner = every id in entry.members {
    id < survey.sources.size
      and survey.sources[id].is_mark()
      and not has_plausible_partner(survey.sources, survey.sources[id], survey.aligned[id])
  }

  marks = counting.members(survey, entry.members)
  have_no_partner
    and stand_alone(survey, entry.members)
    and is_one_consensus(survey, marks)
    and (entry.outcome != :new
      or would_have_found_its_galaxy(survey, mean_of(survey, marks).position))
}

spec fn is_one_consensus(survey: Survey, marks: [Size]) -> Bool {
  are_one_chain = every id in marks { survey.chains.get(id) == survey.chains.get(marks[0]) }
  are_one_chain and consensus.are_agreed(survey.sources, marks)
}

spec fn mean_of(survey: Survey, marks: [Size]) -> Source {
  if marks is [only] and only < survey.aligned.size {
    survey.aligned[only]
  } else {
    survey.mean(marks)
  }
}

spec fn would_have_found_its_galaxy(survey: Survey, position: sky.Position) -> Bool {
  survey.footing == :firm and survey.outline.contains(position)
}

// What's called known is one consensus and one reference, close together and with no other
// neighbor.
spec fn is_known_only_if_close(survey: Survey, sure_sigmas: F64, entry: Entry) -> Bool {
  if entry.outcome != :known { return true }
  marks = counting.marks(survey, entry.members)
  [galaxy] = survey.references_in(entry.members) else return false
  survey.groups.has(entry.members)
    and stand_alone(survey, entry.members)
    and is_one_consensus(survey, marks)
    and is_mean_within(survey, sure_sigmas, marks, galaxy)
}

spec fn is_mean_within(survey: Survey, sure_sigmas: F64, marks: [Size], galaxy: Size) -> Bool {
  listed = survey.aligned.get(galaxy) else return false
  mean = mean_of(survey, marks)
  distance = F64(sky.separation(mean.position, listed.position))
  distance / F64(mean.sigma).hypot(F64(listed.sigma)) <= sure_sigmas
}

// What's called not marked is a single reference that's no mark's partner.
spec fn is_unmarked_only_if_alone(survey: Survey, entry: Entry) -> Bool {
  entry.outcome != :unmarked or (entry.members is [id] and stand_alone(survey, [id]))
}

// Setting everything aside would keep the rules above. So a clear group is one automatic entry,
// unless the scientist has settled it. That's a reference with no neighbor, a consensus with one
// close reference, or a consensus by itself that needn't wait. A lone mark is a consensus too.
spec fn lets_a_consensus_through(survey: Survey, thresholds: Thresholds, entry: Entry) -> Bool {
  group = survey.groups.get(entry.group) else return false
  if entry.standing == :settled or not is_a_clear_group(survey, thresholds, group) { return true }

  entry.standing == :automatic and entry.members == group
}

spec fn is_a_clear_group(survey: Survey, thresholds: Thresholds, group: [Size]) -> Bool {
  opaque

  (marks, references) = (counting.marks(survey, group), survey.references_in(group))
  if marks.is_empty() { return references.size == 1 }
  is_one_consensus(survey, marks) and match references[..] {
    [] => are_too_few(survey, thresholds.needed, marks)
      or would_have_found_its_galaxy(survey, mean_of(survey, marks).position)
    [galaxy] => is_mean_within(survey, thresholds.sure_sigmas, marks, galaxy)
    else => false
  }
}

spec fn are_too_few(survey: Survey, needed: Needed, ids: [Size]) -> Bool {
  are_named = any id in ids { survey.sources.get(id)?.volunteer is not none }
  are_named and head_count(survey.sources, counting.members(survey, ids)) < needed
}

proof fn a_clear_group_is_sound(survey: Survey, thresholds: Thresholds, entry: Entry) {
  require entry.group < survey.groups.size and survey.groups[entry.group] == entry.members
  require is_a_clear_group(survey, thresholds, entry.members)
  require is_labeled_rightly(survey, thresholds.needed, entry)
  claim is_new_only_if_alone(survey, entry)
  claim is_known_only_if_close(survey, thresholds.sure_sigmas, entry)
  claim is_unmarked_only_if_alone(survey, entry)

  members = entry.members
  prove stand_alone(survey, members)
  (marks, references) = (counting.marks(survey, members), survey.references_in(members))

  // A repeat's earlier mark is in its group, so a group with any mark has one that counts.
  prove every id in members {
    if survey.repeats.get(id) is some(earlier) {
      leads_to(survey, id, earlier)
        and members.has(earlier)
        and counting.members(survey, members).has(earlier)
        and marks.has(earlier)
    }
  }

  prove every id in members {
    if survey.sources[id].is_mark() and not survey.repeats.has(id) {
      counting.members(survey, members).has(id) and marks.has(id)
    }
  }

  if entry.outcome is :new | :unconfirmed {
    prove every id in members { survey.sources[id].is_mark() }
    prove marks == counting.members(survey, members)
      and not marks.is_empty()
      and references.is_empty()

    // A mark's partner would be in its group.
    prove every id in members {
      every other in 0..survey.sources.size {
        if (survey.keeps_old_groups or not survey.repeats.has(id))
            and is_partner(survey.sources, survey.aligned, id, other) {
          leads_to(survey, id, other) and members.has(other)
        }
      }
    }

    // So would a repeat's, since its earlier mark has none.
    prove every id in members {
      if not survey.partners[id].is_empty() {
        is_partner(survey.sources, survey.aligned, id, survey.partners[id][0])
          and leads_to(survey, id, survey.partners[id][0])
      }
    }

    prove every id in members { survey.partners[id].is_empty() }
  }

  prove if entry.outcome == :known { not marks.is_empty() and not references.is_empty() }
  prove if entry.outcome == :unmarked { marks.is_empty() and references == members }
}

// An entry is settled just when its group was decided. It then has all the members to which the
// scientist gave one number, and no others.
spec fn follows_decision(survey: Survey, decisions: Decisions, entry: Entry) -> Bool {
  group = survey.groups.get(entry.group) else return false
  if not is_decided(group, decisions) { return entry.standing != :settled }
  entry.standing == :settled and follows_labels(entry.members, group, decisions[group])
}

// The page never makes another galaxy of a repeat, even in a first reading.
spec fn has_what_it_repeats(survey: Survey, entry: Entry) -> Bool {
  entry.standing == :settled or every id in entry.members {
    if survey.repeats.get(id) is some(earlier) { entry.members.has(earlier) }
  }
}

// An entry's words are true of its members, and only one that awaits review is undecided. A repeat
// doesn't make a galaxy marked.
spec fn is_labeled_rightly(survey: Survey, needed: Needed, entry: Entry) -> Bool {
  if any id in entry.members { id >= survey.sources.size } { return false }
  is_marked = any id in entry.members {
    survey.sources[id].side == :mark and not survey.repeats.has(id)
  }

  has_reference = any id in entry.members { survey.sources[id].side == :reference }
  is_doubled = survey.references_in(entry.members).size > 1
    or not consensus.are_by_different_volunteers(
      survey.sources,
      counting.marks(survey, entry.members),
    )
  is_kind_right = match entry.kind {
    :unmatched => not is_doubled and not (is_marked and has_reference)
    :matched => not is_doubled and is_marked and has_reference
    :blend => is_doubled
  }

  is_outcome_right = match entry.outcome {
    :known => is_marked and has_reference
    :new => is_marked and not has_reference and not are_too_few(survey, needed, entry.members)
    :unconfirmed => not has_reference and are_too_few(survey, needed, entry.members)
    :unmarked => has_reference and not is_marked
    :undecided => true
  }

  is_kind_right
    and is_outcome_right
    and (entry.outcome == :undecided) == (entry.standing == :pending)
}

fn entries_of(
  survey: Survey,
  group: Size,
  decisions: Decisions,
  thresholds: Thresholds,
) -> List<Entry> {
  require group < survey.groups.size
  claim every id: Size {
    times_listed(result, id) == survey.groups[group].count_of(id)
  }

  claim every entry in result { is_sound(survey, decisions, thresholds.sure_sigmas, entry) }
  claim every entry in result { follows_decision(survey, decisions, entry) }
  claim every entry in result { is_labeled_rightly(survey, thresholds.needed, entry) }
  claim every entry in result { lets_a_consensus_through(survey, thresholds, entry) }
  claim every entry in result { has_what_it_repeats(survey, entry) }

  members = survey.groups[group]
  standing = standing_of(survey, members, decisions, thresholds)
  prove every id in members {
    if survey.repeats.get(id) is some(earlier) {
      leads_to(survey, id, earlier) and members.has(earlier)
    }
  }

  if standing == :automatic {
    whole = entry(survey, group, members, standing, thresholds.needed)
    proof a_clear_group_is_sound(survey, thresholds, whole)
    return [whole]
  }

  labels = reading_in_force(survey, members, decisions, thresholds)
  parts = partition.by_label(members, labels)
  prove every part in parts {
    every a, id in members {
      every b, earlier in members {
        if standing != :settled and survey.repeats.get(id) == earlier and part.has(id) {
          labels[a] == labels[b] and part.has(earlier)
        }
      }
    }
  }

  entries_for(survey, group, parts, standing, thresholds.needed)
}

fn entries_for(
  survey: Survey,
  group: Size,
  parts: [Part],
  standing: Standing,
  needed: Needed,
) -> List<Entry> {
  claim every id: Size { times_listed(result, id) == appearances(parts, id) }

  parts.map(part => entry(survey, group, part, standing, needed))
}

pub fn standing_of(
  survey: Survey,
  members: Part,
  decisions: Decisions,
  thresholds: Thresholds,
) -> Standing {
  claim (result == :settled) == is_decided(members, decisions)
  claim if result != :settled {
    (result == :automatic) == is_a_clear_group(survey, thresholds, members)
  }

  if decision_on(members, decisions) is not none { return :settled }
  if doubt.is_clear(survey, members, thresholds) { :automatic } else { :pending }
}

// That's the scientist's, or else the likeliest.
pub fn reading_in_force(
  survey: Survey,
  members: Part,
  decisions: Decisions,
  thresholds: Thresholds,
) -> Reading {
  claim result.size == members.size
  claim if decision_on(members, decisions) is some(decided) { result == decided }
  claim if decision_on(members, decisions) is none {
    reading.parts_no_repeat(survey, members, result)
  }

  decision_on(members, decisions) else reading.offered(survey, members, thresholds)[0]
}

fn decision_on(members: Part, decisions: Decisions) -> Reading? {
  decided = try decisions.get(members)
  if decided.size == members.size { decided } else { none }
}

fn entry(survey: Survey, group: Size, members: Part, standing: Standing, needed: Needed) -> Entry {
  claim if not members.is_empty() { is_labeled_rightly(survey, needed, result) }

  marks = counting.marks(survey, members)
  are_independent = consensus.are_independent(survey.sources, marks)
  kind = kind_of(are_independent, marks.size, survey.references_in(members).size)
  outcome = if standing == :pending {
    Outcome.undecided
  } else {
    outcome_of(survey, members, needed)
  }

  Entry { group, members, standing, kind, outcome }
}

table kind_of(are_independent: Bool, marks: Int, references: Int) -> Kind {
  true | 0 | 1 => :unmatched
  true | _ | 0 => :unmatched
  true | _ | 1 => :matched
  _    | _ | _ => :blend
}

// What these sources are, if they're taken for one galaxy.
pub fn outcome_of(survey: Survey, members: Part, needed: Needed) -> Outcome {
  if not survey.references_in(members).is_empty() {
    return if counting.marks(survey, members).is_empty() { :unmarked } else { :known }
  }

  if counting.are_enough(survey, members, needed) { :new } else { :unconfirmed }
}
