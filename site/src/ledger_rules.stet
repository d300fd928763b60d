// The rules that ledger.stet's claims name. None of this runs, and it's written apart from the code
// that it checks, however alike they look, so that one slip can't change both.
part of ledger

pub spec fn times_listed(entries: [Entry], id: Size) -> Int {
  entries.sum(entry => entry.members.count_of(id))
}

// No galaxy is new on the word of too few volunteers, whoever decided it. A repeat is nobody's
// word.
spec fn is_new_only_with_enough(survey: Survey, needed: Needed, entry: Entry) -> Bool {
  entry.outcome != :new or every id in entry.members {
    survey.sources.get(id)?.volunteer is none
      or head_count(survey.sources, entry.members.filter(it => not survey.repeats.has(it)))
        >= needed
  }
}

// An entry is part of its group, and is harmless unless the scientist decided that very group.
spec fn is_sound(survey: Survey, decisions: Decisions, sure_sigmas: F64, entry: Entry) -> Bool {
  if entry.group >= survey.groups.size or entry.members.is_empty() { return false }
  group = survey.groups[entry.group]
  if any id in entry.members { not group.has(id) or id >= survey.sources.size } { return false }
  is_decided(group, decisions)
    or (is_new_only_if_alone(survey, entry)
      and is_known_only_if_close(survey, sure_sigmas, entry)
      and is_unmarked_only_if_alone(survey, entry))
}

// What's called new or unconfirmed is one consensus and its repeats. None of those has a plausible
// partner anywhere in the catalog, or any other neighbor. If it's new, its galaxy would have been
// found if it were there.
spec fn is_new_only_if_alone(survey: Survey, entry: Entry) -> Bool {
  if entry.outcome is not :new | :unconfirmed { return true }
  have_no_partner = every id in entry.members {
    id < survey.sources.size
      and survey.sources[id].is_mark()
      and not has_plausible_partner(survey.sources, survey.sources[id], survey.aligned[id])
  }

  marks = counting.members(survey, entry.members)
  have_no_partner
    and stand_alone(survey, entry.members)
    and is_one_consensus(survey, marks)
    and (entry.outcome != :new
      or would_have_found_its_galaxy(survey, mean_of(survey, marks).position))
}

// What's called known is one consensus and one reference, close together and with no other
// neighbor.
spec fn is_known_only_if_close(survey: Survey, sure_sigmas: F64, entry: Entry) -> Bool {
  if entry.outcome != :known { return true }
  marks = counting.marks(survey, entry.members)
  [galaxy] = survey.references_in(entry.members) else return false
  survey.groups.has(entry.members)
    and stand_alone(survey, entry.members)
    and is_one_consensus(survey, marks)
    and is_mean_within(survey, sure_sigmas, marks, galaxy)
}

// What's called not marked is a single reference that's no mark's partner.
spec fn is_unmarked_only_if_alone(survey: Survey, entry: Entry) -> Bool {
  entry.outcome != :unmarked or (entry.members is [id] and stand_alone(survey, [id]))
}

// Setting everything aside would keep the rules above. So a clear group is one automatic entry,
// unless the scientist has settled it. That's a reference with no neighbor, a consensus with one
// close reference, or a consensus by itself that needn't wait. A lone mark is a consensus too.
spec fn lets_a_consensus_through(survey: Survey, thresholds: Thresholds, entry: Entry) -> Bool {
  group = survey.groups.get(entry.group) else return false
  if entry.standing == :settled or not is_a_clear_group(survey, thresholds, group) { return true }

  entry.standing == :automatic and entry.members == group
}

spec fn is_a_clear_group(survey: Survey, thresholds: Thresholds, group: [Size]) -> Bool {
  opaque

  (marks, references) = (counting.marks(survey, group), survey.references_in(group))
  if marks.is_empty() { return references.size == 1 }
  is_one_consensus(survey, marks) and match references[..] {
    [] => are_too_few(survey, thresholds.needed, marks)
      or would_have_found_its_galaxy(survey, mean_of(survey, marks).position)
    [galaxy] => is_mean_within(survey, thresholds.sure_sigmas, marks, galaxy)
    else => false
  }
}

// An entry is settled just when its group was decided. It then has all the members to which the
// scientist gave one number, and no others.
spec fn follows_decision(survey: Survey, decisions: Decisions, entry: Entry) -> Bool {
  group = survey.groups.get(entry.group) else return false
  if not is_decided(group, decisions) { return entry.standing != :settled }
  entry.standing == :settled and follows_labels(entry.members, group, decisions[group])
}

// The page never makes another galaxy of a repeat, even in a first reading.
spec fn has_what_it_repeats(survey: Survey, entry: Entry) -> Bool {
  entry.standing == :settled or every id in entry.members {
    if survey.repeats.get(id) is some(earlier) { entry.members.has(earlier) }
  }
}

// An entry's words are true of its members, and only one that awaits review is undecided. A repeat
// doesn't make a galaxy marked.
spec fn is_labeled_rightly(survey: Survey, needed: Needed, entry: Entry) -> Bool {
  if any id in entry.members { id >= survey.sources.size } { return false }
  is_marked = any id in entry.members {
    survey.sources[id].side == :mark and not survey.repeats.has(id)
  }

  has_reference = any id in entry.members { survey.sources[id].side == :reference }
  is_doubled = survey.references_in(entry.members).size > 1
    or not consensus.are_by_different_volunteers(
      survey.sources,
      counting.marks(survey, entry.members),
    )
  is_kind_right = match entry.kind {
    :unmatched => not is_doubled and not (is_marked and has_reference)
    :matched => not is_doubled and is_marked and has_reference
    :blend => is_doubled
  }

  is_outcome_right = match entry.outcome {
    :known => is_marked and has_reference
    :new => is_marked and not has_reference and not are_too_few(survey, needed, entry.members)
    :unconfirmed => not has_reference and are_too_few(survey, needed, entry.members)
    :unmarked => has_reference and not is_marked
    :undecided => true
  }

  is_kind_right
    and is_outcome_right
    and (entry.outcome == :undecided) == (entry.standing == :pending)
}

// The rest are the terms that those rules use.

spec fn is_decided(group: Part, decisions: Decisions) -> Bool {
  decisions.get(group) is some(decided) and decided.size == group.size
}

spec fn leads_to(survey: Survey, id: Size, other: Size) -> Bool {
  known = known_repeats(survey.repeats, survey.keeps_old_groups)
  grouping.leads_to(survey.sources, survey.aligned, known, id, other)
}

spec fn stand_alone(survey: Survey, ids: [Size]) -> Bool {
  is_cut_off(
    ids,
    survey.sources,
    survey.aligned,
    known_repeats(survey.repeats, survey.keeps_old_groups),
  )
}

spec fn is_one_consensus(survey: Survey, marks: [Size]) -> Bool {
  are_one_chain = every id in marks { survey.chains.get(id) == survey.chains.get(marks[0]) }
  are_one_chain and consensus.are_agreed(survey.sources, marks)
}

spec fn mean_of(survey: Survey, marks: [Size]) -> Source {
  if marks is [only] and only < survey.aligned.size {
    survey.aligned[only]
  } else {
    survey.mean(marks)
  }
}

spec fn would_have_found_its_galaxy(survey: Survey, position: sky.Position) -> Bool {
  survey.footing == :firm and survey.outline.contains(position)
}

spec fn is_mean_within(survey: Survey, sure_sigmas: F64, marks: [Size], galaxy: Size) -> Bool {
  listed = survey.aligned.get(galaxy) else return false
  mean = mean_of(survey, marks)
  distance = F64(sky.separation(mean.position, listed.position))
  distance / F64(mean.sigma).hypot(F64(listed.sigma)) <= sure_sigmas
}

spec fn are_too_few(survey: Survey, needed: Needed, ids: [Size]) -> Bool {
  are_named = any id in ids { survey.sources.get(id)?.volunteer is not none }
  are_named and head_count(survey.sources, counting.members(survey, ids)) < needed
}
