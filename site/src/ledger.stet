// The combined catalog: what the page worked out, with the scientist's decisions laid over it.
// The rules that the claims name are in ledger_rules.stet.
import ./consensus { Needed, head_count }
import ./counting
import ./doubt
import ./grouping { has_plausible_partner, is_cut_off, is_partner }
import ./partition { Part, appearances, follows_labels }
import ./reading { Reading }
import ./sky
import ./source { Source }
import ./survey { Survey, known_repeats }
import ./thresholds { Thresholds }

part ledger_rules, ledger_lemmas

// A decision is kept under its group's members. So if a change of offset gives a group a new
// member, it's asked about again, and an old answer is never stretched to cover it.
pub type Decisions = Map<Part, Reading>

pub table Standing | label: Str {
  automatic        | "Automatic"
  pending          | "To review"
  settled          | "Settled"
}

pub table Kind | label: Str {
  matched      | "Match"
  blend        | "Blend"
  unmatched    | "Unmatched"
}

pub table Outcome | label: Str {
  known           | "Known"
  new             | "New"
  unconfirmed     | "Unconfirmed"
  unmarked        | "Not marked"
  undecided       | "Undecided"
}

// One galaxy. While its group is pending, this is only the likeliest reading's guess at it.
pub data Entry { group: Size, members: Part, standing: Standing, kind: Kind, outcome: Outcome }

pub fn entries(survey: Survey, decisions: Decisions, thresholds: Thresholds) -> List<Entry> {
  // Every input object appears in exactly one entry.
  claim every id in 0..survey.sources.size { times_listed(result, id) == 1 }
  claim every entry in result { is_new_only_with_enough(survey, thresholds.needed, entry) }
  claim every entry in result { is_sound(survey, decisions, thresholds.sure_sigmas, entry) }
  claim every entry in result { follows_decision(survey, decisions, entry) }
  claim every entry in result { is_labeled_rightly(survey, thresholds.needed, entry) }
  claim every entry in result { lets_a_consensus_through(survey, thresholds, entry) }
  claim every entry in result { has_what_it_repeats(survey, entry) }

  var all = List<Entry>()
  for group in 0..survey.groups.size {
    invariant every id: Size {
      times_listed(all, id) == appearances(survey.groups[..group], id)
    }

    invariant every entry in all { is_sound(survey, decisions, thresholds.sure_sigmas, entry) }

    all.append(entries_of(survey, group, decisions, thresholds))
  }

  all
}

fn entries_of(
  survey: Survey,
  group: Size,
  decisions: Decisions,
  thresholds: Thresholds,
) -> List<Entry> {
  require group < survey.groups.size
  claim every id: Size {
    times_listed(result, id) == survey.groups[group].count_of(id)
  }

  claim every entry in result { is_sound(survey, decisions, thresholds.sure_sigmas, entry) }
  claim every entry in result { follows_decision(survey, decisions, entry) }
  claim every entry in result { is_labeled_rightly(survey, thresholds.needed, entry) }
  claim every entry in result { lets_a_consensus_through(survey, thresholds, entry) }
  claim every entry in result { has_what_it_repeats(survey, entry) }

  members = survey.groups[group]
  standing = standing_of(survey, members, decisions, thresholds)
  if standing == :automatic {
    whole = entry(survey, group, members, standing, thresholds.needed)
    proof a_clear_group_is_sound(survey, thresholds, whole)
    proof a_group_has_what_it_repeats(survey, group)
    return [whole]
  }

  labels = reading_in_force(survey, members, decisions, thresholds)
  parts = partition.by_label(members, labels)
  proof if standing != :settled { repeats_stay_put(survey, group, labels, parts) }
  entries_for(survey, group, parts, standing, thresholds.needed)
}

fn entries_for(
  survey: Survey,
  group: Size,
  parts: [Part],
  standing: Standing,
  needed: Needed,
) -> List<Entry> {
  claim every id: Size { times_listed(result, id) == appearances(parts, id) }

  parts.map(part => entry(survey, group, part, standing, needed))
}

pub fn standing_of(
  survey: Survey,
  members: Part,
  decisions: Decisions,
  thresholds: Thresholds,
) -> Standing {
  claim (result == :settled) == is_decided(members, decisions)
  claim if result != :settled {
    (result == :automatic) == is_a_clear_group(survey, thresholds, members)
  }

  if decision_on(members, decisions) is not none { return :settled }
  if doubt.is_clear(survey, members, thresholds) { :automatic } else { :pending }
}

// The reading that a group's entries follow: the scientist's, or else the likeliest.
pub fn reading_in_force(
  survey: Survey,
  members: Part,
  decisions: Decisions,
  thresholds: Thresholds,
) -> Reading {
  claim result.size == members.size
  claim if decision_on(members, decisions) is some(decided) { result == decided }
  claim if decision_on(members, decisions) is none {
    reading.parts_no_repeat(survey, members, result)
  }

  decision_on(members, decisions) else reading.offered(survey, members, thresholds)[0]
}

fn decision_on(members: Part, decisions: Decisions) -> Reading? {
  decided = try decisions.get(members)
  if decided.size == members.size { decided } else { none }
}

fn entry(survey: Survey, group: Size, members: Part, standing: Standing, needed: Needed) -> Entry {
  claim if not members.is_empty() { is_labeled_rightly(survey, needed, result) }

  marks = counting.marks(survey, members)
  are_independent = consensus.are_independent(survey.sources, marks)
  kind = kind_of(are_independent, marks.size, survey.references_in(members).size)
  outcome = if standing == :pending {
    Outcome.undecided
  } else {
    outcome_of(survey, members, needed)
  }

  Entry { group, members, standing, kind, outcome }
}

table kind_of(are_independent: Bool, marks: Int, references: Int) -> Kind {
  true | 0 | 1 => :unmatched
  true | _ | 0 => :unmatched
  true | _ | 1 => :matched
  _    | _ | _ => :blend
}

// What these sources are, if they're taken for one galaxy.
pub fn outcome_of(survey: Survey, members: Part, needed: Needed) -> Outcome {
  if not survey.references_in(members).is_empty() {
    return if counting.marks(survey, members).is_empty() { :unmarked } else { :known }
  }

  if counting.are_enough(survey, members, needed) { :new } else { :unconfirmed }
}
