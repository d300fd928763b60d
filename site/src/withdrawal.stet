// Takes back the decisions that a change of offset has overtaken.
import ./counting
import ./finder { could_be_one }
import ./ledger { Decisions }
import ./partition { Part }
import ./reading { Reading }
import ./survey { Survey }

// The two surveys are of one field, before and after the change. A decision whose group is broken
// up for now is judged too, or it would come back with its group.
pub fn surviving(
  decisions: Decisions,
  before: Survey,
  after: Survey,
  sure_sigmas: F64,
) -> Decisions {
  claim every members, decided in decisions {
    result.has(members) != is_withdrawn(members, decided, before, after, sure_sigmas)
  }

  claim every members, decided in result { decisions.get(members) == decided }

  var kept: Decisions = Map()
  for members, decided in decisions {
    invariant every group, chosen in decisions {
      kept.has(group)
        == (not _rest.has(group) and not is_withdrawn(group, chosen, before, after, sure_sigmas))
    }

    if must_go(members, decided, before, after, sure_sigmas) { continue }
    if must_go_for_a_mean(members, decided, before, after, sure_sigmas) { continue }
    kept[members] = decided
  }

  kept
}

spec fn is_withdrawn(
  members: Part,
  decided: Reading,
  before: Survey,
  after: Survey,
  sure_sigmas: F64,
) -> Bool {
  is_overtaken(members, decided, before, after, sure_sigmas)
    or is_a_mean_overtaken(members, decided, before, after, sure_sigmas)
}

fn must_go(
  members: Part,
  decided: Reading,
  before: Survey,
  after: Survey,
  sure_sigmas: F64,
) -> Bool {
  claim result == is_overtaken(members, decided, before, after, sure_sigmas)

  // Saved decisions may be damaged, and then have the wrong size or members that aren't there.
  if decided.size != members.size { return false }
  var known = Set<Size>()
  for at, id in members {
    invariant every galaxy: Size {
      known.has(galaxy) == any done in 0..at {
        decided[done] == galaxy and after.sources.get(members[done])?.side == :reference
      }
    }

    if after.sources.get(id)?.side == :reference { known.add(decided[at]) }
  }

  for at, mark in members {
    if mark >= after.sources.size or after.repeats.has(mark) or known.has(decided[at]) { continue }
    for galaxy in after.partners[mark] {
      is_within = after.sigmas(mark, galaxy) <= sure_sigmas
      if is_within and not before.sigmas(mark, galaxy) <= sure_sigmas { return true }
    }
  }

  false
}

// Whether a mark that's called new or unconfirmed has come within the limit of a catalog galaxy.
// A repeat's earlier mark is judged in its place.
spec fn is_overtaken(
  members: Part,
  decided: Reading,
  before: Survey,
  after: Survey,
  sure_sigmas: F64,
) -> Bool {
  decided.size == members.size and any at, mark in members {
    mark < after.sources.size
      and not after.repeats.has(mark)
      and is_called_new(members, decided, after, at)
      and any galaxy in after.partners[mark] {
        after.sigmas(mark, galaxy) <= sure_sigmas and not before.sigmas(mark, galaxy) <= sure_sigmas
      }
  }
}

// Whether no reference is put with this member.
spec fn is_called_new(members: Part, decided: Reading, survey: Survey, at: Size) -> Bool {
  every other, id in members {
    decided.get(other) != decided.get(at) or survey.sources.get(id)?.side != :reference
  }
}

fn must_go_for_a_mean(
  members: Part,
  decided: Reading,
  before: Survey,
  after: Survey,
  sure_sigmas: F64,
) -> Bool {
  claim result == is_a_mean_overtaken(members, decided, before, after, sure_sigmas)

  if decided.size != members.size { return false }
  for part in partition.by_label(members, decided) {
    marks = counting.members(after, part)
    if marks.size < 2 or not marks.all(id => is_a_volunteers_mark(after, id)) { continue }

    // Marks that lie round a galaxy can have their mean on it, though it's no partner of theirs.
    mean = after.mean(marks)
    for galaxy, listed in after.sources {
      if listed.is_mark() or not could_be_one(mean, mean.position, listed) { continue }
      is_within = after.mean_sigmas(marks, galaxy) <= sure_sigmas
      if is_within and not before.mean_sigmas(marks, galaxy) <= sure_sigmas { return true }
    }
  }

  false
}

fn is_a_volunteers_mark(survey: Survey, id: Size) -> Bool {
  survey.sources.get(id) is some(it) and it.is_mark() and it.volunteer is not none
}

// Whether an entry that has only volunteers' marks has had its mean come within the limit of a
// catalog galaxy.
spec fn is_a_mean_overtaken(
  members: Part,
  decided: Reading,
  before: Survey,
  after: Survey,
  sure_sigmas: F64,
) -> Bool {
  decided.size == members.size and any part in partition.by_label(members, decided) {
    marks = counting.members(after, part)
    are_signed = every id in marks {
      after.sources.get(id)?.side == :mark and after.sources.get(id)?.volunteer is not none
    }

    marks.size > 1 and are_signed and any galaxy, listed in after.sources {
      listed.side == :reference
        and could_be_one(after.mean(marks), after.mean(marks).position, listed)
        and after.mean_sigmas(marks, galaxy) <= sure_sigmas
        and not before.mean_sigmas(marks, galaxy) <= sure_sigmas
    }
  }
}
