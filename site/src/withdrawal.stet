// Takes back the decisions that a change of offset has overtaken.
import ./ledger { Decisions }
import ./partition { Part }
import ./reading { Reading }
import ./survey { Survey }

// The two surveys are of one field, before and after the change. A decision whose group is broken
// up for now is judged too, or it would come back with its group.
pub fn surviving(
  decisions: Decisions,
  before: Survey,
  after: Survey,
  sure_sigmas: F64,
) -> Decisions {
  claim every members, decided in decisions {
    result.has(members) != is_overtaken(members, decided, before, after, sure_sigmas)
  }

  claim every members, decided in result { decisions.get(members) == decided }

  decisions
}

// Whether a mark that's called new has come within the limit of a catalog galaxy.
spec fn is_overtaken(
  members: Part,
  decided: Reading,
  before: Survey,
  after: Survey,
  sure_sigmas: F64,
) -> Bool {
  decided.size == members.size and any at, mark in members {
    mark < after.sources.size
      and is_called_new(members, decided, after, at)
      and any galaxy in after.partners[mark] {
        after.sigmas(mark, galaxy) <= sure_sigmas and not before.sigmas(mark, galaxy) <= sure_sigmas
      }
  }
}

// Whether no reference is put with this member.
spec fn is_called_new(members: Part, decided: Reading, survey: Survey, at: Size) -> Bool {
  every other, id in members {
    decided.get(other) != decided.get(at) or survey.sources.get(id)?.side != :reference
  }
}
