// Carries over the work that was saved before repeats were left out.
//
// A decision belongs to a group's exact members. Leaving repeats out can change those, either by
// moving the measured offset a little or by parting what only a repeat had joined. Such work is
// given `keeps_old_groups`, under which the offset and the groups are found as if no mark were a
// repeat. In everything else, repeats still count for nothing.
import ./evidence { Evidence }
import ./field { Field }
import ./partition { Part }
import ./plane { Point }
import ./work { Work }

// The old offset and groups are kept only if a settled group would otherwise be lost.
pub fn carried_over(saved: Work, open: Field) -> Work {
  claim identical(result, Work { ..saved, keeps_old_groups: result.keeps_old_groups })

  if saved.decisions.is_empty() or open.without_repeats() == open { return saved }
  now = groups(open, saved.own_offset, keeps_old_groups: false)
  lost = saved.decisions.keys().filter(members => not now.has(members))
  if lost.is_empty() { return saved }
  before = groups(open, saved.own_offset, keeps_old_groups: true)
  Work { ..saved, keeps_old_groups: lost.any(members => before.has(members)) }
}

// The footing has no bearing on who is in a group.
fn groups(open: Field, own_offset: Point?, keeps_old_groups: Bool) -> Set<Part> {
  Set.of(Evidence.of(open, keeps_old_groups).survey(open, own_offset, :firm).groups)
}
