// Carries over the work that was saved before repeats were left out.
//
// A decision belongs to a group's exact members. Leaving repeats out can change those, either by
// moving the measured offset a little or by parting what only a repeat had joined.
import ./field { Field }
import ./offset
import ./partition { Part }
import ./plane { Point }
import ./survey { Survey }
import ./work { Work }

// The old offset and groups are kept only if a settled group would otherwise be lost.
pub fn carried_over(saved: Work, open: Field) -> Work {
  claim identical(result, Work { ..saved, keeps_old_groups: result.keeps_old_groups })

  if saved.decisions.is_empty() or open.without_repeats() == open { return saved }
  now = groups(open, saved.own_offset, false)
  lost = saved.decisions.keys().filter(members => not now.has(members))
  if lost.is_empty() { return saved }
  before = groups(open, saved.own_offset, true)
  Work { ..saved, keeps_old_groups: lost.any(members => before.has(members)) }
}

// What the offset and any distortion are measured from.
pub fn evidence(open: Field, keeps_old_groups: Bool) -> Field {
  if keeps_old_groups { open } else { open.without_repeats() }
}

// The footing has no bearing on who is in a group.
fn groups(open: Field, own_offset: Point?, keeps_old_groups: Bool) -> Set<Part> {
  measured = evidence(open, keeps_old_groups)
  chart = measured.chart()
  poll = offset.poll(measured.sources, chart)
  step = own_offset else poll.estimate?.step else Point {}
  Set.of(
    Survey(
      open.sources,
      chart,
      step,
      poll.error(),
      :firm,
      keeps_old_groups: keeps_old_groups,
    ).groups
  )
}
