// The steps from a field to its survey. The page and old_work.stet both take them from here, so
// they always come to the same groups.
import ./field { Field }
import ./offset { Poll }
import ./plane { Plane, Point }
import ./source { Source }
import ./survey { Footing, Survey }

// The sources that the offset and any distortion are measured from, and their poll on this chart.
// It's slow to work out, and no decision or entered offset changes it.
pub data Evidence { keeps_old_groups: Bool, sources: List<Source>, chart: Plane, poll: Poll }

pub fn Evidence.of(open: Field, keeps_old_groups: Bool) -> Evidence {
  var counted = if keeps_old_groups { copy open } else { open.without_repeats() }
  chart = counted.chart()
  poll = offset.poll(counted.sources, chart)
  Evidence { keeps_old_groups, sources: take counted.sources, chart, poll }
}

pub fn Evidence.removed_offset(self, own_offset: Point?) -> Point {
  own_offset else @poll.estimate?.step else Point {}
}

// `open` is the field that this evidence is of. The survey has all its sources, even the repeats.
pub fn Evidence.survey(self, open: Field, own_offset: Point?, footing: Footing) -> Survey {
  step = @removed_offset(own_offset)
  Survey(open.sources, @chart, step, @poll.error(), footing, keeps_old_groups: @keeps_old_groups)
}
