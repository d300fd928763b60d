// The group that's open for review, and the way through the queue.
import ./doubt { Doubt }
import ./ledger { Standing }
import ./partition { Part }
import ./reading { Reading }
import ./session

// A group is held by one of its sources, so it stays open when a new offset regroups the field.
data Anchor { field_id: Int, source: Size }

// A reading that has been picked for these members, and not yet accepted.
data Draft { members: Part, reading: Reading }

pub data Case { group: Size, members: Part, standing: Standing, doubt: Doubt?, reading: Reading }

var anchor: Anchor? = none
var draft: Draft? = none

// The groups that were set aside or have been decided, in a steady order.
pub live queue =
  Set.of(session.entries.filter(it => it.standing != :automatic).map(it => it.group)).keys()

pub live current: Case? = match @anchor {
  some(held) if held.field_id == session.field_id =>
    session.survey.groups.find_where(it => it.has(held.source)).map(group => case_of(group))
  else => none
}

// The reading that Accept would record.
pub live chosen: Reading = match (@current, @draft) {
  (some(case), some(picked)) if picked.members == case.members => picked.reading
  else => @current?.reading else []
}

pub fn case_of(group: Size) -> Case {
  members = session.survey.groups[group]
  Case {
    group,
    members,
    standing: ledger.standing_of(session.survey, members, session.decisions, session.sure_sigmas),
    doubt: ledger.doubt_about(session.survey, members, session.sure_sigmas),
    reading: ledger.reading_of(session.survey, members, session.decisions, session.sure_sigmas),
  }
}

pub fn open_source(id: Size) {
  @anchor = Anchor { field_id: session.field_id, source: id }
  @draft = none
}

pub fn open(group: Size) { open_source(session.survey.groups[group][0]) }

pub fn close() { @anchor = none }

pub fn pick(take picked: Reading) {
  case = @current else return
  @draft = Draft { members: case.members, reading: picked }
}

pub fn accept() {
  case = @current else return
  was_pending = case.standing == :pending
  session.settle(case.members, reading.renumbered(@chosen))
  @draft = none
  if was_pending { open_next_pending() }
}

// Goes round to any that were skipped, and back to the queue once none are left.
pub fn open_next_pending() {
  waiting = @queue.filter(group => session.pending.has(group))
  if following(waiting) is some(group) { open(group) } else { close() }
}

pub fn open_next() {
  if following(@queue) is some(group) { open(group) }
}

pub fn open_previous() {
  here = @current?.group else 0
  if (@queue.last_where(group => group < here) else @queue.last()) is some(group) { open(group) }
}

fn following(groups: [Size]) -> Size? {
  here: Int = @current?.group else -1
  groups.first_where(group => group > here) else groups.first()
}
