// The group that's open for review, and the way through the queue.
import ./doubt { Doubt }
import ./ledger { Standing }
import ./partition { Part }
import ./reading { Reading }
import ./session
import ./viewing

// A group is held by one of its sources, so it stays open when a new offset regroups the field.
data Anchor { field_id: Int, source: Size }

// A reading that has been picked for these members, and not yet accepted.
data Draft { members: Part, reading: Reading }

pub data Case { group: Size, members: Part, standing: Standing, doubt: Doubt?, reading: Reading }

var anchor: Anchor? = none
var draft: Draft? = none

// Sorting by hand is slow work, so each group's latest stays on offer. The Int is the field's id.
var sorted_by_hand = Map<Int, Map<Part, Reading>>()

// The groups that were set aside or have been decided. Like doubts come together, in an order that
// settling doesn't change.
pub live queue = Set.of(session.entries.filter(it => it.standing != :automatic).map(it => it.group))
  .keys()
  .sorted_by(group => doubt_about(group).map(it => Int(it)) else Doubt.all.size)

pub live waiting_outside = session.pending.keys().count(group => doubt_about(group) == :outside)

pub live current: Case? = match @anchor {
  some(held) if held.field_id == session.field_id =>
    session.survey.groups.find_where(it => it.has(held.source)).map(group => case_of(group))
  else => none
}

// The reading that's on show. While it's being sorted by hand, its numbers may be in any order.
pub live chosen: Reading = match (@current, @draft) {
  (some(case), some(picked)) if picked.members == case.members => picked.reading
  else => @current?.reading else []
}

pub live proposed = reading.renumbered(@chosen)

pub live offered: List<Reading> = @current.map(case => offered_with_own(case)) else []

pub live can_accept =
  @current is some(case) and (case.standing == :pending or @proposed != case.reading)

pub fn case_of(group: Size) -> Case {
  members = session.survey.groups[group]
  Case {
    group,
    members,
    standing: ledger.standing_of(session.survey, members, session.decisions, session.thresholds),
    doubt: doubt_about(group),
    reading: ledger.reading_in_force(
      session.survey, members, session.decisions, session.thresholds,
    ),
  }
}

// The page's readings, and then any that she has sorted by hand.
fn offered_with_own(case: Case) -> List<Reading> {
  var readings = reading.offered(session.survey, case.members, session.thresholds)
  if @sorted_by_hand.get(session.field_id)?.get(case.members) is some(own)
      and not readings.has(own) {
    readings.push(own)
  }

  readings
}

fn doubt_about(group: Size) -> Doubt? {
  doubt.of(session.survey, session.survey.groups[group], session.thresholds)
}

pub fn open_source(id: Size) {
  @anchor = Anchor { field_id: session.field_id, source: id }
  @draft = none
  viewing.bring_into_view(id)
  Window.scroll_into_view("review")  // On a phone it's below the sky.
}

pub fn open(group: Size) { open_source(session.survey.groups[group][0]) }

pub fn close() { @anchor = none }

pub fn pick(take picked: Reading) {
  case = @current else return
  @draft = Draft { members: case.members, reading: picked }
}

pub fn pick_next() {
  if @offered.is_empty() { return }
  place = @offered.find(@proposed).map(here => (here + 1) % @offered.size) else 0
  pick(@offered[place])
}

// Moves one member to another galaxy, with its repeats.
pub fn move(place: Size, galaxy: Size) {
  case = @current else return
  var moved = @chosen
  moved[place] = galaxy
  for at, id in case.members {
    if session.survey.repeats.get(id) == case.members[place] { moved[at] = galaxy }
  }

  @sorted_by_hand.get_or_insert(session.field_id, Map())[case.members] = reading.renumbered(moved)
  pick(moved)
}

pub fn accept() {
  case = @current else return
  if not @can_accept { return }
  was_pending = case.standing == :pending
  session.settle(case.members, @proposed)
  @draft = none
  if was_pending { open_next_pending() }
}

// Drops the decision about the open group.
pub fn unsettle() {
  session.unsettle(@current?.members else return)
  @draft = none
}

// Goes round to any that were skipped, and back to the queue once none are left.
pub fn open_next_pending() {
  if others_in_turn().first_where(group => session.pending.has(group)) is some(group) {
    open(group)
  } else {
    close()
  }
}

pub fn open_next() {
  if others_in_turn().first() is some(group) { open(group) }
}

pub fn open_previous() {
  if others_in_turn().last() is some(group) { open(group) }
}

// The rest of the queue, from just after the open group round to just before it.
fn others_in_turn() -> List<Size> {
  case = @current else return @queue
  here = @queue.find(case.group) else return @queue
  @queue[here + 1..] + @queue[..here]
}

pub fn undo() {
  before = copy session.decisions
  session.take_back()
  show_change_from(before)
}

pub fn redo() {
  before = copy session.decisions
  session.redo()
  show_change_from(before)
}

// Opens the group whose decision has just changed, so that it doesn't change unseen.
fn show_change_from(before: ledger.Decisions) {
  for members in before.keys() + session.decisions.keys() {
    if before.get(members) != session.decisions.get(members) {
      return open_source(members.first() else continue)
    }
  }
}
