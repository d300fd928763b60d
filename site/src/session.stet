// The field that's open, the scientist's work on it, and all that follows from those.
import extra/undo
import ./chance
import ./field { Field }
import ./invent
import ./ledger
import ./offset
import ./partition { Part }
import ./plane { Point }
import ./reading { Reading }
import ./survey { Survey }
import ./tally { Tally }
import ./work { Work }

// This seed's field has every kind of doubt in it.
const first_field = invent.invent(:wrap, 16)

pub var field = first_field
var work = Work {}
var history = undo.History<Work>.new(max_steps: 200)

// This changes whenever another field is opened.
pub var field_id = 0

pub live decisions = @work.decisions
pub live sure_sigmas = @work.sure_sigmas
pub live can_undo = @history.can_undo()
pub live can_redo = @history.can_redo()

pub live chart = @field.chart()
pub live poll = offset.poll(@field.sources, @chart)
pub live removed_offset = @poll.estimate?.step else Point {}
pub live survey = Survey(@field.sources, @chart, @removed_offset)
pub live trials = chance.run_trials(@survey)
pub live entries = ledger.entries(@survey, @decisions, @sure_sigmas)
pub live tally = Tally.of(@entries)
pub live mark_count = @field.sources.count(it => it.is_mark())
pub live reference_count = @field.sources.size - @mark_count

// The groups that have been set aside and not yet settled.
pub live pending = Set.of(@entries.filter(it => it.standing == :pending).map(it => it.group))

pub fn open(take next: Field) {
  @field = next
  @field_id += 1
  @work = Work {}
  @history.clear()
}

pub fn settle(members: Part, chosen: Reading) { change(it => it.decisions[members] = chosen) }

pub fn unsettle(members: Part) {
  change(it => it.decisions.retain((group, _) => group != members))
}

pub fn take_back() { @history.undo(edit @work) }

pub fn redo() { @history.redo(edit @work) }

fn change(make_change: fn(edit Work)) { @history.change(edit @work, it => make_change(edit it)) }
