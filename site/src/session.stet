// The field that's open, the scientist's work on it, and all that follows from those.
import ./chance
import ./field { Field }
import ./invent
import ./ledger { Decisions }
import ./offset
import ./partition { Part }
import ./plane { Point }
import ./reading { Reading }
import ./survey { Survey }
import ./tally { Tally }

// This seed's field has every kind of doubt in it.
const first_field = invent.invent(:wrap, 16)

pub var field = first_field
pub var decisions: Decisions = Map()
pub var sure_sigmas = 3.0

// This changes whenever another field is opened.
pub var field_id = 0

pub live chart = @field.chart()
pub live poll = offset.poll(@field.sources, @chart)
pub live removed_offset = @poll.estimate?.step else Point {}
pub live survey = Survey(@field.sources, @chart, @removed_offset)
pub live trials = chance.run_trials(@survey)
pub live entries = ledger.entries(@survey, @decisions, @sure_sigmas)
pub live tally = Tally.of(@entries)
pub live mark_count = @field.sources.count(it => it.is_mark())
pub live reference_count = @field.sources.size - @mark_count

// The groups that have been set aside and not yet settled.
pub live pending = Set.of(@entries.filter(it => it.standing == :pending).map(it => it.group))

pub fn open(take next: Field) {
  @field = next
  @field_id += 1
  @decisions = Map()
}

pub fn settle(members: Part, take chosen: Reading) { @decisions[members] = chosen }
