// The field that's open, the scientist's work on it, and all that follows from those.
import router
import storage
import extra/undo
import ./chance
import ./combined { OffsetOrigin }
import ./consensus { Needed }
import ./distortion
import ./evidence { Evidence }
import ./field { Field }
import ./invent
import ./ledger
import ./old_work
import ./partition { Part }
import ./plane { Point }
import ./reading { Reading }
import ./saving { SavedField, SavedWork }
import ./source
import ./tally { Tally }
import ./thresholds { Thresholds }
import ./withdrawal
import ./work { SureSigmas, Work }

// This seed's field has every kind of doubt about neighbors in it.
const first_field = invent.invent(:wrap, 16)

const first_field_id = 0

live saved_field = storage.slot(
  "field",
  SavedField.of(first_field_id, first_field),
  shows_notice: false,
  on.outside_change: restore_field(),
)

live saved_work = storage.slot(
  "work",
  SavedWork.of(first_field_id, Work {}),
  shows_notice: false,
  on.outside_change: restore_work(),
)

// The vars are what count, so a field that's too large to save can still be worked on.
pub var field = @saved_field.value.field() else first_field

// A damaged field gives way to the first one, which mustn't inherit its id and so its decisions.
pub var field_id = if @field == first_field { first_field_id } else { @saved_field.value.id }
pub var work = restored(@saved_work.value, @field_id, @field)
var has_unsaved_work = false
var history = undo.History<Work>.new(max_steps: 200)

live is_field_saved = not @saved_field.has_failed and @saved_field.value.id == @field_id
pub live is_saved = not @saved_field.has_failed and not @has_unsaved_work

pub live decisions = @work.decisions
pub live sure_sigmas = @work.sure_sigmas
pub live needed = @work.volunteers_needed
pub live thresholds = Thresholds { sure_sigmas: @sure_sigmas, needed: @needed }
pub live keeps_old_groups = @work.keeps_old_groups
pub live can_undo = @history.can_undo()
pub live can_redo = @history.can_redo()

// This stands apart from the rest of the work, so that a decision doesn't start the search again.
live own_offset = @work.own_offset

pub live evidence = Evidence.of(@field, @keeps_old_groups)
pub live chart = @evidence.chart
pub live removed_offset = @evidence.removed_offset(@own_offset)

pub live offset_origin: OffsetOrigin = match (@work.own_offset, @evidence.poll.estimate) {
  (some(_), _) => :entered
  (none, some(_)) => :measured
  (none, none) => :not_found
}

live polled_distortion = distortion.find(@evidence.sources, @chart, @evidence.poll)

live shown_distortion = @polled_distortion
  else distortion.find_near(try @own_offset, @evidence.sources, @chart, @evidence.poll)

pub live flagged = @shown_distortion else @work.seen_distortion
live footing = distortion.footing(@flagged, @offset_origin != :not_found)

pub live survey = @evidence.survey(@field, @own_offset, @footing)
pub live trials = chance.run_trials(@survey)
pub live entries = ledger.entries(@survey, @decisions, @thresholds)
pub live tally = Tally.of(@entries)
pub live galaxies = combined.galaxies(@survey, @entries, @trials)
pub live chance_matches = @trials.expected_matches(@sure_sigmas)
pub live has_volunteers = source.names_volunteers(@field.sources)
pub live mark_count = @field.sources.count(it => it.is_mark())
pub live reference_count = @field.sources.size - @mark_count

// The groups that have been set aside and not yet settled.
pub live pending = Set.of(@entries.filter(it => it.standing == :pending).map(it => it.group))

task guard_unsaved_work {
  run while @has_unsaved_work

  await router.ask_before_leaving("Leave, and lose your work on this field?")
}

pub fn open(take next: Field) {
  @field = next
  @field_id = 1 + Random.below(1 << 48)
  @work = Work {}
  @has_unsaved_work = false
  @history.clear()
  @saved_field.set(SavedField.of(@field_id, @field))
  if @is_field_saved { @saved_work.set(SavedWork.of(@field_id, @work)) }
}

pub fn settle(members: Part, chosen: Reading) { change(it => it.decisions[members] = chosen) }

pub fn unsettle(members: Part) {
  change(it => it.decisions.retain((group, _) => group != members))
}

pub fn set_own_offset(step: Point?) -> Int { realign(it => it.own_offset = step) }

pub fn leave_repeats_out() -> Int { realign(it => it.keeps_old_groups = false) }

// Returns how many decisions that withdrew, which are in the same step for Undo.
fn realign(make_change: fn(edit Work)) -> Int {
  if not catch_up() { return 0 }
  decided = @decisions.size
  var changed = copy @work
  make_change(edit changed)
  if changed != @work {
    before = copy @survey
    @history.record(@work)
    @work = Work { ..changed, seen_distortion: @flagged }
    @work.decisions = withdrawal.surviving(@decisions, before, @survey, @sure_sigmas)
  }

  save_work()
  decided - @decisions.size
}

pub fn set_sure_sigmas(sigmas: SureSigmas) { change(it => it.sure_sigmas = sigmas) }

pub fn set_needed(count: Needed) { change(it => it.volunteers_needed = count) }

pub fn take_back() {
  if catch_up() and @history.undo(edit @work) { save_work() }
}

pub fn redo() {
  if catch_up() and @history.redo(edit @work) { save_work() }
}

fn change(make_change: fn(edit Work)) {
  if not catch_up() { return }
  @history.change(edit @work, it => make_change(edit it))
  save_work()
}

// Takes in what other tabs have saved, which a frozen tab doesn't hear of. Returns false if that
// opened another field.
pub fn catch_up() -> ignorable Bool {
  before = @field_id
  @saved_field.read_again()
  @saved_work.read_again()
  @field_id == before
}

fn save_work() {
  // The first field is saved once it's worked on, since a later version may open with another.
  if @field_id == first_field_id
      and (@saved_field.has_failed or @saved_field.found?.field() is none) {
    @saved_field.change(it => it = SavedField.of(first_field_id, first_field))
  }

  // Work is no use without its field, and would replace the work on the field that is saved.
  if @is_field_saved {
    // Unlike `set`, this won't write over what another tab saved while this one couldn't.
    latest = SavedWork.of(@field_id, @work)
    @saved_work.change(it => it = copy latest)
  }

  @has_unsaved_work = not @is_field_saved or @saved_work.has_failed
}

fn restored(saved: SavedWork, id: Int, of: Field) -> Work {
  if saved.knows_repeats { saved.work_on(id) } else { old_work.carried_over(saved.work_on(id), of) }
}

// The other tab couldn't see unsaved work, and so hasn't asked whether it may go.
fn restore_field() {
  if @has_unsaved_work { return }
  @field = @saved_field.value.field() else return
  @field_id = @saved_field.value.id
  @work = restored(@saved_work.value, @field_id, @field)
  @history.clear()
}

// The history goes, or Undo would erase what the other tab did.
fn restore_work() {
  if @saved_work.value.field_id != @field_id { return }
  @work = restored(@saved_work.value, @field_id, @field)
  @history.clear()
}
