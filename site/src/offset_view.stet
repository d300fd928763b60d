// The evidence for the offset, and a way to overrule it.
import ./camera { Camera }
import ./describing
import ./plane { Point }
import ./session
import ./statistics
import ./wording

const plot_size = 300.0
const most_dots = 1500

type Arcseconds = F64 where -3600.0 <= it <= 3600.0, "Give up to 3600 arcseconds either way."

// How many decisions went when this offset was chosen.
data Withdrawn { field_id: Int, offset: Point?, keeps_old_groups: Bool, count: Int }

var withdrawn: Withdrawn? = none

fn note_withdrawn(count: Int) {
  @withdrawn = Withdrawn {
    field_id: session.field_id,
    offset: session.work.own_offset,
    keeps_old_groups: session.keeps_old_groups,
    count,
  }
}

fn change_offset(step: Point?) { note_withdrawn(session.set_own_offset(step)) }

pub view OffsetCheck() {
  <section class="check offset">
    <h2>"The shared offset"</h2>
    <p class="muted">
      "Each dot is the step from a catalog galaxy to a nearby mark. Wrong pairs scatter, "
      "and right ones pile up at the offset."
    </p>
    <VotePlot/>
    <p class="finding">
      if session.evidence.poll.estimate is some(estimate) {
        <strong>{wording.step(estimate.step)}</strong>
        ", give or take {wording.arcseconds(estimate.error)}, "
        "from {estimate.supporters.size.with_commas()} pairs."
      } else {
        "No pile stands out from the scatter."
      }
      if session.field.answers is some(answers) {
        " The field was invented with {wording.step(answers.offset)}."
      }
    </p>
    if session.keeps_old_groups { <OldGroupsNotice/> }
    <WithdrawalNotice/>
    <OwnOffset key={(session.field_id, wording.step(session.removed_offset))}/>
  </section>
}

view OldGroupsNotice() {
  <p class="old-groups">
    "Repeats still count in this offset and in who is grouped with whom, since leaving them out "
    "would change a group that you had settled. "
    <button class="link" on.click={note_withdrawn(session.leave_repeats_out())}>
      "Leave repeats out"
    </button>
  </p>
}

// It stays for as long as its offset does, so Undo takes it away.
view WithdrawalNotice() {
  last = @withdrawn else return
  is_current = last.field_id == session.field_id
    and last.offset == session.work.own_offset
    and last.keeps_old_groups == session.keeps_old_groups
  overtaken = if session.has_volunteers {
    "what you called new or unconfirmed"
  } else {
    "a mark that you called new"
  }

  if is_current and last.count > 0 {
    <p class="alert warning" role="alert">
      "{last.count.with_noun("decision was", "decisions were")} withdrawn, since this offset puts "
      "a catalog galaxy within your limit of {overtaken}."
    </p>
  }
}

view VotePlot() {
  live radius = session.evidence.poll.search_radius
  live lens = Camera.around([Point {}], 1.12 * @radius, plot_size, plot_size)
  live dots =
    statistics.spread(session.evidence.poll.shown(), most_dots).map(vote => @lens.pixel(vote.step))
  live removed = @lens.pixel(session.removed_offset)
  middle = plot_size / 2.0

  <svg
    class="plot"
    viewBox="0 0 {plot_size} {plot_size}"
    role="img"
    aria-label="The steps from catalog galaxies to marks"
  >
    <circle class="search" cx={middle} cy={middle} r={@radius * @lens.scale}/>
    <path class="axis" d="M{middle} 16V{plot_size - 16.0}M16 {middle}H{plot_size - 16.0}"/>
    <text x={middle} y="10">"N"</text>
    <text x="7" y={middle + 3.5}>"E"</text>
    <text x={middle} y={plot_size - 3.0}>{wording.arcseconds(@radius, places: 0)}</text>
    for place, dot in @dots key place { <circle class="vote" cx={dot.x} cy={dot.y} r="1.1"/> }
    <circle class="removed" cx={@removed.x} cy={@removed.y} r="11"/>
  </svg>
}

view OwnOffset() {
  var east: Arcseconds? = Arcseconds.of(session.removed_offset.east.round_to(2))
  var north: Arcseconds? = Arcseconds.of(session.removed_offset.north.round_to(2))

  fn apply() {
    change_offset(Point { east: @east else return, north: @north else return })
  }

  <form on.submit={apply()}>
    <label>"East, in arcseconds" <input required value={edit @east}/></label>
    <label>"North, in arcseconds" <input required value={edit @north}/></label>
    <button disabled={@east is none or @north is none}>"Use this"</button>
  </form>
  if session.offset_origin == :entered {
    <button class="link" on.click={change_offset(none)}>"Go back to the estimate"</button>
  }
}

fn lone_noun() -> Str {
  if session.has_volunteers { "consensus of enough volunteers" } else { "mark" }
}

// Without an offset, every mark may have missed its partner.
pub view OffsetWarning() {
  if session.offset_origin == :not_found {
    <p class="alert warning" role="alert">
      "No shared offset could be measured, so none was removed, "
      "and each {lone_noun()} with nothing near it waits for review, since it may only be shifted. "
      "Check that both files cover the same patch of sky, or enter the offset under Checks."
    </p>
  }
}

pub view DistortionWarning() {
  if session.flagged is some(found) {
    <p class="alert warning" role="alert">
      "The marks are {describing.distortion_of(found)} against the catalog. "
      "No offset can mend that, so each {lone_noun()} with nothing near it waits for review."
    </p>
  }
}
