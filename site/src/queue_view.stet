// The list of groups that were set aside.
import icons { Icon }
import ./close_up_view { Thumbnail }
import ./describing
import ./partition
import ./review
import ./session

pub view Queue() {
  live total = review.queue.size
  live settled = @total - session.pending.size

  <header>
    <div class="row">
      <hgroup>
        <h2>"Set aside for review"</h2>
        <p>
          if @total == 0 { "Nothing is in doubt." } else { "{@settled} of {@total} settled" }
        </p>
      </hgroup>
      if not session.pending.is_empty() {
        <button class="primary end" on.click={review.open_next_pending()}>
          if @settled == 0 { "Start" } else { "Continue" }
        </button>
      }
    </div>
    if @total > 0 {
      <progress aria-label="Groups settled" value={@settled} max={@total}></progress>
    }
    if session.pending.is_empty() { <Conclusion/> }
  </header>
  <ul class="queue">
    for group in review.queue row_height 62 { <QueueRow group={group}/> }
  </ul>
}

view Conclusion() {
  <p class="conclusion">
    <strong>"This field has {session.tally.new.with_noun("new galaxy", "new galaxies")}."</strong>
    if session.field.answers is some(answers) { " It was invented with {answers.new_galaxies}." }
  </p>
}

view QueueRow(group: Size) {
  live case = review.case_of(group)
  live names = describing.members(session.survey, @case.members)

  <li>
    <button class="plain" aria-label="Review {@names}" on.click={review.open(group)}>
      <Thumbnail members={@case.members}/>
      <span class="words">
        <strong>
          if @case.standing == :pending and @case.doubt is some(doubt) {
            {doubt.title}
          } else {
            {
              describing.headline(
                session.survey,
                partition.by_label(@case.members, @case.reading),
                session.needed,
              )
            }
          }
        </strong>
        <small>{@names}</small>
      </span>
      if @case.standing == :settled {
        <span class="done"><Icon name={icons.check}/>"Settled"</span>
      } else {
        <Icon name={icons.chevron_right}/>
      }
    </button>
  </li>
}
