// One group, with the ways to read it.
import icons { Icon }
import ./by_hand { ByHand }
import ./close_up_view { CloseUp }
import ./counting
import ./describing
import ./ledger
import ./partition
import ./placing
import ./reading { Reading }
import ./review { Case }
import ./session
import ./wording

pub view CaseView(case: Case) {
  live galaxies = partition.by_label(case.members, review.chosen)
  live counted = counting.members(session.survey, case.members).size
  live is_decidable = @counted > 1 or case.standing != :automatic

  <Heading case={case}/>
  <div class="body" key={case.members}>
    <CloseUp members={case.members} galaxies={@galaxies} shows_shift={case.doubt == :unshifted}/>
    <p class="explanation">{explanation(case)}</p>
    if @counted < case.members.size {
      <p class="explanation">
        "{(case.members.size - @counted).with_noun("repeated click isn't", "repeated clicks aren't")} counted."
      </p>
    }
    if @is_decidable {
      <fieldset aria-label="What is it?">
        for place, each in review.offered key place { <Choice case={case} offer={each}/> }
        if not review.offered.has(review.proposed) { <Choice case={case} offer={review.proposed}/> }
      </fieldset>
    }
    if @counted > 2 { <ByHand members={case.members}/> }
  </div>
  if @is_decidable { <Actions case={case}/> }
}

fn title(case: Case) -> Text {
  case.doubt?.title else describing.headline(
    session.survey,
    partition.by_label(case.members, case.reading),
    session.needed,
  )
}

fn explanation(case: Case) -> Text {
  if case.doubt is some(doubt) { return doubt.explanation }
  are_several = counting.marks(session.survey, case.members).size > 1
  marked = if are_several { "these marks" } else { "this mark" }
  match ledger.outcome_of(session.survey, case.members, session.needed) {
    :known if are_several => "The volunteers agree, their mean is within your limit of the galaxy, and nothing else is close."
    :known => "These two agree within their uncertainties, and nothing else is close."
    :new => "No catalog galaxy could be {marked}, with the offset removed or without."
    :unconfirmed =>
      "No catalog galaxy could be {marked}, but a new galaxy needs {session.needed} volunteers."
    else => "This galaxy is in the catalog, and nobody marked it."
  }
}

view Heading(case: Case) {
  <header>
    <button class="ghost icon" aria-label="Back to the queue" on.click={review.close()}>
      <Icon name={icons.arrow_left}/>
    </button>
    <hgroup>
      <h2>{title(case)}</h2>
      <p>
        {wording.position(
          placing.center(session.survey, counting.measured(session.survey, case.members)).0
        )}
      </p>
    </hgroup>
    if review.queue.find(case.group) is some(place) {
      <button
        class="ghost icon small"
        aria-label="Previous group"
        on.click={review.open_previous()}
      >
        <Icon name={icons.chevron_left}/>
      </button>
      <span class="place">"{place + 1} of {review.queue.size}"</span>
      <button class="ghost icon small" aria-label="Next group" on.click={review.open_next()}>
        <Icon name={icons.chevron_right}/>
      </button>
    }
  </header>
}

view Choice(case: Case, offer: Reading) {
  live galaxies = partition.by_label(case.members, offer)

  <label class="choice">
    <input
      type="radio"
      name="reading"
      checked={review.proposed == offer}
      on.change={review.pick(offer)}
    />
    <span>
      <strong>{describing.headline(session.survey, @galaxies, session.needed)}</strong>
      <small>{describing.detail(session.survey, @galaxies, session.needed)}</small>
    </span>
  </label>
}

pub view Actions(case: Case) {
  <footer>
    <span class="standing {case.standing.name}">{case.standing.label}</span>
    if case.standing == :settled {
      <button class="ghost" on.click={review.unsettle()}>"Unsettle"</button>
    }
    // Accepting opens the next group. A double click or a held key mustn't accept that unseen.
    <button
      class="primary"
      disabled={not review.can_accept}
      on.click={if event.click_count <= 1 { review.accept() }}
      on.keydown={if event.repeat and event.key == "Enter" { event.prevent_default() }}
    >
      "Accept"
    </button>
  </footer>
}
