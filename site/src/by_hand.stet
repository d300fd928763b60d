// Sorts a group's members into galaxies one at a time, for when no offered reading is right.
import ./partition { Part }
import ./review
import ./session
import ./sky
import ./wording

pub view ByHand(members: Part) {
  live galaxy_numbers = numbers_on_offer(review.chosen)

  <details>
    <summary>"Sort them by hand"</summary>
    <div class="members">
      for place, id in members key id row_height 38 {
        member = session.field.sources[id]
        number = review.chosen.get(place) else continue
        <label>
          <i class="dot {member.side.name}"></i>
          <span>
            {member.name} <small>" ± {wording.arcseconds(sky.in_arcseconds(member.sigma))}"</small>
            if member.volunteer is some(name) { <small>" by {name}"</small> }
            if session.survey.repeats.has(id) { <small>", a repeat"</small> }
          </span>
          <select
            aria-label="Galaxy of {member.name}"
            value={number}
            on.change={review.move(place, value)}
          >
            for option in @galaxy_numbers { <option value={option}>"Galaxy {option + 1}"</option> }
          </select>
        </label>
      }
    </div>
  </details>
}

// Those in use, and one more to split a galaxy with.
fn numbers_on_offer(chosen: [Size]) -> List<Size> {
  List.filled_by((chosen.max() else 0) + 2, number => number)
}
