// How many volunteers a new galaxy needs, and how often they clicked twice.
import ./session

pub view VolunteersCheck() {
  <section class="check volunteers">
    <label>
      "Volunteers that a new galaxy needs"
      <input
        type="number"
        min="1"
        max="100"
        required
        value={session.needed}
        on.change={session.set_needed(value)}
      />
    </label>
    <p class="muted">"With fewer it's unconfirmed. One is enough for a catalog galaxy."</p>
    <RepeatCount/>
  </section>
}

view RepeatCount() {
  count = session.survey.repeats.size

  if count > 0 {
    <p class="repeats">
      <strong>{count.with_noun("mark is a repeat", "marks are repeats")}</strong>
      ". Where a volunteer clicked again within half a sigma, the earlier mark stands for both."
    </p>
  }
}
