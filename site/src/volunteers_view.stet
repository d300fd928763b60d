// How many volunteers a new galaxy needs.
import ./session

pub view VolunteersCheck() {
  <section class="check volunteers">
    <label>
      "Volunteers that a new galaxy needs"
      <input
        type="number"
        min="1"
        max="100"
        required
        value={session.needed}
        on.change={session.set_needed(value)}
      />
    </label>
    <p class="muted">"With fewer it's unconfirmed. One is enough for a catalog galaxy."</p>
  </section>
}
