// The figures along the top of the page.
import ./session
import ./wording

pub view Summary() {
  live tally = session.tally

  <dl class="summary">
    <Figure label="New galaxies" figure={@tally.new.with_commas()} class="new">
      if session.pending.is_empty() { "not in the catalog" } else { "so far" }
    </Figure>
    if session.has_volunteers {
      <Figure label="Unconfirmed" figure={@tally.unconfirmed.with_commas()} class="unconfirmed">
        "too few volunteers"
      </Figure>
    }
    <Figure
      label="To review"
      figure={session.pending.size.with_commas()}
      class.pending={not session.pending.is_empty()}
    >
      if session.pending.size == 1 { "doubtful group" } else { "doubtful groups" }
    </Figure>
    <Figure label="Matched" figure={@tally.matched.with_commas()}>
      "and {@tally.blended.with_noun("known blend", "known blends")}"
    </Figure>
    <Figure label="Not marked" figure={@tally.unmarked.with_commas()}>"only in the catalog"</Figure>
    <Figure
      label={if session.offset_origin == :entered { "Your offset" } else { "Offset removed" }}
      figure={wording.arcseconds(session.removed_offset.length())}
    >
      {wording.step(session.removed_offset)}
    </Figure>
    <Figure label="Chance matches" figure="≈ {session.chance_matches.to_fixed(1)}">
      "expected by luck"
    </Figure>
  </dl>
}

view Figure(label: Str, figure: Str, children: view(), ...div) {
  <div ...>
    <dt>{label}</dt>
    <dd class="figure">{figure}</dd>
    <dd class="note">children()</dd>
  </div>
}
