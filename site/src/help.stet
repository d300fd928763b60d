import widgets/dialog
import widgets/shortcuts
import ./commands

pub view Help(on.close) {
  <dialog.Dialog class="help" aria-label="How it works" on.close={on.close()}>
    <h2 tabindex="-1" autofocus>"Which galaxies are new?"</h2>
    <div class="parts">
      <ol>
        <li>
          <strong>"Line them up. "</strong>
          "The marks usually share an offset from the catalog. "
          "The page measures it and takes it off."
        </li>
        <li>
          <strong>"Weigh each pair. "</strong>
          "Distances are in σ, the two positions' uncertainties combined. "
          "A partner is plausible within 5σ, or inside either one's radius."
        </li>
        <li>
          <strong>"Settle the doubts. "</strong>
          "A close pair with nothing near it is matched, and a mark with nothing near it is new, "
          "unless it's outside the catalog, there's no offset yet, or the field is distorted. "
          "The rest wait for you. Blink to see what comes and goes."
        </li>
        <li>
          <strong>"Count the volunteers. "</strong>
          "If marks say who made them, those that different volunteers agree on count as one. "
          "A double click counts once. "
          "A galaxy that too few of them marked is unconfirmed, and not new."
        </li>
        <li>
          <strong>"Export. "</strong>
          "Every object is in exactly one match, blend or unmatched entry, "
          "and the file says how many matches to put down to luck."
        </li>
      </ol>
      <shortcuts.Sheet commands={commands.all} class="wide-only"/>
    </div>
    <footer><button on.click={on.close()}>"Close"</button></footer>
  </dialog.Dialog>
}
