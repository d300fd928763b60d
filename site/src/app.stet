import icons { Icon }
import widgets/dialog
import widgets/toasts
import widgets/tooltips
import ./case_view { CaseView }
import ./close_up_view { GlowGradients }
import ./commands
import ./exporting
import ./field_buttons { InventMenu, LoadButton }
import ./help { Help }
import ./offset_view { DistortionWarning, OffsetWarning }
import ./queue_view { Queue }
import ./review
import ./session
import ./summary { Summary }
import ./workbench { Workbench }

// The ledger lets a decided group off its rules, so Accept has to be the only way to decide one.
claim never uses session.settle except [review.accept]
claim never uses review.accept except [commands.press, case_view.Actions]

view Page() {
  <div class="app dark" on.keydown={commands.press(event)}>
    <Masthead/>
    <Summary/>
    <DistortionWarning/>
    <OffsetWarning/>
    <OutlineWarning/>
    if not session.is_saved {
      <p class="alert warning" role="alert">
        "This browser can't keep your work on this field. Export before you leave the page."
      </p>
    }
    <main class="workspace">
      <Workbench/>
      <aside id="review" class="panel" aria-label="Review" tabindex="-1">
        if review.current is some(case) { <CaseView case={case}/> } else { <Queue/> }
      </aside>
    </main>
    if commands.shows_help { <Help on.close={commands.show_help(false)}/> }
    <GlowGradients/>
    <dialog.ConfirmDialog/>
    <toasts.ToastList/>
    <tooltips.Tooltips/>
  </div>
}

view OutlineWarning() {
  noun = if session.has_volunteers { "group" } else { "mark" }

  if review.waiting_outside > 0 {
    <p class="alert warning" role="status">
      "{review.waiting_outside.with_noun("{noun} waits", "{noun}s wait")} for review "
      "outside the catalog's outline, where even a known galaxy wouldn't be listed."
    </p>
  }
}

view Masthead() {
  <header class="masthead">
    <div class="emblem"><i class="dot reference"></i><i class="dot mark"></i></div>
    <hgroup>
      <h1>"Galaxy Marks, Cross Matched"</h1>
      <p>
        "{session.field.title}{if session.field.answers is none { "" } else { " (invented)" }} · "
        "{session.mark_count.with_noun("mark", "marks")} · "
        {session.reference_count.with_noun("catalog galaxy", "catalog galaxies")}
      </p>
    </hgroup>
    <div class="history">
      <IconButton label="Undo" disabled={not session.can_undo} on.click={review.undo()}>
        <Icon name={icons.undo_2}/>
      </IconButton>
      <IconButton label="Redo" disabled={not session.can_redo} on.click={review.redo()}>
        <Icon name={icons.redo_2}/>
      </IconButton>
      <IconButton label="How it works" on.click={commands.show_help(true)}>
        <Icon name={icons.info}/>
      </IconButton>
    </div>
    <div class="files">
      <InventMenu/>
      <LoadButton/>
      <button on.click={exporting.download()}><Icon name={icons.download}/>"Export"</button>
    </div>
  </header>
}

view IconButton(label: Str, children: view(), ...button) {
  <button class="ghost icon" aria-label={label} data-tip={label} ...>children()</button>
}
