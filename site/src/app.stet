import icons { Icon }
import widgets/dialog
import widgets/toasts
import widgets/tooltips
import ./case_view { CaseView }
import ./close_up_view { GlowGradients }
import ./exporting
import ./field_buttons { InventMenu, LoadButton }
import ./offset_view { OffsetWarning }
import ./queue_view { Queue }
import ./review
import ./session
import ./summary { Summary }
import ./workbench { Workbench }

view Page() {
  <div class="app dark">
    <Masthead/>
    <Summary/>
    <OffsetWarning/>
    <main class="workspace">
      <Workbench/>
      <aside id="review" class="panel" aria-label="Review" tabindex="-1">
        if review.current is some(case) { <CaseView case={case}/> } else { <Queue/> }
      </aside>
    </main>
    <GlowGradients/>
    <dialog.ConfirmDialog/>
    <toasts.ToastList/>
    <tooltips.Tooltips/>
  </div>
}

view Masthead() {
  <header class="masthead">
    <div class="emblem"><i class="dot reference"></i><i class="dot mark"></i></div>
    <hgroup>
      <h1>"Galaxy Marks, Cross Matched"</h1>
      <p>
        "{session.field.title}{if session.field.answers is none { "" } else { " (invented)" }} · "
        "{session.mark_count.with_noun("mark", "marks")} · "
        {session.reference_count.with_noun("catalog galaxy", "catalog galaxies")}
      </p>
    </hgroup>
    <div class="row">
      <button
        class="ghost icon"
        aria-label="Undo"
        data-tip="Undo"
        disabled={not session.can_undo}
        on.click={review.undo()}
      >
        <Icon name={icons.undo_2}/>
      </button>
      <button
        class="ghost icon"
        aria-label="Redo"
        data-tip="Redo"
        disabled={not session.can_redo}
        on.click={review.redo()}
      >
        <Icon name={icons.redo_2}/>
      </button>
      <InventMenu/>
      <LoadButton/>
      <button on.click={exporting.download()}><Icon name={icons.download}/>"Export"</button>
    </div>
  </header>
}
