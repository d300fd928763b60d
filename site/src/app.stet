import ./case_view { CaseView }
import ./close_up_view { GlowGradients }
import ./field_buttons { InventMenu, LoadButton }
import ./queue_view { Queue }
import ./review
import ./session
import ./sky_view { SkyView }
import ./summary { Summary }

view Page() {
  <div class="app dark">
    <Masthead/>
    <Summary/>
    <main class="workspace">
      <section class="panel"><SkyView/></section>
      <aside id="review" class="panel" aria-label="Review" tabindex="-1">
        if review.current is some(case) { <CaseView case={case}/> } else { <Queue/> }
      </aside>
    </main>
    <GlowGradients/>
  </div>
}

view Masthead() {
  <header class="masthead">
    <div class="emblem"><i class="dot reference"></i><i class="dot mark"></i></div>
    <hgroup>
      <h1>"Galaxy Marks, Cross Matched"</h1>
      <p>
        "{session.field.title}{if session.field.answers is none { "" } else { " (invented)" }} · "
        "{session.mark_count.with_noun("mark", "marks")} · "
        {session.reference_count.with_noun("catalog galaxy", "catalog galaxies")}
      </p>
    </hgroup>
    <div class="row"><InventMenu/><LoadButton/></div>
  </header>
}
