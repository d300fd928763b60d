// The large panel, which shows one of several views of the field.
import widgets/tabs
import ./catalog_view { CatalogView }
import ./chance_view { ChanceCheck }
import ./offset_view { OffsetCheck }
import ./session
import ./sky_view { SkyToolbar, SkyView }
import ./volunteers_view { VolunteersCheck }

table Sheet | label: Str {
  sky       | "Sky"
  checks    | "Checks"
  entries   | "Entries"
}

pub view Workbench() {
  var sheet = Sheet.sky

  <section class="panel">
    <header>
      <tabs.Tabs
        id="sheets"
        aria-label="Views"
        items={Sheet.all}
        selected={@sheet}
        on.select={@sheet = value}
      >
        view label(each) { {each.label} }
      </tabs.Tabs>
      if @sheet == :sky { <SkyToolbar/> }
    </header>
    <tabs.Panel id="sheets" class="sheet">
      match @sheet {
        :sky => <SkyView/>
        :entries => <CatalogView/>
        :checks => <div class="checks">
          if session.has_volunteers { <VolunteersCheck/> }
          <OffsetCheck/>
          <ChanceCheck/>
        </div>
      }
    </tabs.Panel>
  </section>
}
