// Places shared food waste bins around an apartment complex.
import widgets/dialog
import widgets/toasts
import widgets/tooltips
import ./agenda
import ./inspector { Inspector }
import ./keys
import ./legend { Legend }
import ./map { MapView }
import ./periods { Periods }
import ./project
import ./sample { sample }
import ./selection
import ./side_panel { SidePanel }
import ./toolbar { Toolbar }
import ./tools
import ./top_bar { TopBar }

// A period's figures and marks go with it, so it's only removed in the place that asks first.
claim never uses Periods.remove except [agenda.remove]

view Page() {
  live is_sample = project.complex == sample()

  <div class="app" on.keydown={keys.press_on_page(event)}>
    <TopBar/>
    <main>
      <section class="board" aria-label="Drawing">
        if project.storage_trouble is some(trouble) {
          <p class="note danger" role="alert">{trouble}</p>
        }
        <Toolbar/>
        <MapView shows_period={side_panel.topic == :periods}/>
        <p class="hint">{tools.tool.hint}</p>
        if selection.thing is some(thing) {
          <Inspector key={thing} thing={thing}/>
        } else {
          <Legend/>
          if @is_sample { <Welcome/> }
        }
      </section>
      <SidePanel/>
    </main>
    <dialog.ConfirmDialog/>
    <tooltips.Tooltips/>
    <toasts.ToastList/>
  </div>
}

view Welcome() {
  <p class="welcome wide-only">
    <strong>"This complex is a sample."</strong>
    " Draw a short cut or a window and watch the bins move, or start your own under New."
  </p>
}
