// Places shared food waste bins around an apartment complex.
import icons { Icon }
import widgets/tooltips
import ./map { MapView }
import ./plan_panel { PlanPanel }

view Page() {
  <div class="app">
    <header class="top">
      <h1><Icon name={icons.soup}/>"Food Waste Bin Sites"</h1>
    </header>
    <main>
      <section class="board" aria-label="Drawing"><MapView/></section>
      <aside class="side-panel"><div class="panel"><PlanPanel/></div></aside>
    </main>
    <tooltips.Tooltips/>
  </div>
}
