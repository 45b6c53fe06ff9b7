// Places shared food waste bins around an apartment complex.
import icons { Icon }
import ./map { MapView }

view Page() {
  <div class="app">
    <header class="top">
      <h1><Icon name={icons.soup}/>"Food Waste Bin Sites"</h1>
    </header>
    <main>
      <section class="board" aria-label="Drawing"><MapView/></section>
    </main>
  </div>
}
