// Fuel, Time or Calm Seas: the page's frame.
import site
import widgets/toasts
import ./state/plotter
import ./views/damage { DamageNotices }
import ./views/helm { Helm }
import ./views/main_chart { MainChart }
import ./views/ocean { Patterns }
import ./views/plotting { PlotPanel }
import ./views/reference { Reference }
import ./views/settings { Settings }
import ./views/shelf { Shelf }
import ./views/unstored { UnstoredElsewhere }

const config = site.Config { base: "./", wasm: ["site/src/solver"] }

view Page() {
  <main class="dark">
    <Patterns/>
    <header class="masthead">
      <h1>"Fuel, Time " <i>"or"</i> " Calm Seas"</h1>
      <Settings/>
    </header>
    <DamageNotices/>
    <UnstoredElsewhere/>
    <div class="bridge" id="bridge">
      <MainChart/>
      if plotter.is_plotting { <PlotPanel/> } else { <Helm/> }
    </div>
    <Shelf/>
    <Reference/>
    <toasts.ToastList/>
  </main>
}
