// Fuel, Time or Calm Seas: the page's frame.
import site
import widgets/toasts

// Tasks start in the order of these imports. The search comes last, with on_chart, so that it knows
// of the routes that an older page stored.
import ./state/plotter
import ./state/older_page
import ./state/on_chart
import ./views/damage { DamageNotices }
import ./views/helm { Helm }
import ./views/main_chart { MainChart }
import ./views/ocean { Patterns }
import ./views/plotting { PlotPanel }
import ./views/reference { Reference }
import ./views/settings { Settings }
import ./views/shelf { Shelf }
import ./views/unstored { UnstoredElsewhere }

const config = site.Config { base: "./", wasm: ["site/src/solver"] }

view Page() {
  <main class="dark">
    <Patterns/>
    <header class="masthead">
      <h1>"Fuel, Time " <i>"or"</i> " Calm Seas"</h1>
      <Settings/>
    </header>
    <DamageNotices/>
    <UnstoredElsewhere/>
    <div class="bridge" id="bridge">
      <MainChart/>
      if on_chart.is_plot { <PlotPanel/> } else { <Helm/> }
    </div>
    <Shelf/>
    <Reference/>
    <toasts.ToastList/>
  </main>
}
