// Fuel, Time or Calm Seas: the page's frame.
import site
import ./views/helm { Helm }
import ./views/main_chart { MainChart }
import ./views/ocean { Patterns }
import ./views/settings { Settings }

const config = site.Config { base: "./", wasm: ["site/src/solver"] }

view Page() {
  <main class="dark">
    <Patterns/>
    <header class="masthead">
      <h1>"Fuel, Time " <i>"or"</i> " Calm Seas"</h1>
      <Settings/>
    </header>
    <div class="bridge"><MainChart/><Helm/></div>
  </main>
}
