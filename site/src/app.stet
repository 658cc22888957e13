// Fuel, Time or Calm Seas: the page's frame.
import ./views/main_chart { MainChart }
import ./views/ocean { Patterns }

view Page() {
  <main class="dark">
    <Patterns/>
    <header class="masthead">
      <h1>
        <span class="fuel">"Fuel"</span>", "<span class="time">"Time"</span>" or "
        <span class="calm">"Calm Seas"</span>
      </h1>
    </header>
    <div class="bridge"><MainChart/></div>
  </main>
}
