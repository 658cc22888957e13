// The large chart.
import ../drawing/chart
import ./ocean { Legend, Scenery }
import ./timeline { Timeline }

pub view MainChart() {
  <section class="panel chart-panel" aria-label="Chart">
    <svg
      class="chart main-chart"
      viewBox="0 0 {chart.width} {chart.height}"
      role="img"
      aria-label="The ocean"
    >
      <Scenery/>
    </svg>
    <Legend/>
    <Timeline/>
  </section>
}
