// The large chart, with its legend and its clock.
import icons { Icon }
import ../drawing/chart { cell_at, height, width }
import ../drawing/shapes { Point }
import ../state/kept_plots
import ../state/on_chart
import ../state/plotter
import ./ocean { Legend, Scenery }
import ./plotting { PlotLayer }
import ./profile { Profile, Report }
import ./routes_layer { RoutesLayer }
import ./timeline { Timeline }

pub view MainChart() {
  <section class="panel chart-panel" aria-label="Chart">
    if on_chart.is_plot { <ChartToPlotOn/> } else { <ChartOfRoutes/> }
    <Legend/>
    <Timeline>
      view report() {
        if not on_chart.is_plot and on_chart.route is some(route) {
          <Report legs={route.legs}/>
        }
      }
      view graph() {
        <span class="graph-title">"Waves that the ship meets, under its limit"</span>
        <Profile legs={on_chart.legs}/>
      }
    </Timeline>
  </section>
}

view ChartOfRoutes() {
  <svg class="chart main-chart" viewBox="0 0 {width} {height}" role="img" aria-label="The ocean">
    <Scenery/>
    <RoutesLayer/>
  </svg>
  <button class="small plot-button" id="plot" on.click={kept_plots.begin()}>
    <Icon name={icons.pencil_line}/>"Plot your own"
  </button>
}

view ChartToPlotOn() {
  fn aim(event: PointerEvent) {
    scale = width / event.width
    plotter.aim_at(cell_at(Point { x: event.x * scale, y: event.y * scale }))
  }

  // allow(a11y): The keys do all that a click does.
  <svg
    class="chart main-chart plot-chart"
    viewBox="0 0 {width} {height}"
    role="application"
    aria-label="The ocean. The arrow keys choose a place, and Enter steers for it."
    tabindex="0"
    autofocus
    on.pointermove={aim(event)}
    on.pointerleave={plotter.look_away()}
    on.click={
      aim(event)
      plotter.commit()
    }
    on.keydown.left.prevent={plotter.move_aim(-1, 0)}
    on.keydown.right.prevent={plotter.move_aim(1, 0)}
    on.keydown.up.prevent={plotter.move_aim(0, -1)}
    on.keydown.down.prevent={plotter.move_aim(0, 1)}
    on.keydown.enter={plotter.commit()}
  >
    <Scenery/>
    <PlotLayer/>
  </svg>
}
