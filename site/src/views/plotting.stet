// The panel and the chart's layer for plotting a route by hand.
import icons { Icon }
import ../drawing/chart { cell_size, land_squares, middle_of }
import ../drawing/shapes { point_list }
import ../drawing/track { waypoints }
import ../rules/order { Order, Pace, wait_hours }
import ../rules/route { position_after, score_of }
import ../rules/sea { cell_miles }
import ../state/kept_plots
import ../state/plotter
import ../state/settings
import ../wording { day_and_time, obstacle_text }
import ./figures { Figures }
import ./unstored { UnstoredPlot }

pub view PlotPanel() {
  <section class="panel helm plotting" aria-label="Plotting">
    <h2>"Plot your own route"</h2>
    <p class="hint">
      "Can a captain's eye match the search? Click the chart to steer for a place, and end at {settings.ocean.goal.name}. The weather moves to the hour when the ship would get there. The arrow keys and Enter work too."
    </p>
    <div class="segmented paces" role="group" aria-label="Pace">
      for pace in Pace.all {
        <button
          aria-label={pace.label}
          aria-pressed={plotter.pace == pace}
          on.click={plotter.set_pace(pace)}
        >
          {pace.label}<small>"about {cell_miles / Order.steam(:e, pace).hours()} kn"</small>
        </button>
      }
    </div>
    <div class="row">
      <button disabled={plotter.route is not none} on.click={plotter.wait()}>
        <Icon name={icons.anchor}/>"Wait {wait_hours} hours"
      </button>
      <button disabled={not plotter.can_take_back} on.click={plotter.take_back()}>
        <Icon name={icons.undo_2}/>"Take back"
      </button>
    </div>
    <p
      class="advice"
      class.refused={(plotter.preview else plotter.plot).obstacle is not none}
      role="status"
    >
      {advice()}
    </p>
    <UnstoredPlot/>
    <div class="choice">
      <Figures score={score_of(plotter.plot.legs)}/>
      <button class="primary" disabled={plotter.route is none} on.click={plotter.save()}>
        "Save and compare"
      </button>
      <button class="ghost" on.click={kept_plots.discard()}>"Discard"</button>
    </div>
  </section>
}

fn advice() -> Text {
  if plotter.route is some(route) {
    return "In {settings.ocean.goal.name} on {day_and_time(route.score.hours)}."
  }

  if plotter.preview is some(preview) {
    if preview.obstacle is some(found) { return obstacle_text(found) }
    (end, hour) = position_after(settings.sea, preview.legs)
    place = if end == settings.sea.goal { "in {settings.ocean.goal.name}" } else { "there" }
    return "Clear. The ship would be {place} on {day_and_time(hour)}."
  }

  if plotter.plot.obstacle is some(found) {
    steps = if plotter.unsailable_steps == 1 { "step" } else { "{plotter.unsailable_steps} steps" }
    return "The plot was cut short, and its last {steps} can't be sailed. {obstacle_text(found)}"
  }

  "It's {day_and_time(plotter.position.1)}. Where to?"
}

pub view PlotLayer() {
  live land = land_squares(settings.sea)
  live end = middle_of(plotter.position.0)

  <path class="land-squares" d={@land}/>
  if plotter.route is none and plotter.preview is some(preview) and plotter.aim is some(cell) {
    target = middle_of(cell)
    sailable = [@end] + waypoints(preview.legs[plotter.plot.legs.size..])
    <g class="preview" class.refused={preview.obstacle is not none}>
      <polyline points={point_list(sailable)}/>
      <rect
        x={target.x - cell_size / 2.0}
        y={target.y - cell_size / 2.0}
        width={cell_size}
        height={cell_size}
      />
    </g>
  }
  <g class="plot">
    <polyline class="casing" points={point_list(waypoints(plotter.plot.legs))}/>
    <polyline class="track" points={point_list(waypoints(plotter.plot.legs))}/>
    <circle cx={@end.x} cy={@end.y} r="8"/>
  </g>
}
