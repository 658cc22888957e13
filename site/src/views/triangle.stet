// The triangle of balances, with a colored region for each route that has been settled.
import icons { Icon }
import ../drawing/shapes { Point, point_list }
import ../drawing/track { tint }
import ../drawing/triangle {
  balance_at, calm_corner, fuel_corner, height, percents, point_of, time_corner, width,
}
import ../rules/atlas { Finding }
import ../rules/score { only_calm, only_fuel, only_time }
import ../state/explorer
import ../state/kept_plots
import ../state/saved
import ./dragging { drag }

const key_step = 6.0

pub view Triangle() {
  live shares = percents(explorer.balance)

  <div class="triangle">
    <button
      class="ghost corner time"
      aria-label="All for time"
      on.click={explorer.move_to(only_time)}
    >
      <Icon name={icons.clock}/>"Time " <b>"{@shares[1]}%"</b>
    </button>
    <Picture/>
    <button
      class="ghost corner fuel"
      aria-label="All for fuel"
      on.click={explorer.move_to(only_fuel)}
    >
      <Icon name={icons.fuel}/>"Fuel " <b>"{@shares[0]}%"</b>
    </button>
    <button
      class="ghost corner calm"
      aria-label="All for calm"
      on.click={explorer.move_to(only_calm)}
    >
      <Icon name={icons.waves}/>"Calm " <b>"{@shares[2]}%"</b>
    </button>
  </div>
}

view Picture() {
  live marker = point_of(explorer.balance)

  // A move of the point brings back a waiting plot, whose buttons take the triangle's place.
  live pointer = drag(waits_for_release: kept_plots.has_plot, on.move: move_under(value))

  fn move_under(event: PointerEvent) {
    scale = width / event.width
    explorer.move_to(balance_at(Point { x: event.x * scale, y: event.y * scale }))
  }

  fn nudge(east: F64, south: F64) {
    explorer.move_to(balance_at(Point { x: @marker.x + east, y: @marker.y + south }))
  }

  <svg
    class="balances"
    viewBox="0 0 {width} {height}"
    role="application"
    aria-label="Balance triangle. The arrow keys move the point."
    tabindex="0"
    on.pointerdown={@pointer.press(event)}
    on.touchstart={@pointer.touch(event)}
    on.pointermove={@pointer.follow(event)}
    on.pointerup={@pointer.release(event)}
    on.pointercancel={@pointer.let_go(event)}
    on.keydown.left.prevent={nudge(-key_step, 0.0)}
    on.keydown.right.prevent={nudge(key_step, 0.0)}
    on.keydown.up.prevent={nudge(0.0, -key_step)}
    on.keydown.down.prevent={nudge(0.0, key_step)}
  >
    <polygon class="uncharted" points={point_list([fuel_corner, time_corner, calm_corner])}/>
    <Regions/>
    if explorer.index_here is some(index) {
      finding = explorer.atlas.findings[index]
      if explorer.atlas.is_settled(finding) {
        <polygon class="chosen-region" points={outline(finding)}/>
      }
    }
    <SavedLetters/>
    <g
      class="marker"
      class.searching={explorer.is_searching_here}
      transform="translate({@marker.text()})"
    >
      <circle class="halo" r="15"/>
      <circle r="8"/>
    </g>
  </svg>
}

fn outline(finding: Finding) -> Text { point_list(finding.region.corners.map(point_of)) }

view Regions() {
  for index, finding in explorer.atlas.findings key index {
    <Region finding={finding} number={index + 1} is_settled={explorer.atlas.is_settled(finding)}/>
  }
}

view Region(finding: Finding, number: Int, is_settled: Bool) {
  <polygon
    class="region"
    class.settled={is_settled}
    points={outline(finding)}
    fill="{tint(finding.route)}"
  >
    <title>"Route {number}"</title>
  </polygon>
}

// A saved route that has a region gets its letter there.
view SavedLetters() {
  for i, entry in saved.entries key entry.letter {
    route = saved.routes[i] else continue
    finding = explorer.atlas.finding_for(route.score) else continue
    <g class="pin" transform="translate({point_of(finding.region.middle()).text()})">
      <circle r="10"/>
      <text y="4.5">{entry.letter.text}</text>
    </g>
  }
}
