// The large chart.
import ../drawing/chart
import ../drawing/shapes { point_list }
import ../drawing/track { tint, waypoints }
import ../rules/route { Route }
import ../state/explorer
import ./ocean { Legend, Scenery }
import ./profile { Profile, Report }
import ./timeline { Timeline }
import ./tracks { DayMarks, Ship, Track }

pub view MainChart() {
  <section class="panel chart-panel" aria-label="Chart">
    <svg
      class="chart main-chart"
      viewBox="0 0 {chart.width} {chart.height}"
      role="img"
      aria-label="The ocean"
    >
      <Scenery/>
      <g class="threads"><Threads/></g>
      if explorer.chosen is some(route) { <Chosen route={route}/> }
    </svg>
    <Legend/>
    <Timeline>
      view report() {
        if explorer.chosen is some(route) { <Report legs={route.legs}/> }
      }
      view graph() {
        <span class="graph-title">"Waves that the ship meets, under its limit"</span>
        <Profile legs={explorer.chosen?.legs else []}/>
      }
    </Timeline>
  </section>
}

// A faint line for each route that has a region in the triangle.
view Threads() {
  for index, finding in explorer.atlas.findings key index {
    if explorer.atlas.is_settled(finding) { <Thread route={finding.route}/> }
  }
}

view Thread(route: Route) {
  color = tint(route)

  <polyline
    class="thread"
    points={point_list(waypoints(route.legs))}
    stroke="oklch({color.lightness} 0.14 {color.hue})"
  />
}

view Chosen(route: Route) {
  color = tint(route)

  <g class="chosen" style.color="oklch({color.lightness} 0.14 {color.hue})">
    <Track route={route}/>
    <DayMarks route={route}/>
    <Ship route={route}/>
  </g>
}
