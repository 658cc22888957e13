// The routes on the large chart.
import ../drawing/shapes { point_list }
import ../drawing/track { ship_place, tint, waypoints }
import ../rules/plot { attempt }
import ../rules/route { Route }
import ../state/clock
import ../state/explorer
import ../state/on_chart
import ../state/saved
import ../state/settings
import ./tracks { DayMarks, Ship, StoppedTrack, Track, WaitMarks }

pub view RoutesLayer() {
  <g class="threads"><Threads/></g>
  <SavedLines/>
  if on_chart.route is some(route) {
    <Chosen route={route}/>
  } else if on_chart.subject is :open_route(entry) {
    <StoppedTrack legs={attempt(settings.sea, entry.orders).legs}/>
  }
  <SavedShips/>
}

// A faint line for each route that has a region in the triangle.
view Threads() {
  for index, finding in explorer.atlas.findings key index {
    if explorer.atlas.is_settled(finding) { <Thread route={finding.route}/> }
  }
}

view Thread(route: Route) {
  <polyline class="thread" points={point_list(waypoints(route.legs))} stroke="{tint(route)}"/>
}

// The saved routes are on this chart too, each as a dashed line with a lettered ship.
view SavedLines() {
  for i, route in saved.routes key i {
    own = route else continue
    <polyline class="saved-line" points={point_list(waypoints(own.legs))} stroke="{tint(own)}"/>
  }
}

view SavedShips() {
  for i, entry in saved.entries key entry.letter {
    route = saved.routes[i] else continue
    <g class="token" transform="translate({ship_place(route, clock.hour).text()})">
      <circle r="13" fill="{tint(route)}"/>
      <text y="6">{entry.letter.text}</text>
    </g>
  }
}

view Chosen(route: Route) {
  <g class="chosen" style.color="{tint(route)}">
    <Track route={route}/>
    <WaitMarks route={route}/>
    <DayMarks route={route}/>
    <Ship route={route}/>
  </g>
}
