// Routes and ships on a chart. They take their color from the `color` of the group round them.
import ../drawing/chart { middle_of }
import ../drawing/shapes { point_list }
import ../drawing/track { ship_angle, ship_place, wake, waypoints }
import ../rules/leg { Leg }
import ../rules/route { Route, position_after, score_of }
import ../state/clock
import ../state/settings
import ../wording { days }

pub view Track(route: Route) {
  live points = point_list(waypoints(route.legs))

  <polyline class="casing" points={@points}/>
  <polyline class="track" points={@points}/>
  <polyline class="wake" points={point_list(wake(route, clock.hour))}/>
}

// The part of a route that may be sailed, with a cross where it has to stop.
pub view StoppedTrack(legs: [Leg]) {
  live stop = middle_of(position_after(settings.sea, legs).0)

  <polyline class="stopped" points={point_list(waypoints(legs))}/>
  <path class="stop" transform="translate({@stop.text()})" d="M-20,-20l40,40m0,-40l-40,40"/>
}

pub view Ship(route: Route) {
  <g
    class="ship"
    transform="translate({ship_place(route, clock.hour).text()}) rotate({ship_angle(route, clock.hour)})"
  >
    <path d="M17,0Q9,-7 2,-7H-13V7H2Q9,7 17,0Z"/>
  </g>
}

// Marks where the ship is as each day begins, which shows its speed at a glance.
pub view DayMarks(route: Route) {
  for day in 1..route.score.hours.ceil_div(24) {
    <g class="day-mark" transform="translate({ship_place(route, F64(day * 24)).text()})">
      <circle r="5"/>
      <text y="-14">{days[day]}</text>
    </g>
  }
}

// A wait leaves no mark on the line, so it gets one of its own.
pub view WaitMarks(route: Route) {
  for i, legs in route.stages() key i {
    if legs[0].course.order is not :wait { continue }
    <g class="wait-mark" transform="translate({middle_of(legs[0].course.from).text()})">
      <path d="M0,-9l9,9l-9,9l-9,-9z"/>
      <text y="26">"{score_of(legs).hours} h"</text>
    </g>
  }
}
