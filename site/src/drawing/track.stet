// A route as it's drawn: its line, its color, and where the ship is on it.
import colors { Color, oklab }
import ../rules/leg { Leg }
import ../rules/route { Route }
import ./chart { cell_size, middle_of }
import ./shapes { Point }

pub fn waypoints(legs: [Leg]) -> List<Point> {
  first = legs.first() else return []
  [middle_of(first.course.from)] + legs.map(leg => middle_of(leg.course.end()))
}

// The leg that the ship is on, or none once it has arrived.
pub fn leg_at(legs: [Leg], hour: F64) -> Leg? {
  legs.first_where(leg => hour < F64(leg.course.end_hour()))
}

pub fn ship_place(route: Route, hour: F64) -> Point {
  leg = leg_at(route.legs, hour) else return middle_of(route.legs[route.legs.size - 1].course.end())
  course = leg.course
  part = (hour - F64(course.hour)) / F64(course.order.hours())
  middle_of(course.from).toward(middle_of(course.end()), part)
}

// Which way the ship points, in degrees clockwise from east. A ship at rest keeps its last heading.
pub fn ship_angle(route: Route, hour: F64) -> F64 {
  leg = route.legs.last_where(it => it.course.order is not :wait and F64(it.course.hour) <= hour)
    else return 0.0
  F64(leg.course.order.south()).atan2(F64(leg.course.order.east())).to_degrees().round()
}

// The part of the line that the ship has sailed by this hour.
pub fn wake(route: Route, hour: F64) -> List<Point> {
  begun = route.legs.filter(leg => F64(leg.course.hour) <= hour)
  begun.map(leg => middle_of(leg.course.from)) + [ship_place(route, hour)]
}

// Routes that take a like way have a like hue, and quicker ones are lighter. Each is then nudged by
// its score, so that neighbors in the triangle can be told apart.
pub fn tint(route: Route) -> Color {
  score = route.score
  nudge = F64((score.fuel * 7 + score.hours * 13 + score.roughness * 3) % 11) / 10.0 - 0.5
  lightness = 0.86 - F64(score.hours) * 0.0007 + 0.13 * nudge
  hue = (75.0 - 125.0 * (leaning(route) / 2.8).tanh() + 24.0 * nudge).to_radians()
  oklab(lightness, 0.135 * hue.cos(), 0.135 * hue.sin())
}

// How many cells the route keeps to the left of the straight line between its ports, on average.
fn leaning(route: Route) -> F64 {
  points = waypoints(route.legs)
  (start, goal) = (points[0], points[points.size - 1])
  (east, south) = (goal.x - start.x, goal.y - start.y)
  var total = 0.0
  for point in points {
    total += (point.x - start.x) * south - (point.y - start.y) * east
  }

  total / F64(points.size) / east.hypot(south) / cell_size
}
