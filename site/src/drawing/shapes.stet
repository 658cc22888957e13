// Points, and the SVG paths that join them.

pub data Point { x: F64, y: F64 }

pub fn Point.toward(self, other: Point, part: F64) -> Point {
  Point { x: @x + (other.x - @x) * part, y: @y + (other.y - @y) * part }
}

pub fn Point.text(self) -> Text { "{@x.round_to(1)},{@y.round_to(1)}" }

// For the `points` of a polyline or a polygon.
pub fn point_list(points: [Point]) -> Text { points.map(point => point.text()).join(" ") }

// A closed path that rounds off each corner, from the middle of one side to the middle of the next.
pub fn rounded_loop(points: [Point]) -> Text {
  last = points.last() else return ""
  var path = "M{last.toward(points[0], 0.5).text()}"
  for i, corner in points {
    next = points[(i + 1) % points.size]
    path.add("Q{corner.text()} {corner.toward(next, 0.5).text()}")
  }

  path + "Z"
}
