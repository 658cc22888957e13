// Traces the outlines of where a field is above a level, by marching squares.
import ./shapes { Point }

// Samples in rows, from the top left.
pub data Field { width: Int, height: Int, values: List<F64> } where values.size == width * height

// The field goes on as it was for one sample past its edge, and then drops away. So every outline
// closes, and those that meet the edge close out of sight.
fn Field.at(self, x: Int, y: Int) -> F64 {
  if x < -1 or y < -1 or x > @width or y > @height { return -1000.0 }
  @values[y.clamp(0, @height - 1) * @width + x.clamp(0, @width - 1)]
}

// Two neighboring samples that an outline passes between.
data Crossing { inside: (Int, Int), outside: (Int, Int) }

// Each outline is a loop of points, measured in samples.
pub fn Field.outlines(self, level: F64) -> List<List<Point>> {
  var next = @steps(level), loops = List<List<Point>>()
  for first in next.keys() {
    var crossing = first, points = List<Point>()
    while next.swap_remove(crossing) is some(following) {
      points.push(@place_of(crossing, level))
      crossing = following
    }

    if not points.is_empty() { loops.push(points) }
  }

  loops
}

// For each crossing, the one that comes after it.
fn Field.steps(self, level: F64) -> Map<Crossing, Crossing> {
  var next = Map<Crossing, Crossing>()
  for y in -2..=@height {
    for x in -2..=@width {
      is_above = @at(x, y) > level
      is_crossed = (@at(x + 1, y) > level) != is_above
        or (@at(x, y + 1) > level) != is_above
        or (@at(x + 1, y + 1) > level) != is_above
      if is_crossed { @cross_square(x, y, level, edit next) }
    }
  }

  next
}

// Going round a square's corners, an outline joins each way in to the way out that follows it.
fn Field.cross_square(self, x: Int, y: Int, level: F64, edit next: Map<Crossing, Crossing>) {
  corners = [(x, y), (x + 1, y), (x + 1, y + 1), (x, y + 1)]
  is_inside = corners.map(corner => @at(corner.0, corner.1) > level)
  for before in 0..4 {
    first = (before + 1) % 4
    if is_inside[before] or not is_inside[first] { continue }
    var last = first
    while is_inside[(last + 1) % 4] { last = (last + 1) % 4 }
    way_in = Crossing { inside: corners[first], outside: corners[before] }
    next[way_in] = Crossing { inside: corners[last], outside: corners[(last + 1) % 4] }
  }
}

fn Field.place_of(self, crossing: Crossing, level: F64) -> Point {
  (inside, outside) = (crossing.inside, crossing.outside)
  (high, low) = (@at(inside.0, inside.1), @at(outside.0, outside.1))
  Point { x: F64(inside.0), y: F64(inside.1) }.toward(
    Point { x: F64(outside.0), y: F64(outside.1) },
    (high - level) / (high - low),
  )
}

test "a peak has one outline, which passes where the field has that level" {
  field = Field { width: 3, height: 3, values: [0.0, 0.0, 0.0, 0.0, 4.0, 0.0, 0.0, 0.0, 0.0] }
  [outline] = field.outlines(1.0) else panic("there's one peak")
  expect outline.size == 4
  expect outline.all(point => (point.x - 1.0).abs() + (point.y - 1.0).abs() == 0.75)
  expect field.outlines(4.0).is_empty()
}

test "a ring has an outline on each side" {
  field = Field { width: 3, height: 3, values: [4.0, 4.0, 4.0, 4.0, 0.0, 4.0, 4.0, 4.0, 4.0] }
  expect field.outlines(1.0).size == 2
}
