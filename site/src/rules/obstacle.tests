import ./leg { judge }
import ./order { Heading }
import ./test_seas { add_land, add_waves, flat_sea, many_courses, squally_pond, wild_sea }

test "each kind of obstacle is named" {
  var sea = flat_sea()
  add_land(edit sea, 0, 1)
  add_waves(edit sea, 1, 0, 75, from: 4)
  corner = Course { from: Cell { x: 0, y: 0 }, hour: 0, order: :steam(:e, :slow) }
  expect obstacle(sea, corner) == :waves(75, 4)
  expect obstacle(sea, Course { ..corner, order: :steam(:s, :slow) }) == :land
  expect obstacle(sea, Course { ..corner, order: :steam(:n, :slow) }) == :edge_of_chart
  expect obstacle(sea, Course { ..corner, hour: 166, order: :wait }) == :end_of_forecast
}

test "a leg is refused just when something is in its way" {
  sea = squally_pond(each(0..4))
  for hour in 0..17 {
    for heading in Heading.all {
      course = Course { from: Cell { x: 1, y: 1 }, hour, order: :steam(heading, :full) }
      expect (judge(sea, course) is none) == (obstacle(sea, course) is not none)
    }
  }
}

test "a refused leg has an obstacle at every pace, and at the edges of the chart and the week" {
  sea = wild_sea(each(0..3))
  for course in many_courses() {
    expect (judge(sea, course) is none) == (obstacle(sea, course) is not none)
  }
}
