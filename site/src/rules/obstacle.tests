import ./leg { judge }
import ./model
import ./order { Heading }
import ./test_seas {
  add_land, add_waves, flat_sea, many_courses, squally_pond, uncertain_sea, wild_sea, with_margin,
}

test "each kind of obstacle is named" {
  var sea = flat_sea()
  add_land(edit sea, 0, 1)
  add_waves(edit sea, 1, 0, 75, from: 4)
  corner = Course { from: Cell { x: 0, y: 0 }, hour: 0, order: :steam(:e, :slow) }
  expect obstacle(sea, corner) == :waves(75, 4)
  expect obstacle(sea, Course { ..corner, order: :steam(:s, :slow) }) == :land
  expect obstacle(sea, Course { ..corner, order: :steam(:n, :slow) }) == :edge_of_chart
  expect obstacle(sea, Course { ..corner, hour: 166, order: :wait }) == :end_of_forecast
}

test "a leg is refused just when something is in its way" {
  sea = squally_pond(each(0..4))
  for hour in 0..17 {
    for heading in Heading.all {
      course = Course { from: Cell { x: 1, y: 1 }, hour, order: :steam(heading, :full) }
      expect (judge(sea, course) is none) == (obstacle(sea, course) is not none)
    }
  }
}

test "a refused leg has an obstacle at every pace, and at the edges of the chart and the week" {
  sea = wild_sea(each(0..3))
  for course in many_courses() {
    expect (judge(sea, course) is none) == (obstacle(sea, course) is not none)
  }
}

// The ship is in cell (3, 5) from hour 22, and in (2, 5) until hour 23 ends.
const slow_east = Course { from: Cell { x: 2, y: 5 }, hour: 20, order: :steam(:e, :slow) }

test "a reason gives the first hour, even if a nearer timing is in the way later" {
  var sea = flat_sea()
  add_waves(edit sea, 3, 5, 70, from: 25, until: 26)
  expect obstacle(sea, slow_east) == :waves(70, 25)
  expect obstacle(with_margin(sea, 6), slow_east) == :waves_if(-3, 70, 22)
}

test "a reason names the timing that's showing, or else the nearest, and early before late" {
  var sea = flat_sea()
  add_waves(edit sea, 2, 5, 62, from: 18, until: 19)
  add_waves(edit sea, 2, 5, 63, from: 23, until: 24)
  expect obstacle(with_margin(sea, 6), slow_east) == :waves_if(2, 62, 20)
  add_waves(edit sea, 2, 5, 64, from: 22, until: 23)
  expect obstacle(with_margin(sea, 6), slow_east) == :waves_if(-2, 64, 20)
  add_waves(edit sea, 2, 5, 65, from: 20, until: 21)
  expect obstacle(with_margin(sea.in_timing(18), 6), slow_east) == :waves_if(0, 65, 20)
  add_waves(edit sea, 2, 5, 66, from: 2, until: 3)
  expect obstacle(with_margin(sea.in_timing(18), 6), slow_east) == :waves(66, 20)
}

test "the timing that's showing comes first, even if the margin closes an earlier cell that hour" {
  var sea = flat_sea()
  add_waves(edit sea, 2, 5, 70, from: 28, until: 29)
  expect obstacle(with_margin(sea, 6), slow_east) == :waves_if(-6, 70, 22)
  add_land(edit sea, 3, 5)
  expect obstacle(with_margin(sea, 6), slow_east) == :land
}

test "a reason has the hour and the timing that the plain model finds" {
  (hours_late, margin) = each((0, 6), (-18, 6), (18, 12), (0, 18), (18, 0))
  sea = uncertain_sea(margin, hours_late, margin)
  no_limit = Sea { ..sea, limit: 255 }
  for course in many_courses().filter(it => judge(no_limit, it) is not none) {
    named: (Int, Int)? = match obstacle(sea, course) {
      some(:waves(_, hour)) => (hour, hours_late)
      some(:waves_if(other, _, hour)) if other != hours_late => (hour, other)
      some(_) => panic("only waves can be in the way, and the timing that's showing isn't named")
      none => none
    }

    expect named == model.first_breach(sea, course.from, course.hour, course.order)
  }
}
