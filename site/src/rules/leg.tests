import ./model
import ./order { Pace }
import ./score { Score }
import ./test_seas {
  add_land, add_waves, flat_sea, many_courses, set_weather, uncertain_sea, wild_sea, with_margin,
}

const here = Cell { x: 2, y: 5 }

// It leaves at hour 10, is in the next cell from hour 13, and arrives at hour 16.
const slow_east = Course { from: here, hour: 10, order: :steam(:e, :slow) }

test "a leg in flat water costs only its fuel" {
  expect judge(flat_sea(), slow_east) == Leg { course: slow_east, fuel: 48, roughness: 0 }
}

test "waves ahead count only while the ship is there" {
  var sea = flat_sea()
  add_waves(edit sea, 3, 5, 90, until: 12)
  add_waves(edit sea, 3, 5, 90, from: 16)
  add_waves(edit sea, 2, 5, 90, from: 14)
  expect judge(sea, slow_east)?.roughness == 0

  // One hour in 5 m is 9 points, and adds half to the engine's 450 kg.
  add_waves(edit sea, 3, 5, 50, from: 15, until: 16)
  expect judge(sea, slow_east) == Leg { course: slow_east, fuel: 50, roughness: 90 }
}

test "waves at the limit are allowed, and any higher aren't" {
  var sea = flat_sea()
  add_waves(edit sea, 3, 5, 60, from: 14, until: 15)
  expect judge(sea, slow_east) is not none
  add_waves(edit sea, 3, 5, 61, from: 14, until: 15)
  expect judge(sea, slow_east) is none
}

test "a long leg can't hop over an island" {
  var sea = flat_sea()
  add_land(edit sea, 3, 6)
  expect judge(sea, Course { from: here, hour: 0, order: :steam(:ese, :full) }) is none
  expect judge(sea, Course { from: here, hour: 0, order: :steam(:ene, :full) }) is not none
}

test "a diagonal can't graze the corner of an island" {
  var sea = flat_sea()
  add_land(edit sea, 3, 5)
  for pace in Pace.all {
    expect judge(sea, Course { from: here, hour: 0, order: :steam(:ne, pace) }) is none
    expect judge(sea, Course { from: here, hour: 0, order: :steam(:se, pace) }) is none
    expect judge(sea, Course { from: here, hour: 0, order: :steam(:nw, pace) }) is not none
  }
}

test "a leg stays on the chart and inside the forecast" {
  sea = flat_sea()
  expect judge(sea, Course { from: Cell { x: 0, y: 5 }, hour: 0, order: :steam(:w, :full) }) is none
  expect judge(sea, Course { ..slow_east, hour: forecast_hours - 6 }) is not none
  expect judge(sea, Course { ..slow_east, hour: forecast_hours - 5 }) is none
}

test "waiting is no shelter" {
  var sea = flat_sea()
  add_waves(edit sea, 2, 5, 70, from: 2, until: 3)
  expect judge(sea, Course { from: here, hour: 0, order: :wait }) is none
  expect judge(sea, Course { from: here, hour: 3, order: :wait })?.fuel == 11
}

test "the wind comes from the cell that has the highest waves" {
  // In its fourth hour the ship leaves the edge of its first cell, where the wind is behind it.
  var sea = flat_sea()
  set_weather(edit sea, 2, 5, 13, Weather { waves: 40, wind_east: 50 })
  set_weather(edit sea, 3, 5, 13, Weather { waves: 50, wind_east: -50 })

  // Those waves add half to the engine's 450 kg, and that head wind another half.
  expect judge(sea, slow_east) == Leg { course: slow_east, fuel: 53, roughness: 90 }

  // With equal waves the western cell counts, and its wind makes up for them.
  set_weather(edit sea, 2, 5, 13, Weather { waves: 50, wind_east: 50 })
  expect judge(sea, slow_east) == Leg { course: slow_east, fuel: 48, roughness: 90 }
}

test "every order is allowed just where the plain model allows it, and costs the same" {
  (sea, courses) = (wild_sea(each(0..3)), many_courses())
  for course in courses {
    score = judge(sea, course).map(leg => {
      Score { fuel: leg.fuel, hours: leg.course.order.hours(), roughness: leg.roughness }
    })

    expect score == model.leg_score(sea, course.from, course.hour, course.order)
  }

  expect courses.size / 10 < courses.count(course => judge(sea, course) is not none)
}

test "a margin counts every hour from that many early to that many late, and no further" {
  // The ship is in this cell in hours 12 to 15, so waves at hour 6 are in its way if 6 hours late.
  (hour, is_in_the_way) =
    each((5, false), (6, true), (9, true), (19, true), (21, true), (22, false))
  var sea = flat_sea()
  add_waves(edit sea, 3, 5, 61, from: hour, until: hour + 1)
  expect judge(sea, slow_east) is not none
  expect (judge(with_margin(sea, 6), slow_east) is none) == is_in_the_way
}

test "the timing that's showing always counts, and the forecast's own only with a margin" {
  var sea = flat_sea()
  add_waves(edit sea, 3, 5, 61, from: 14, until: 15)
  expect judge(sea.in_timing(18), slow_east) is not none
  expect judge(with_margin(sea.in_timing(18), 6), slow_east) is none

  later = Course { ..slow_east, hour: 10 + 18 }
  expect judge(with_margin(sea, 6), later) is not none
  expect judge(with_margin(sea.in_timing(18), 6), later) is none

  // Nor do the timings between the margin and the one that's showing.
  expect judge(with_margin(sea.in_timing(18), 6), Course { ..slow_east, hour: 22 }) is not none
}

test "with a margin too, the plain model allows the same orders, and gives them the same costs" {
  (hours_late, margin) = each((0, 6), (-18, 6), (18, 12), (0, 18), (18, 0))
  (sea, courses) = (uncertain_sea(margin, hours_late, margin), many_courses())
  for course in courses {
    score = judge(sea, course).map(leg => {
      Score { fuel: leg.fuel, hours: leg.course.order.hours(), roughness: leg.roughness }
    })

    expect score == model.leg_score(sea, course.from, course.hour, course.order)
  }

  expect courses.size / 10 < courses.count(course => judge(sea, course) is not none)
}
