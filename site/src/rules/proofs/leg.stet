// Why the block that `reach` works out is just the cells that the ship touches in that hour.
part of leg

spec fn is_in_reach(course: Course, step: Int, cell: Cell) -> Bool {
  (west, east) = reach(course.order.east(), course.order.hours(), step)
  (north, south) = reach(course.order.south(), course.order.hours(), step)
  west <= cell.x - course.from.x <= east and north <= cell.y - course.from.y <= south
}

proof fn reach_covers(cells: Int, hours: Int, step: Int, minute: Int, offset: Int) {
  require -2 <= cells <= 2 and 1 <= hours <= 13 and 0 <= step < hours
  require 60 * step <= minute <= 60 * step + 60
  require -60 * hours <= 2 * (offset * 60 * hours - cells * minute) <= 60 * hours
  claim reach(cells, hours, step).0 <= offset <= reach(cells, hours, step).1
}

// A block could have a corner that the ship misses, if it crossed into a new row and a new column
// at different times in one hour. None of the orders does that.
proof fn reach_is_touched(course: Course, step: Int, cell: Cell) {
  require 0 <= step < course.order.hours() and is_in_reach(course, step, cell)
  claim touches(course, 60 * step, cell) or touches(course, 60 * step + 60, cell)
}

proof fn meets_all_in_reach(course: Course, step: Int, cell: Cell) {
  require 0 <= step < course.order.hours()
  claim meets(course, step, cell) == is_in_reach(course, step, cell)

  if is_in_reach(course, step, cell) { reach_is_touched(course, step, cell) }
  prove every minute in 60 * step..=60 * step + 60 {
    if touches(course, minute, cell) { is_in_reach(course, step, cell) }
  } by {
    reach_covers(course.order.east(), course.order.hours(), step, minute, cell.x - course.from.x)
    reach_covers(course.order.south(), course.order.hours(), step, minute, cell.y - course.from.y)
  }
}

pub spec fn is_hour_clear_if(sea: Sea, hours_late: HoursLate, course: Course, step: Int) -> Bool {
  opaque

  is_hour_clear(sea.in_timing(hours_late), course, step)
}

// A margin refuses just what some timing that counts would refuse by itself.
pub proof fn is_clear_in_each_timing(sea: Sea, course: Course, step: Int) {
  claim is_hour_clear(sea, course, step) == every hours_late: HoursLate {
    if counts(sea, hours_late) { is_hour_clear_if(sea, hours_late, course, step) }
  }
}

proof fn an_allowed_leg_is_safe(sea: Sea, course: Course) {
  require is_allowed(sea, course)
  claim is_safe(sea, course)
  claim is_inside_forecast(course)
}

pub proof fn a_course_has_one_price(sea: Sea, a: Leg, b: Leg) {
  require is_by_the_rules(sea, a) and is_by_the_rules(sea, b) and a.course == b.course
  claim a == b

  prove every first: List<Weather> {
    every second: List<Weather> {
      if is_priced_by(sea, a, first) and is_priced_by(sea, b, second) { a == b }
    }
  } by {
    prove every step in 0..first.size { first[step] == second[step] }
  }
}
