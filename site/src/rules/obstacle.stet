// Why a leg can't be sailed.
import ./leg { Course, is_allowed, is_clear_in_each_timing, is_hour_clear, is_hour_clear_if, meets }
import ./sea {
  Cell, HoursLate, Sea, counts, forecast_for, forecast_if, forecast_hours, is_open_water,
}

// `waves` are in the timing that's showing, and `waves_if` in another that counts.
pub type Obstacle =
  | land
  | edge_of_chart
  | end_of_forecast
  | waves(height: Int, hour: Int)
  | waves_if(hours_late: HoursLate, height: Int, hour: Int)

spec fn is_there(found: Obstacle, sea: Sea, cell: Cell, hour: Int) -> Bool {
  match found {
    :edge_of_chart => not cell.is_on_grid()
    :land => cell.is_on_grid() and sea.is_land(cell)
    :end_of_forecast => hour >= forecast_hours
    :waves(height, when) =>
      when == hour and height == forecast_for(sea, cell, hour).waves and height > sea.limit
    :waves_if(hours_late, height, when) => when == hour
      and counts(sea, hours_late)
      and height == forecast_if(sea, hours_late, cell, hour).waves
      and height > sea.limit
  }
}

// It's in a cell that the ship touches in this hour.
spec fn is_met(found: Obstacle, sea: Sea, course: Course, step: Int) -> Bool {
  any cell: Cell {
    meets(course, step, cell) and is_there(found, sea, cell, course.hour + step)
  }
}

// Of two timings that are as near the forecast, the early one comes first.
spec fn is_nearer(a: Int, b: Int) -> Bool { a.abs() < b.abs() or (a == -b and a < 0) }

// A timing is named only if the one that's showing is clear, and so is each that's nearer.
spec fn has_right_timing(found: Obstacle, sea: Sea, course: Course, step: Int) -> Bool {
  :waves_if(named, _, _) = found else return true
  is_hour_clear_if(sea, sea.hours_late, course, step) and every other: HoursLate {
    if counts(sea, other) and is_nearer(other, named) { is_hour_clear_if(sea, other, course, step) }
  }
}

// The first thing that's in the way, or none if nothing is.
pub fn obstacle(sea: Sea, course: Course) -> Obstacle? {
  claim (result is none) == is_allowed(sea, course)

  // What's named is in the way, in the first hour that anything is.
  claim if result is some(found) and course.hour >= 0 {
    any step in 0..course.order.hours() {
      is_met(found, sea, course, step)
        and has_right_timing(found, sea, course, step)
        and every before in 0..step { is_hour_clear(sea, course, before) }
    }
  }

  for step in 0..course.order.hours() {
    if obstacle_in_any_timing(sea, course, step) is some(found) { return found }
  }

  none
}

fn obstacle_in_any_timing(sea: Sea, course: Course, step: Int) -> Obstacle? {
  proved require 0 <= step < course.order.hours()
  claim (result is none) == is_hour_clear(sea, course, step)
  claim if result is some(found) and course.hour >= 0 {
    is_met(found, sea, course, step) and has_right_timing(found, sea, course, step)
  }

  // The hour is clear just if it's clear in each timing, so they can be tried one at a time.
  proof is_clear_in_each_timing(sea, course, step)
  if obstacle_during(sea.in_timing(sea.hours_late), course, step) is some(found) { return found }
  hours_late = try nearest_in_the_way(sea, course, step)
  some(:waves(height, hour)) = obstacle_during(sea.in_timing(hours_late), course, step)
    else panic("only the waves differ from the timing that's showing")
  :waves_if(hours_late, height, hour)
}

fn nearest_in_the_way(sea: Sea, course: Course, step: Int) -> HoursLate? {
  proved require 0 <= step < course.order.hours()
  claim if result is some(named) { counts(sea, named) }
  claim every other: HoursLate {
    if counts(sea, other) and not is_hour_clear_if(sea, other, course, step) {
      result is some(named) and not is_nearer(other, named)
    }
  }

  timings = sea.timings()
  var nearest: HoursLate? = none
  for at, hours_late in timings {
    invariant every done in timings[..at] {
      is_hour_clear_if(sea, done, course, step)
        or (nearest is some(named) and not is_nearer(done, named))
    }

    if obstacle_during(sea.in_timing(hours_late), course, step) is none { continue }
    if nearest is some(other) and (other.abs(), other) < (hours_late.abs(), hours_late) { continue }
    nearest = hours_late
  }

  nearest
}

fn obstacle_during(sea: Sea, course: Course, step: Int) -> Obstacle? {
  proved require sea.forecast.margin == 0 and 0 <= step < course.order.hours()
  claim (result is none) == is_hour_clear(sea, course, step)
  claim if result is some(found) and course.hour >= 0 {
    found is not :waves_if(..) and is_met(found, sea, course, step)
  }

  (first, last) = course.berth(step)
  for y in first.y..last.y + 1 {
    invariant every done: Cell {
      if meets(course, step, done) and done.y < y { is_open_water(sea, done, course.hour + step) }
    }

    for x in first.x..last.x + 1 {
      invariant every done: Cell {
        if first.x <= done.x < x and done.y == y { is_open_water(sea, done, course.hour + step) }
      }

      if obstacle_in(sea, Cell { x, y }, course.hour + step) is some(found) { return found }
    }
  }

  none
}

fn obstacle_in(sea: Sea, cell: Cell, hour: Int) -> Obstacle? {
  proved require sea.forecast.margin == 0
  claim (result is none) == is_open_water(sea, cell, hour)
  claim if result is some(found) and hour >= 0 { is_there(found, sea, cell, hour) }

  if sea.is_clear(cell, hour) { return none }
  if not cell.is_on_grid() { return :edge_of_chart }
  if sea.is_land(cell) { return :land }
  if hour >= forecast_hours { return :end_of_forecast }
  :waves(sea.weather(cell, hour).waves, hour)
}
