// Why a leg can't be sailed.
import ./leg { Course, is_allowed, is_hour_clear, meets }
import ./sea {
  Cell, HoursLate, Sea, counts, forecast_for, forecast_if, forecast_hours, is_open_water,
}

// `waves` are in the timing that's showing, and `waves_if` in another that counts.
pub type Obstacle =
  | land
  | edge_of_chart
  | end_of_forecast
  | waves(height: Int, hour: Int)
  | waves_if(hours_late: HoursLate, height: Int, hour: Int)

spec fn is_there(found: Obstacle, sea: Sea, cell: Cell, hour: Int) -> Bool {
  match found {
    :edge_of_chart => not cell.is_on_grid()
    :land => cell.is_on_grid() and sea.is_land(cell)
    :end_of_forecast => hour >= forecast_hours
    :waves(height, when) =>
      when == hour and height == forecast_for(sea, cell, hour).waves and height > sea.limit
    :waves_if(hours_late, height, when) => when == hour
      and counts(sea, hours_late)
      and height == forecast_if(sea, hours_late, cell, hour).waves
      and height > sea.limit
  }
}

// The first thing that's in the way, or none if nothing is.
pub fn obstacle(sea: Sea, course: Course) -> Obstacle? {
  claim (result is none) == is_allowed(sea, course)

  // What's named is in a cell that the ship touches, in the hour that it does.
  claim if result is some(found) and course.hour >= 0 {
    any step in 0..course.order.hours() {
      any cell: Cell {
        meets(course, step, cell) and is_there(found, sea, cell, course.hour + step)
      }
    }
  }

  nearest_first = sea.timings().sorted_by(hours_late => (hours_late.abs(), hours_late))
  for step in 0..course.order.hours() {
    if obstacle_during(sea.in_timing(sea.hours_late), course, step) is some(found) { return found }

    // The timing that's showing is clear, so nothing but waves can be in another's way.
    for hours_late in nearest_first {
      if obstacle_during(sea.in_timing(hours_late), course, step) is some(:waves(height, hour)) {
        return :waves_if(hours_late, height, hour)
      }
    }
  }

  none
}

fn obstacle_during(sea: Sea, course: Course, step: Int) -> Obstacle? {
  proved require sea.forecast.margin == 0 and 0 <= step < course.order.hours()
  claim (result is none) == is_hour_clear(sea, course, step)

  (first, last) = course.berth(step)
  for y in first.y..last.y + 1 {
    invariant every done: Cell {
      if meets(course, step, done) and done.y < y { is_open_water(sea, done, course.hour + step) }
    }

    for x in first.x..last.x + 1 {
      invariant every done: Cell {
        if first.x <= done.x < x and done.y == y { is_open_water(sea, done, course.hour + step) }
      }

      if obstacle_in(sea, Cell { x, y }, course.hour + step) is some(found) { return found }
    }
  }

  none
}

fn obstacle_in(sea: Sea, cell: Cell, hour: Int) -> Obstacle? {
  proved require sea.forecast.margin == 0
  claim (result is none) == is_open_water(sea, cell, hour)
  claim if result is some(found) and hour >= 0 { is_there(found, sea, cell, hour) }

  if sea.is_clear(cell, hour) { return none }
  if not cell.is_on_grid() { return :edge_of_chart }
  if sea.is_land(cell) { return :land }
  if hour >= forecast_hours { return :end_of_forecast }
  :waves(sea.weather(cell, hour).waves, hour)
}
