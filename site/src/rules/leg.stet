// Judges one leg, hour by hour, by the weather in the cells where the ship is during that hour.
import ./order { Order }
import ./sea { Cell, Sea, Weather, forecast_hours }
import ./toll

// An order that's given in a cell, at an hour.
pub data Course { from: Cell, hour: Int, order: Order }

// Fuel is in tenths of a tonne, and roughness in tenths of a point, which is how they're shown.
pub data Leg { course: Course, fuel: Int, roughness: Int }

pub fn Course.end(self) -> Cell { @order.end_from(@from) }

pub fn Course.end_hour(self) -> Int { @hour + @order.hours() }

// Whether the ship is in this cell, or on its edge, so many minutes into the leg.
pub spec fn touches(course: Course, minute: Int, cell: Cell) -> Bool {
  minutes = 60 * course.order.hours()
  across = (cell.x - course.from.x) * minutes - course.order.east() * minute
  down = (cell.y - course.from.y) * minutes - course.order.south() * minute
  -minutes <= 2 * across <= minutes and -minutes <= 2 * down <= minutes
}

// At no minute of the leg is the ship off the chart, on land, or in waves that are over its limit
// at that hour.
pub spec fn is_safe(sea: Sea, course: Course) -> Bool {
  every minute in 0..60 * course.order.hours() {
    every cell: Cell {
      if touches(course, minute, cell) { sea.is_clear(cell, course.hour + minute / 60) }
    }
  }
}

pub spec fn is_inside_forecast(course: Course) -> Bool {
  course.from.is_on_grid()
    and course.end().is_on_grid()
    and 0 <= course.hour
    and course.hour + course.order.hours() <= forecast_hours
}

// The first and last cell along one axis that the ship touches in hour `step` of a leg, counted
// from where the leg starts. The whole leg moves it by `cells`, and takes `hours`.
fn reach(cells: Int, hours: Int, step: Int) -> (Int, Int) {
  require hours > 0

  (before, after) = (cells * step, cells * (step + 1))
  first = (2 * min(before, after) - hours).ceil_div(2 * hours)
  last = (2 * max(before, after) + hours).floor_div(2 * hours)
  (first, last)
}

// The corners of the smallest block of cells that holds the ship through hour `step` of the leg.
pub fn Course.berth(self, step: Int) -> (Cell, Cell) {
  (west, east) = reach(@order.east(), @order.hours(), step)
  (north, south) = reach(@order.south(), @order.hours(), step)
  (Cell { x: @from.x + west, y: @from.y + north }, Cell { x: @from.x + east, y: @from.y + south })
}

spec fn is_in_berth(course: Course, step: Int, cell: Cell) -> Bool {
  (first, last) = course.berth(step)
  first.x <= cell.x <= last.x and first.y <= cell.y <= last.y
}

spec fn is_berth_clear(sea: Sea, course: Course, step: Int) -> Bool {
  every cell: Cell {
    if is_in_berth(course, step, cell) { sea.is_clear(cell, course.hour + step) }
  }
}

proof fn reach_covers(cells: Int, hours: Int, minute: Int, offset: Int) {
  require -2 <= cells <= 2 and 1 <= hours <= 13 and 0 <= minute < 60 * hours
  require -60 * hours <= 2 * (offset * 60 * hours - cells * minute) <= 60 * hours
  claim reach(cells, hours, minute / 60).0 <= offset <= reach(cells, hours, minute / 60).1
}

proof fn berth_covers(course: Course, minute: Int, cell: Cell) {
  require 0 <= minute < 60 * course.order.hours() and touches(course, minute, cell)
  claim is_in_berth(course, minute / 60, cell)

  reach_covers(course.order.east(), course.order.hours(), minute, cell.x - course.from.x)
  reach_covers(course.order.south(), course.order.hours(), minute, cell.y - course.from.y)
}

// The roughest weather in the ship's berth during hour `step`, or none if any of it isn't clear.
pub fn weather_met(sea: Sea, course: Course, step: Int) -> Weather? {
  claim if result is not none { is_berth_clear(sea, course, step) }

  hour = course.hour + step
  (first, last) = course.berth(step)
  if not sea.is_clear(first, hour) { return none }
  var roughest = sea.weather(first, hour)
  for y in first.y..last.y + 1 {
    invariant every done: Cell {
      if first.x <= done.x <= last.x and first.y <= done.y < y { sea.is_clear(done, hour) }
    }

    for x in first.x..last.x + 1 {
      invariant every done: Cell {
        if first.x <= done.x < x and done.y == y { sea.is_clear(done, hour) }
      }

      cell = Cell { x, y }
      if not sea.is_clear(cell, hour) { return none }
      weather = sea.weather(cell, hour)
      if weather.waves > roughest.waves { roughest = weather }
    }
  }

  roughest
}

// What the leg costs, or none if the ship may not sail it.
pub fn judge(sea: Sea, course: Course) -> Leg? {
  claim if result is some(leg) { leg.course == course and is_safe(sea, course) }
  claim if result is not none { is_inside_forecast(course) }

  var kilograms = 0, hundredths = 0
  for step in 0..course.order.hours() {
    invariant every done in 0..step { is_berth_clear(sea, course, done) }

    weather = try weather_met(sea, course, step)
    kilograms += toll.hourly_fuel(course.order, weather)
    hundredths += toll.hourly_roughness(weather)
  }

  prove every minute in 0..60 * course.order.hours() {
    every cell: Cell {
      if touches(course, minute, cell) { is_in_berth(course, minute / 60, cell) }
    }
  } by {
    berth_covers(course, minute, cell)
  }

  Leg { course, fuel: (kilograms + 50) / 100, roughness: (hundredths + 5) / 10 }
}
