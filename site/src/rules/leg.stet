// Judges one leg, hour by hour, by the weather in the cells where the ship is during that hour.
import ./order { Order }
import ./sea { Cell, HoursLate, Sea, Weather, counts, forecast_for, forecast_hours, is_open_water }
import ./toll

part proofs/leg

// An order that's given in a cell, at an hour.
pub data Course { from: Cell, hour: Int, order: Order }

// Fuel is in tenths of a tonne, and roughness in tenths of a point, which is how they're shown.
pub data Leg { course: Course, fuel: Int, roughness: Int }

pub fn Course.end(self) -> Cell { @order.end_from(@from) }

pub fn Course.end_hour(self) -> Int { @hour + @order.hours() }

// Whether the ship is in this cell, or on its edge, so many minutes into the leg.
pub spec fn touches(course: Course, minute: Int, cell: Cell) -> Bool {
  minutes = 60 * course.order.hours()
  across = (cell.x - course.from.x) * minutes - course.order.east() * minute
  down = (cell.y - course.from.y) * minutes - course.order.south() * minute
  -minutes <= 2 * across <= minutes and -minutes <= 2 * down <= minutes
}

// At no minute of the leg is the ship off the chart, on land, or in waves that are over its limit
// at that hour in any timing that counts.
pub spec fn is_safe(sea: Sea, course: Course) -> Bool {
  every minute in 0..60 * course.order.hours() {
    every cell: Cell {
      if touches(course, minute, cell) { is_open_water(sea, cell, course.hour + minute / 60) }
    }
  }
}

// Whether the ship touches this cell during hour `step` of the leg. The stroke of an hour belongs
// both to the hour that ends and to the one that begins.
pub spec fn meets(course: Course, step: Int, cell: Cell) -> Bool {
  opaque

  any minute in 60 * step..=60 * step + 60 { touches(course, minute, cell) }
}

pub spec fn is_hour_clear(sea: Sea, course: Course, step: Int) -> Bool {
  every cell: Cell {
    if meets(course, step, cell) { is_open_water(sea, cell, course.hour + step) }
  }
}

// The legs that the rules allow: those that have nothing in their way.
pub spec fn is_allowed(sea: Sea, course: Course) -> Bool {
  every step in 0..course.order.hours() { is_hour_clear(sea, course, step) }
}

// Of the cells that the ship touches in this hour, this one has the highest waves at that hour. A
// tie goes to the northernmost, and then to the westernmost.
spec fn is_roughest(sea: Sea, course: Course, step: Int, cell: Cell) -> Bool {
  meets(course, step, cell) and every other: Cell {
    if meets(course, step, other) { counts_before(sea, course.hour + step, cell, other) }
  }
}

spec fn counts_before(sea: Sea, hour: Int, cell: Cell, other: Cell) -> Bool {
  gap = Int(forecast_for(sea, cell, hour).waves) - forecast_for(sea, other, hour).waves
  gap > 0 or (gap == 0 and (cell.y < other.y or (cell.y == other.y and cell.x <= other.x)))
}

// The waves and the wind both come from the roughest cell, at the hour that the ship is there.
pub spec fn is_weather_met(sea: Sea, course: Course, step: Int, weather: Weather) -> Bool {
  opaque

  any cell: Cell {
    is_roughest(sea, course, step, cell) and weather == forecast_for(sea, cell, course.hour + step)
  }
}

// The leg's fuel and roughness are the tolls for each of its hours in this weather, added up and
// then rounded to the nearest tenth.
spec fn is_priced_by(sea: Sea, leg: Leg, hourly: [Weather]) -> Bool {
  order = leg.course.order
  hourly.size == order.hours()
    and (every step in 0..hourly.size { is_weather_met(sea, leg.course, step, hourly[step]) })
    and leg.fuel == (hourly.sum(weather => toll.hourly_fuel(order, weather)) + 50) / 100
    and leg.roughness == (hourly.sum(weather => toll.hourly_roughness(weather)) + 5) / 10
}

// The leg is allowed, and costs what the weather along it makes it cost.
pub spec fn is_by_the_rules(sea: Sea, leg: Leg) -> Bool {
  opaque

  claim if result { is_inside_forecast(leg.course) } by { an_allowed_leg_is_safe(sea, leg.course) }

  is_allowed(sea, leg.course) and any hourly: List<Weather> { is_priced_by(sea, leg, hourly) }
}

pub spec fn is_inside_forecast(course: Course) -> Bool {
  course.from.is_on_grid()
    and course.end().is_on_grid()
    and 0 <= course.hour
    and course.hour + course.order.hours() <= forecast_hours
}

// The first and last cell along one axis that the ship touches in hour `step` of a leg, counted
// from where the leg starts. The whole leg moves it by `cells`, and takes `hours`.
fn reach(cells: Int, hours: Int, step: Int) -> (Int, Int) {
  require hours > 0

  (before, after) = (cells * step, cells * (step + 1))
  first = (2 * min(before, after) - hours).ceil_div(2 * hours)
  last = (2 * max(before, after) + hours).floor_div(2 * hours)
  (first, last)
}

// The corners of the block of cells that the ship touches in hour `step` of the leg.
pub fn Course.berth(self, step: Int) -> (Cell, Cell) {
  proved require 0 <= step < @order.hours()
  claim result.0.x <= result.1.x and result.0.y <= result.1.y
  claim every cell: Cell {
    meets(self, step, cell)
      == (result.0.x <= cell.x <= result.1.x and result.0.y <= cell.y <= result.1.y)
  }

  prove every cell: Cell { meets(self, step, cell) == is_in_reach(self, step, cell) } by {
    meets_all_in_reach(self, step, cell)
  }

  (west, east) = reach(@order.east(), @order.hours(), step)
  (north, south) = reach(@order.south(), @order.hours(), step)
  (Cell { x: @from.x + west, y: @from.y + north }, Cell { x: @from.x + east, y: @from.y + south })
}

// The roughest weather in the ship's berth during hour `step`, or none if any of it isn't clear.
pub fn weather_met(sea: Sea, course: Course, step: Int) -> Weather? {
  proved require 0 <= step < course.order.hours()
  claim (result is not none) == is_hour_clear(sea, course, step)
  claim if result is some(weather) { is_weather_met(sea, course, step, weather) }

  hour = course.hour + step
  (first, last) = course.berth(step)
  if not sea.is_clear(first, hour) { return none }
  var roughest = sea.weather(first, hour)

  // The cell that `roughest` came from.
  spec var worst = first
  for y in first.y..last.y + 1 {
    invariant meets(course, step, worst) and roughest == forecast_for(sea, worst, hour)

    for x in first.x..last.x + 1 {
      invariant meets(course, step, worst) and roughest == forecast_for(sea, worst, hour)
      invariant worst == first or worst.y < y or (worst.y == y and worst.x < x)
      invariant every done: Cell {
        if first.x <= done.x <= last.x
            and first.y <= done.y
            and (done.y < y or (done.y == y and done.x < x)) {
          is_open_water(sea, done, hour) and counts_before(sea, hour, worst, done)
        }
      }

      cell = Cell { x, y }
      if not sea.is_clear(cell, hour) { return none }
      weather = sea.weather(cell, hour)
      if weather.waves > roughest.waves {
        roughest = weather
        spec worst = cell
      }
    }
  }

  roughest
}

// What the leg costs, or none if the ship may not sail it.
pub fn judge(sea: Sea, course: Course) -> Leg? {
  claim (result is not none) == is_allowed(sea, course)
  claim if result is some(leg) { leg.course == course and is_safe(sea, course) }
  claim if result is some(leg) { is_by_the_rules(sea, leg) }
  claim if result is not none { is_inside_forecast(course) }

  var kilograms = 0, hundredths = 0
  spec var hourly = List<Weather>()
  for step in 0..course.order.hours() {
    invariant kilograms == hourly.sum(weather => toll.hourly_fuel(course.order, weather))
    invariant hundredths == hourly.sum(weather => toll.hourly_roughness(weather))

    weather = try weather_met(sea, course, step)
    spec hourly = hourly + [weather]
    kilograms += toll.hourly_fuel(course.order, weather)
    hundredths += toll.hourly_roughness(weather)
  }

  Leg { course, fuel: (kilograms + 50) / 100, roughness: (hundredths + 5) / 10 }
}
