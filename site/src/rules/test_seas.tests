// Small, plain seas for the rules' tests.
import random
import ./leg { Course, judge }
import ./order { Heading, Order, Pace }
import ./route { Route, sail }
import ./sea { Cell, Sea, Weather, cell_count, forecast_hours }

// Flat water with no land, and a limit of 6 m.
pub fn flat_sea(start: Cell = Cell { x: 2, y: 5 }, goal: Cell = Cell { x: 6, y: 5 }) -> Sea {
  Sea {
    start,
    goal,
    land: List.filled(cell_count, false),
    forecast: List.filled(cell_count * forecast_hours, Weather {}),
    limit: 60,
  }
}

pub fn add_land(edit sea: Sea, x: Int, y: Int) { sea.land[Cell { x, y }.index()] = true }

// Raises waves in one cell, from hour `from` until hour `until` begins.
pub fn add_waves(
  edit sea: Sea,
  x: Int,
  y: Int,
  waves: u8,
  from: Int = 0,
  until: Int = forecast_hours,
) {
  for hour in from..until {
    sea.forecast[hour * cell_count + Cell { x, y }.index()].waves = waves
  }
}

// A pond of 4 by 3 cells, which a gale closes at `closing_hour`. It has few enough routes to list.
pub fn pond(closing_hour: Int) -> Sea {
  var sea = flat_sea(start: Cell { x: 0, y: 1 }, goal: Cell { x: 3, y: 1 })
  sea.land.fill(true)
  for y in 0..3 {
    for x in 0..4 {
      sea.land[Cell { x, y }.index()] = false
      add_waves(edit sea, x, y, 99, from: closing_hour)
    }
  }

  sea
}

// A pond that closes at hour 17, with squalls that come and go. A few are over the limit.
pub fn squally_pond(seed: Int) -> Sea {
  var sea = pond(17), rng = random.new(seed)
  for _ in 0..16 {
    (x, y, from) = (rng.below(4), rng.below(3), rng.below(14))
    add_waves(edit sea, x, y, u8(25 + rng.below(40)), from: from, until: min(from + 6, 17))
  }

  sea
}

// Every route, found by trying each order in turn after those given, which end in `from` at `hour`.
pub fn every_route(sea: Sea, from: Cell, hour: Int = 0, orders: [Order] = []) -> List<Route> {
  if sail(sea, orders) is some(route) { return [route] }
  var choices: List<Order> = [:wait], routes = List<Route>()
  for heading in Heading.all {
    choices.append(Pace.all.map(pace => Order.steam(heading, pace)))
  }

  for order in choices {
    course = Course { from, hour, order }
    if judge(sea, course) is none { continue }
    routes.append(every_route(sea, course.end(), hour: course.end_hour(), orders: orders + [order]))
  }

  routes
}
