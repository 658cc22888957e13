// Small, plain seas for the rules' tests.
import random
import ./leg { Course }
import ./model { all_orders }
import ./sea {
  Cell, Forecast, HoursLate, HoursOff, Sea, Weather, cell_count, forecast_hours, forecast_index,
  forecast_size,
}

// Flat water with no land, and a limit of 6 m.
pub fn flat_sea(start: Cell = Cell { x: 2, y: 5 }, goal: Cell = Cell { x: 6, y: 5 }) -> Sea {
  Sea {
    start,
    goal,
    land: List.filled(cell_count, false),
    forecast: Forecast(List.filled(forecast_size, Weather {})),
    hours_late: 0,
    limit: 60,
  }
}

pub fn add_land(edit sea: Sea, x: Int, y: Int) { sea.land[Cell { x, y }.index()] = true }

pub fn with_margin(sea: Sea, margin: HoursOff) -> Sea {
  Sea { ..sea, forecast: Forecast(sea.forecast.weather.value, margin: margin) }
}

fn change_weather(edit sea: Sea, change: fn(edit List<Weather>)) {
  var all = sea.forecast.weather.value
  change(edit all)
  sea.forecast = Forecast(all, margin: sea.forecast.margin)
}

pub fn set_weather(edit sea: Sea, x: Int, y: Int, hour: Int, weather: Weather) {
  change_weather(edit sea, (edit all) => all[forecast_index(Cell { x, y }, hour)] = weather)
}

// Raises waves in one cell, from hour `from` until hour `until` begins.
pub fn add_waves(
  edit sea: Sea,
  x: Int,
  y: Int,
  waves: u8,
  from: Int = 0,
  until: Int = forecast_hours,
) {
  change_weather(edit sea, (edit all) => {
    for hour in from..until { all[forecast_index(Cell { x, y }, hour)].waves = waves }
  })
}

// A pond of 4 by 3 cells, which a gale closes at `closing_hour`. It has few enough routes to list.
pub fn pond(closing_hour: Int) -> Sea {
  var sea = flat_sea(start: Cell { x: 0, y: 1 }, goal: Cell { x: 3, y: 1 })
  sea.land.fill(true)
  for y in 0..3 {
    for x in 0..4 {
      sea.land[Cell { x, y }.index()] = false
      add_waves(edit sea, x, y, 99, from: closing_hour)
    }
  }

  sea
}

// A pond that closes at hour 17, with squalls that come and go. A few are over the limit.
pub fn squally_pond(seed: Int) -> Sea {
  var sea = pond(17), rng = random.new(seed)
  for _ in 0..16 {
    (x, y, from) = (rng.below(4), rng.below(3), rng.below(14))
    add_waves(edit sea, x, y, u8(25 + rng.below(40)), from: from, until: min(from + 6, 17))
  }

  sea
}

// The same pond, with a wind of its own in each cell at each hour.
pub fn windy_pond(seed: Int) -> Sea {
  var sea = squally_pond(seed), rng = random.new(seed)
  week_start = forecast_index(Cell { x: 0, y: 0 }, 0)
  change_weather(edit sea, (edit all) => {
    for edit weather in all[week_start..week_start + 17 * cell_count] {
      weather.wind_east = i8(rng.below(121) - 60)
      weather.wind_south = i8(rng.below(121) - 60)
    }
  })

  sea
}

// Open sea with a few islands, where every cell has its own waves and wind at every hour. Waves
// come in half meters, so that neighbors often tie, and a few are at the limit or just over it.
pub fn wild_sea(seed: Int) -> Sea {
  var sea = flat_sea(), rng = random.new(seed)
  for edit is_land in sea.land { is_land = rng.below(25) == 0 }
  sea.forecast = Forecast(List.filled_by(forecast_size, _ => Weather {
    waves: if rng.below(40) == 0 { 61 } else { u8(5 * rng.below(13)) },
    wind_east: i8(rng.below(121) - 60),
    wind_south: i8(rng.below(121) - 60),
  }))

  sea
}

// A wild sea with so few waves over the limit that many legs are clear of them in every timing.
pub fn uncertain_sea(seed: Int, hours_late: HoursLate, margin: HoursOff) -> Sea {
  var sea = wild_sea(seed), rng = random.new(seed)
  change_weather(edit sea, (edit all) => {
    for edit weather in all {
      if weather.waves > 60 and rng.below(3) > 0 { weather.waves = 60 }
    }
  })

  with_margin(sea.in_timing(hours_late), margin)
}

// Every order, from each edge and corner of the chart and from its middle, at the first hours of
// the forecast, in the middle of it, and at each hour that's too near its end for some order.
pub fn many_courses() -> List<Course> {
  var courses = List<Course>()
  for x in [0, 1, 14, 28, 29] {
    for y in [0, 1, 8, 16, 17] {
      for hour in [0, 1, 77, 155, 156, 159, 160, 161, 162, 163, 164, 165, 166] {
        courses.append(all_orders().map(order => Course { from: Cell { x, y }, hour, order }))
      }
    }
  }

  courses
}
