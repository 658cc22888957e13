// Small, plain seas for the rules' tests.
import ./sea { Cell, Sea, Weather, cell_count, forecast_hours }

// Flat water with no land, and a limit of 6 m.
pub fn flat_sea(start: Cell = Cell { x: 2, y: 5 }, goal: Cell = Cell { x: 6, y: 5 }) -> Sea {
  Sea {
    start,
    goal,
    land: List.filled(cell_count, false),
    forecast: List.filled(cell_count * forecast_hours, Weather {}),
    limit: 60,
  }
}

pub fn add_land(edit sea: Sea, x: Int, y: Int) { sea.land[Cell { x, y }.index()] = true }

// Raises waves in one cell, from hour `from` until hour `until` begins.
pub fn add_waves(
  edit sea: Sea,
  x: Int,
  y: Int,
  waves: u8,
  from: Int = 0,
  until: Int = forecast_hours,
) {
  for hour in from..until {
    sea.forecast[hour * cell_count + Cell { x, y }.index()].waves = waves
  }
}
