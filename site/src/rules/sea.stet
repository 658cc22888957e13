// The ocean as a ship meets it: a grid of cells, with a forecast for each cell and hour.

pub const columns = 30
pub const rows = 18
pub const cell_count = columns * rows
pub const cell_miles = 60

// Hours count from the moment of sailing. A ship has to be in port when the forecast ends.
pub const forecast_hours = 168

// A timing is how many hours late all the weather comes, and is negative if it comes early.
pub const most_hours_off = 18
pub type HoursLate = Int where -most_hours_off <= it <= most_hours_off

// The forecast runs past both ends of the week, so that it has the weather for every timing.
pub const forecast_size = cell_count * (forecast_hours + 2 * most_hours_off)

// x runs east and y runs south.
pub data Cell { x: Int, y: Int }

// Waves are in tenths of a meter. The wind is in knots, along the direction that it blows toward.
pub data Weather { waves: u8 = 0, wind_east: i8 = 0, wind_south: i8 = 0 }

pub data Sea {
  start: Cell,
  goal: Cell,
  land: List<Bool>,
  forecast: Frozen<List<Weather>>,
  // The timing that's showing.
  hours_late: HoursLate,
  // The highest waves that the ship may meet, in tenths of a meter.
  limit: Int,
} where land.size == cell_count and forecast.size == forecast_size

pub fn Cell.is_on_grid(self) -> Bool { 0 <= @x < columns and 0 <= @y < rows }

pub fn Cell.index(self) -> Int { @y * columns + @x }

pub fn Cell.from_index(index: Int) -> Cell { Cell { x: index % columns, y: index / columns } }

pub fn Sea.is_land(self, cell: Cell) -> Bool { @land[cell.index()] }

// The weather from `hour` until the next hour begins.
pub fn Sea.weather(self, cell: Cell, hour: Int) -> Weather {
  @forecast[forecast_index(cell, hour - @hours_late)]
}

pub fn forecast_index(cell: Cell, hour: Int) -> Int {
  (hour + most_hours_off) * cell_count + cell.index()
}

// The claims say where a ship may be in these words of their own, so that a slip in `is_clear`
// doesn't change them too.
pub spec fn is_open_water(sea: Sea, cell: Cell, hour: Int) -> Bool {
  if cell.x < 0 or cell.x >= columns or cell.y < 0 or cell.y >= rows { return false }
  if hour < 0 or hour >= forecast_hours { return false }
  not sea.land[cell.y * columns + cell.x] and forecast_for(sea, cell, hour).waves <= sea.limit
}

// The forecast begins 18 hours before the week. It runs through each hour's rows from the north,
// and each row from the west.
pub spec fn forecast_for(sea: Sea, cell: Cell, hour: Int) -> Weather {
  sea.forecast.get(((18 + hour - sea.hours_late) * rows + cell.y) * columns + cell.x)
    else Weather {}
}

// Whether a ship may be in this cell during this hour.
pub fn Sea.is_clear(self, cell: Cell, hour: Int) -> Bool {
  claim result == is_open_water(self, cell, hour)

  cell.is_on_grid()
    and 0 <= hour < forecast_hours
    and not @is_land(cell)
    and @weather(cell, hour).waves <= @limit
}
