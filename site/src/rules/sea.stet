// The ocean as a ship meets it: a grid of cells, with a forecast for each cell and hour.

pub const columns = 30
pub const rows = 18
pub const cell_count = columns * rows
pub const cell_miles = 60

// Hours count from the moment of sailing. A ship has to be in port when the forecast ends.
pub const forecast_hours = 168

// x runs east and y runs south.
pub data Cell { x: Int, y: Int }

// Waves are in tenths of a meter. The wind is in knots, along the direction that it blows toward.
pub data Weather { waves: u8 = 0, wind_east: i8 = 0, wind_south: i8 = 0 }

pub data Sea {
  start: Cell,
  goal: Cell,
  land: List<Bool>,
  forecast: List<Weather>,
  // The highest waves that the ship may meet, in tenths of a meter.
  limit: Int,
} where land.size == cell_count and forecast.size == cell_count * forecast_hours

pub fn Cell.is_on_grid(self) -> Bool { 0 <= @x < columns and 0 <= @y < rows }

pub fn Cell.index(self) -> Int { @y * columns + @x }

pub fn Cell.from_index(index: Int) -> Cell { Cell { x: index % columns, y: index / columns } }

pub fn Sea.is_land(self, cell: Cell) -> Bool { @land[cell.index()] }

// The weather from `hour` until the next hour begins.
pub fn Sea.weather(self, cell: Cell, hour: Int) -> Weather {
  @forecast[hour * cell_count + cell.index()]
}

// The claims say where a ship may be in these words of their own, so that a slip in `is_clear`
// doesn't change them too.
pub spec fn is_open_water(sea: Sea, cell: Cell, hour: Int) -> Bool {
  if cell.x < 0 or cell.x >= columns or cell.y < 0 or cell.y >= rows { return false }
  if hour < 0 or hour >= forecast_hours { return false }
  not sea.land[cell.y * columns + cell.x] and forecast_for(sea, cell, hour).waves <= sea.limit
}

// The forecast runs through each hour's rows from the north, and each row from the west.
pub spec fn forecast_for(sea: Sea, cell: Cell, hour: Int) -> Weather {
  sea.forecast.get((hour * rows + cell.y) * columns + cell.x) else Weather {}
}

// Whether a ship may be in this cell during this hour.
pub fn Sea.is_clear(self, cell: Cell, hour: Int) -> Bool {
  claim result == is_open_water(self, cell, hour)

  cell.is_on_grid()
    and 0 <= hour < forecast_hours
    and not @is_land(cell)
    and @weather(cell, hour).waves <= @limit
}
