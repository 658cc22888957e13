// Where things go on the chart, and the paths that draw its land and weather.
import ../rules/sea { Cell, Sea, cell_count, columns, forecast_hours, rows }
import ../world/forecast { eye }
import ../world/land { inland, sample_place, samples_a_cell }
import ../world/voyages { Ocean, Storm }
import ./contours { Field }
import ./shapes { Point, rounded_loop }

pub const cell_size = 40.0
pub const width = F64(columns) * cell_size
pub const height = F64(rows) * cell_size

// The wave heights, in meters, at which the sea's shade changes.
pub const wave_levels = [2, 3, 4, 5, 6, 7, 8, 9]

// A place that's measured in cells, as a point on the chart.
pub fn place(x: F64, y: F64) -> Point {
  Point { x: (x + 0.5) * cell_size, y: (y + 0.5) * cell_size }
}

pub fn middle_of(cell: Cell) -> Point { place(F64(cell.x), F64(cell.y)) }

// The cell that a point is in, or the nearest one.
pub fn cell_at(point: Point) -> Cell {
  Cell {
    x: (point.x / cell_size).floor().to_int_clamped(0, columns - 1),
    y: (point.y / cell_size).floor().to_int_clamped(0, rows - 1),
  }
}

pub fn storm_place(storm: Storm, hour: F64) -> Point {
  (x, y) = eye(storm, hour)
  place(x, y)
}

// The forecast's hour that a moment falls in. The very end of the week counts as its last hour.
pub fn forecast_hour(hour: F64) -> Int { hour.floor().to_int_clamped(0, forecast_hours - 1) }

expect forecast_hour(167.9) == 167 and forecast_hour(168.0) == 167

pub data Terrain { shallows: Text, coast: Text, hills: Text }

pub fn terrain(ocean: Ocean) -> Terrain {
  (across, down) = (columns * samples_a_cell + 1, rows * samples_a_cell + 1)
  values = List.filled_by(
    across * down,
    i => inland(ocean, sample_place(i % across), sample_place(i / across)),
  )
  field = Field { width: across, height: down, values }
  spacing = cell_size / F64(samples_a_cell)
  Terrain {
    shallows: outline_path(field, -0.35, spacing, 0.0),
    coast: outline_path(field, 0.0, spacing, 0.0),
    hills: outline_path(field, 0.55, spacing, 0.0),
  }
}

// A path for each of `wave_levels`. They ease from one hour to the next, so that storms glide.
pub fn wave_bands(sea: Sea, hour: F64) -> List<Text> {
  now = forecast_hour(hour)
  (next, part) = (forecast_hour(hour + 1.0), hour - F64(now))
  values = List.filled_by(cell_count, index => {
    cell = Cell.from_index(index)
    (before, after) = (F64(sea.weather(cell, now).waves), F64(sea.weather(cell, next).waves))
    (before + (after - before) * part) / 10.0
  })

  // Heights are in whole tenths, so a level between two of them gives a steadier line.
  field = Field { width: columns, height: rows, values }
  wave_levels.map(meters => outline_path(field, F64(meters) + 0.05, cell_size, cell_size / 2.0))
}

fn outline_path(field: Field, level: F64, spacing: F64, margin: F64) -> Text {
  var path = ""
  for outline in field.outlines(level) {
    points = outline.map(it => Point { x: it.x * spacing + margin, y: it.y * spacing + margin })
    path.add(rounded_loop(points))
  }

  path
}

// A square for each cell whose waves are over the limit. They're the very cells that the rules see.
pub fn closed_cells(sea: Sea, hour: Int) -> Text {
  squares(cell => sea.weather(cell, hour).waves > sea.limit)
}

// A square for each cell that a ship could be in at this hour, but for the margin.
pub fn margin_cells(sea: Sea, hour: Int) -> Text {
  showing = sea.in_timing(sea.hours_late)
  squares(cell => showing.is_clear(cell, hour) and not sea.is_clear(cell, hour))
}

pub fn land_squares(sea: Sea) -> Text { squares(cell => sea.is_land(cell)) }

fn squares(is_wanted: fn(Cell) -> Bool) -> Text {
  var path = ""
  for index in 0..cell_count {
    cell = Cell.from_index(index)
    if not is_wanted(cell) { continue }
    corner = place(F64(cell.x) - 0.5, F64(cell.y) - 0.5)
    path.add("M{corner.text()}h{cell_size}v{cell_size}h-{cell_size}z")
  }

  path
}

// An arrow in every other cell that has a strong wind. The stronger, the longer.
pub fn wind_arrows(sea: Sea, hour: Int) -> Text {
  var path = ""
  for index in 0..cell_count {
    cell = Cell.from_index(index)
    weather = sea.weather(cell, hour)
    (east, south) = (F64(weather.wind_east), F64(weather.wind_south))
    if (cell.x + cell.y) % 2 == 0 and east.hypot(south) >= 15.0 {
      path.add(arrow(middle_of(cell), east * 0.7, south * 0.7))
    }
  }

  path
}

fn arrow(middle: Point, east: F64, south: F64) -> Text {
  tail = Point { x: middle.x - east / 2.0, y: middle.y - south / 2.0 }
  tip = Point { x: middle.x + east / 2.0, y: middle.y + south / 2.0 }
  barb = 5.0 / east.hypot(south)
  left = Point { x: tip.x - barb * (east + 0.6 * south), y: tip.y - barb * (south - 0.6 * east) }
  right = Point { x: tip.x - barb * (east - 0.6 * south), y: tip.y - barb * (south + 0.6 * east) }
  "M{tail.text()}L{tip.text()}M{left.text()}L{tip.text()}L{right.text()}"
}
