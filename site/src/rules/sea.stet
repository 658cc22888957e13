// The ocean as a ship meets it: a grid of cells, with a forecast for each cell and hour.

pub const columns = 30
pub const rows = 18
pub const cell_count = columns * rows
pub const cell_miles = 60

// Hours count from the moment of sailing. A ship has to be in port when the forecast ends.
pub const forecast_hours = 168

// A timing is how many hours late all the weather comes, and is negative if it comes early.
pub const most_hours_off = 18
pub type HoursLate = Int where -most_hours_off <= it <= most_hours_off
pub type HoursOff = Int where 0 <= it <= most_hours_off

// The forecast runs past both ends of the week, so that it has the weather for every timing.
pub const forecast_size = cell_count * (forecast_hours + 2 * most_hours_off)

// x runs east and y runs south.
pub data Cell { x: Int, y: Int }

// Waves are in tenths of a meter. The wind is in knots, along the direction that it blows toward.
pub data Weather { waves: u8 = 0, wind_east: i8 = 0, wind_south: i8 = 0 }

// The weather as it's forecast, and how far off its timing may be.
pub data Forecast {
  weather: Frozen<List<Weather>>,
  // Unless it's 0, every timing from this many hours early to this many late counts.
  margin: HoursOff = 0,
  // The highest waves that those timings bring to each cell at each hour, so that a search needn't
  // go through them all for each leg.
  highest_waves: List<u8> = [],
}
  where weather.size == forecast_size
    and (margin == 0 or highest_waves == highest_within(weather, margin))

pub fn Forecast.new(take weather: List<Weather>, margin: HoursOff = 0) -> Forecast {
  highest: List<u8> = if margin == 0 { [] } else { highest_within(weather, margin) }
  Forecast { weather: Frozen.of(weather), margin, highest_waves: highest }
}

fn highest_within(weather: [Weather], margin: HoursOff) -> List<u8> {
  claim result.size == cell_count * forecast_hours
  claim every at in 0..result.size {
    (every hour in 18 - margin..=18 + margin {
      weather[hour * cell_count + at].waves <= result[at]
    })
      and any hour in 18 - margin..=18 + margin {
        weather[hour * cell_count + at].waves == result[at]
      }
  }

  List.filled_by(cell_count * forecast_hours, at => {
    var highest: u8 = 0
    for hour in most_hours_off - margin..=most_hours_off + margin {
      highest = max(highest, weather[hour * cell_count + at].waves)
    }

    highest
  })
}

pub data Sea {
  start: Cell,
  goal: Cell,
  land: List<Bool>,
  forecast: Forecast,
  // The timing that's showing, which counts whatever the margin.
  hours_late: HoursLate,
  // The highest waves that the ship may meet, in tenths of a meter.
  limit: Int,
} where land.size == cell_count

// The same ocean, where just this timing counts.
pub fn Sea.in_timing(self, hours_late: HoursLate) -> Sea {
  claim every other: HoursLate { counts(result, other) == (other == hours_late) }
  claim result.forecast.weather == @forecast.weather and result.limit == @limit
  claim result.start == @start and result.goal == @goal and result.land == @land

  Sea { ..self, forecast: Forecast { weather: @forecast.weather }, hours_late }
}

// The timings that count. The one that's showing may be there twice.
pub fn Sea.timings(self) -> List<HoursLate> {
  claim every hours_late: HoursLate { result.has(hours_late) == counts(self, hours_late) }

  var timings: List<HoursLate> = [@hours_late]
  if @forecast.margin == 0 { return timings }
  for hours_late in -@forecast.margin..=@forecast.margin { timings.push(hours_late) }
  timings
}

pub fn Cell.is_on_grid(self) -> Bool { 0 <= @x < columns and 0 <= @y < rows }

pub fn Cell.index(self) -> Int { @y * columns + @x }

pub fn Cell.from_index(index: Int) -> Cell { Cell { x: index % columns, y: index / columns } }

pub fn Sea.is_land(self, cell: Cell) -> Bool { @land[cell.index()] }

// The weather from `hour` until the next hour begins.
pub fn Sea.weather(self, cell: Cell, hour: Int) -> Weather {
  @forecast.weather[forecast_index(cell, hour - @hours_late)]
}

pub fn forecast_index(cell: Cell, hour: Int) -> Int {
  (hour + most_hours_off) * cell_count + cell.index()
}

// The claims say where a ship may be in these words of their own, so that a slip in `is_clear`
// doesn't change them too.
pub spec fn is_open_water(sea: Sea, cell: Cell, hour: Int) -> Bool {
  if cell.x < 0 or cell.x >= columns or cell.y < 0 or cell.y >= rows { return false }
  if hour < 0 or hour >= forecast_hours { return false }
  not sea.land[cell.y * columns + cell.x] and every hours_late: HoursLate {
    if counts(sea, hours_late) { forecast_if(sea, hours_late, cell, hour).waves <= sea.limit }
  }
}

pub spec fn counts(sea: Sea, hours_late: Int) -> Bool {
  margin = sea.forecast.margin
  hours_late == sea.hours_late or (margin > 0 and -margin <= hours_late <= margin)
}

// The forecast begins 18 hours before the week. It runs through each hour's rows from the north,
// and each row from the west.
pub spec fn forecast_if(sea: Sea, hours_late: Int, cell: Cell, hour: Int) -> Weather {
  sea.forecast.weather.get(((18 + hour - hours_late) * rows + cell.y) * columns + cell.x)
    else Weather {}
}

pub spec fn forecast_for(sea: Sea, cell: Cell, hour: Int) -> Weather {
  forecast_if(sea, sea.hours_late, cell, hour)
}

// Whether a ship may be in this cell during this hour.
pub fn Sea.is_clear(self, cell: Cell, hour: Int) -> Bool {
  claim result == is_open_water(self, cell, hour)

  cell.is_on_grid()
    and 0 <= hour < forecast_hours
    and not @is_land(cell)
    and @weather(cell, hour).waves <= @limit
    and (@forecast.margin == 0
      or @forecast.highest_waves[hour * cell_count + cell.index()] <= @limit)
}
