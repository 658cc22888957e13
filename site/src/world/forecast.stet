// The moving weather: a swell that drifts east, and storms on top of it.
import extra/perlin
import ../rules/sea { Cell, Weather, cell_count, forecast_hours, most_hours_off }
import ./voyages { Ocean, Storm }

const westerly_knots = 9.0
const knots_a_meter = 7.0

// Where the storm's eye is.
pub fn eye(storm: Storm, hour: F64) -> (F64, F64) {
  part = hour / F64(forecast_hours)
  (
    along_curve(storm.from.0, storm.by.0, storm.to.0, part),
    along_curve(storm.from.1, storm.by.1, storm.to.1, part),
  )
}

fn along_curve(from: F64, by: F64, to: F64, part: F64) -> F64 {
  rest = 1.0 - part
  rest * rest * from + 2.0 * rest * part * by + part * part * to
}

// How many meters the storm adds to the waves at its middle. It builds and fades over several days.
fn strength(storm: Storm, hour: F64) -> F64 {
  age = (hour - storm.peak_hour) / 100.0
  storm.meters * (-age * age).exp()
}

// The weather in every cell, at every hour that some timing brings into the week.
pub fn forecast(ocean: Ocean) -> List<Weather> {
  var all = List<Weather>()
  for hour in -most_hours_off..forecast_hours + most_hours_off {
    for index in 0..cell_count {
      cell = Cell.from_index(index)
      all.push(weather_at(ocean, F64(cell.x), F64(cell.y), F64(hour)))
    }
  }

  all
}

fn weather_at(ocean: Ocean, x: F64, y: F64, hour: F64) -> Weather {
  ripple = perlin.Noise { grid_spacing: 9.0, seed: ocean.seed }.sample(x - hour * 0.08, y)
  var meters = 1.7 + 0.7 * ripple, east = westerly_knots, south = 0.0
  for storm in ocean.storms {
    (eye_x, eye_y) = eye(storm, hour)
    radius = storm.radius * (1.0 + 0.15 * ripple)
    (across, down) = ((x - eye_x) / radius, (y - eye_y) / radius)
    spread = across * across + down * down
    added = strength(storm, hour) / (1.0 + 0.42 * spread).powi(3)
    meters += added

    // The wind circles the eye counterclockwise, so it's behind a ship that passes south of it
    // going east. It's still at the eye itself.
    swirl = knots_a_meter * added * (1.0 + 0.5 * spread) / (0.5 + spread).sqrt()
    east += swirl * down
    south -= swirl * across
  }

  Weather {
    waves: u8((meters * 10.0).round().to_int_clamped(0, 255)),
    wind_east: i8(east.round().to_int_clamped(-99, 99)),
    wind_south: i8(south.round().to_int_clamped(-99, 99)),
  }
}
