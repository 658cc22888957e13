// What an hour at sea costs. The numbers are made up, but they bend the way that a ship's do.
import ./order { Order }
import ./sea { Weather }

// Waves up to this height, in tenths of a meter, don't count as rough.
pub const easy_waves = 20

// What the generators burn in an hour, in kilograms.
const idle_fuel = 350

// The fuel for an hour, in kilograms. The engine's share grows with the cube of the speed. It rises
// by 2% for each square meter of wave height, and by 1% for each knot of head wind. A following
// wind takes as much off, but never more than a quarter in all.
pub fn hourly_fuel(order: Order, weather: Weather) -> Int {
  claim result >= idle_fuel

  if order is :wait { return idle_fuel }
  (miles, hours) = (order.miles(), order.hours())
  engine = 45 * miles * miles * miles / (100 * hours * hours * hours)
  waves = Int(weather.waves)
  percent = 100 + waves * waves / 50 - following_wind(order, weather)
  idle_fuel + engine * max(percent, 75) / 100
}

// The part of the wind that blows along the ship's way, in knots.
fn following_wind(order: Order, weather: Weather) -> Int {
  along = order.east() * Int(weather.wind_east) + order.south() * Int(weather.wind_south)
  along * 60 / order.miles()
}

// The roughness of an hour, in hundredths of a point. It's the square of the meters by which the
// waves pass `easy_waves`, so an hour in 3 m is 1 point, and an hour in 5 m is 9.
pub fn hourly_roughness(weather: Weather) -> Int {
  claim result >= 0

  excess = max(Int(weather.waves) - easy_waves, 0)
  excess * excess
}

expect hourly_fuel(:wait, Weather { waves: 60, wind_east: -40 }) == 350
expect hourly_fuel(:steam(:e, :slow), Weather {}) == 350 + 450
expect hourly_fuel(:steam(:e, :full), Weather {}) == 350 + 3600
expect hourly_fuel(:steam(:e, :full), Weather { waves: 50, wind_east: -30 }) == 350 + 6480
expect hourly_fuel(:steam(:w, :full), Weather { waves: 50, wind_east: -30 }) == 350 + 4320
expect hourly_fuel(:steam(:s, :full), Weather { wind_east: 30, wind_south: 10 }) == 350 + 3240
expect hourly_fuel(:steam(:e, :full), Weather { wind_east: 60 }) == 350 + 2700

expect hourly_roughness(Weather { waves: 12 }) == 0
expect hourly_roughness(Weather { waves: 30 }) == 100
expect hourly_roughness(Weather { waves: 50 }) == 900
