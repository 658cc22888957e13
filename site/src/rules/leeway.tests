import ./sea { Weather }
import ./test_seas { add_waves, flat_sea, set_weather, with_margin }

// The ship waits out a day, and is then in cell (4, 5) in hours 28 to 31.
const orders = List.filled(8, Order.wait) + List.filled(4, Order.steam(:e, :full))

fn sea_with_gales(hours: [Int]) -> Sea {
  var sea = flat_sea()
  for hour in hours { add_waves(edit sea, 4, 5, 61, from: hour, until: hour + 1) }
  sea
}

test "each side stops before the first timing that breaks the limit, and at 18" {
  expect leeway(sea_with_gales([]), orders) == Leeway { early: 18, late: 18 }
  expect leeway(sea_with_gales([9, 50]), orders) == Leeway { early: 18, late: 18 }
  expect leeway(sea_with_gales([10, 49]), orders) == Leeway { early: 17, late: 17 }
  expect leeway(sea_with_gales([27, 32]), orders) == Leeway { early: 0, late: 0 }

  // It's safe again from 10 hours early, but that doesn't count.
  expect leeway(sea_with_gales([37]), orders) == Leeway { early: 5, late: 18 }
}

test "the range is measured from the forecast, whatever the margin and the timing that's showing" {
  (hours_late, margin) = (each(-18, -7, 0, 18), each(0, 12))
  (safe, unsafe) = (sea_with_gales([24, 37]), sea_with_gales([30]))
  expect leeway(with_margin(safe.in_timing(hours_late), margin), orders)
    == Leeway { early: 5, late: 3 }
  expect leeway(with_margin(unsafe.in_timing(hours_late), margin), orders) is none
}

test "orders that don't make port have no safe range" {
  expect leeway(flat_sea(), orders[..11]) is none
}

fn worst_on(sea: Sea) -> Worst { worst(sea, sail(sea, orders) else panic("the way is clear")) }

test "each worst comes from its own timing, among just those that count" {
  // A wait burns 1.1 t, and a leg 11.9 t in flat water.
  var sea = flat_sea()
  expect worst_on(with_margin(sea, 18)) == Worst { fuel: 564, roughness: 0, waves: 0 }

  // If the storm is 6 hours early, an hour in 5 m is 9 points, and adds half to the engine's 3.6 t.
  add_waves(edit sea, 4, 5, 50, from: 37, until: 38)
  expect worst_on(with_margin(sea, 6)) == Worst { fuel: 582, roughness: 90, waves: 50 }

  // If it's 6 late, the ship waits for three hours in 4 m, which is 12 points.
  add_waves(edit sea, 2, 5, 40, from: -6, until: -3)
  expect worst_on(with_margin(sea, 6)) == Worst { fuel: 582, roughness: 120, waves: 50 }

  // If it's 18 early, a head wind adds nine tenths to an hour in the last cell.
  set_weather(edit sea, 6, 5, 53, Weather { wind_east: -90 })
  expect worst_on(with_margin(sea, 12)).fuel == 582
  expect worst_on(with_margin(sea.in_timing(-18), 6))
    == Worst { fuel: 596, roughness: 120, waves: 50 }
}
