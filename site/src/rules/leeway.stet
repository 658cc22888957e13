// How a route fares if the storm is early or late.
import ./order { Order }
import ./route { Route, sail, waves_met }
import ./sea { HoursLate, HoursOff, Sea, most_hours_off }

// How many hours early, and how many late, the storm may be.
pub data Leeway { early: HoursOff, late: HoursOff }

// It's none if the orders can't be sailed as forecast. Neither the margin nor the timing that's
// showing plays any part.
pub fn leeway(sea: Sea, orders: [Order]) -> Leeway? {
  if not can_sail(sea, 0, orders) { return none }
  var early: HoursOff = 0, late: HoursOff = 0
  while early < most_hours_off and can_sail(sea, -early - 1, orders) { early += 1 }
  while late < most_hours_off and can_sail(sea, late + 1, orders) { late += 1 }
  Leeway { early, late }
}

fn can_sail(sea: Sea, hours_late: HoursLate, orders: [Order]) -> Bool {
  sail(sea.in_timing(hours_late), orders) is not none
}

// Each is in tenths, and may come from a different timing.
pub data Worst { fuel: Int, roughness: Int, waves: Int }

// The worst that any timing that counts does to a route, which has to be safe on this sea.
pub fn worst(sea: Sea, route: Route) -> Worst {
  var most = Worst { fuel: 0, roughness: 0, waves: 0 }
  for hours_late in sea.timings() {
    alone = sea.in_timing(hours_late)
    sailed = sail(alone, route.orders()) else panic("the route was judged on another sea")
    most.fuel = max(most.fuel, sailed.score.fuel)
    most.roughness = max(most.roughness, sailed.score.roughness)
    for waves in waves_met(alone, sailed.legs) { most.waves = max(most.waves, waves) }
  }

  most
}
