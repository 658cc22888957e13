// How a route fares if the storm is early or late.
import ./leg { touches }
import ./order { Order }
import ./route { Route, has_orders, is_passage, meets_waves, sail, waves_met }
import ./sea { Cell, HoursLate, HoursOff, Sea, counts, forecast_if, most_hours_off }

// How many hours early, and how many late, the storm may be.
pub data Leeway { early: HoursOff, late: HoursOff }

// The orders make a route that the rules allow, when just this timing counts.
spec fn is_allowed_if(sea: Sea, hours_late: HoursLate, orders: [Order]) -> Bool {
  any route: Route {
    is_passage(sea.in_timing(hours_late), route.legs) and has_orders(route.legs, orders)
  }
}

// At no minute of the route would the ship be in waves over its limit, in this timing.
spec fn is_spared(sea: Sea, hours_late: Int, route: Route) -> Bool {
  opaque

  every leg in route.legs {
    every minute in 0..60 * leg.course.order.hours() {
      every cell: Cell {
        if touches(leg.course, minute, cell) {
          forecast_if(sea, hours_late, cell, leg.course.hour + minute / 60).waves <= sea.limit
        }
      }
    }
  }
}

// Whatever the search, a plot or storage makes a route of, no timing that counts endangers it.
pub proof fn no_timing_that_counts_endangers_a_route(
  sea: Sea,
  orders: [Order],
  hours_late: HoursLate,
) {
  claim if sail(sea, orders) is some(route) and counts(sea, hours_late) {
    is_spared(sea, hours_late, route)
  }
}

// It's none if the orders can't be sailed as forecast. Neither the margin nor the timing that's
// showing plays any part.
pub fn leeway(sea: Sea, orders: [Order]) -> Leeway? {
  claim (result is not none) == is_allowed_if(sea, 0, orders)
  claim if result is some(safe) {
    every hours_late in -safe.early..=safe.late { is_allowed_if(sea, hours_late, orders) }
  }

  // A captain who trusts the range is never in waves over the limit.
  claim if result is some(safe) {
    every hours_late in -safe.early..=safe.late {
      sail(sea.in_timing(hours_late), orders) is some(route) and is_spared(sea, hours_late, route)
    }
  }

  // Neither side stops short.
  claim if result is some(safe) {
    (safe.early == 18 or not is_allowed_if(sea, -safe.early - 1, orders))
      and (safe.late == 18 or not is_allowed_if(sea, safe.late + 1, orders))
  }

  if not can_sail(sea, 0, orders) { return none }
  var early: HoursOff = 0, late: HoursOff = 0
  while early < most_hours_off and can_sail(sea, -early - 1, orders) { early += 1 }
  while late < most_hours_off and can_sail(sea, late + 1, orders) { late += 1 }
  Leeway { early, late }
}

fn can_sail(sea: Sea, hours_late: HoursLate, orders: [Order]) -> Bool {
  claim result == is_allowed_if(sea, hours_late, orders)
  claim if result {
    sail(sea.in_timing(hours_late), orders) is some(route) and is_spared(sea, hours_late, route)
  }

  proof no_timing_that_counts_endangers_a_route(sea.in_timing(hours_late), orders, hours_late)
  sail(sea.in_timing(hours_late), orders) is not none
}

// Each is in tenths, and may come from a different timing.
pub data Worst { fuel: Int, roughness: Int, waves: Int }

// The worst that any timing that counts does to a route, which has to be safe on this sea.
pub fn worst(sea: Sea, route: Route) -> Worst {
  claim every hours_late: HoursLate {
    if counts(sea, hours_late) {
      it = toll_if(sea, hours_late, route)
      it.fuel <= result.fuel and it.roughness <= result.roughness and it.waves <= result.waves
    }
  }

  claim any it: HoursLate {
    counts(sea, it) and toll_if(sea, it, route).fuel == result.fuel
  }

  claim any it: HoursLate {
    counts(sea, it) and toll_if(sea, it, route).roughness == result.roughness
  }

  claim any it: HoursLate {
    counts(sea, it) and toll_if(sea, it, route).waves == result.waves
  }

  var most = toll_if(sea, sea.hours_late, route)
  for hours_late in sea.timings() {
    it = toll_if(sea, hours_late, route)
    most.fuel = max(most.fuel, it.fuel)
    most.roughness = max(most.roughness, it.roughness)
    most.waves = max(most.waves, it.waves)
  }

  most
}

// What just this timing does to the route.
fn toll_if(sea: Sea, hours_late: HoursLate, route: Route) -> Worst {
  claim sail(sea.in_timing(hours_late), route.orders()) is some(it)
    and result.fuel == it.score.fuel
    and result.roughness == it.score.roughness
    and meets_waves(sea.in_timing(hours_late), it.legs, result.waves)
    and every height: Int {
      if meets_waves(sea.in_timing(hours_late), it.legs, height) { height <= result.waves }
    }

  alone = sea.in_timing(hours_late)
  sailed = sail(alone, route.orders()) else panic("the route was judged on another sea")
  waves = waves_met(alone, sailed.legs).max() else panic("a route takes some hours")
  Worst { fuel: sailed.score.fuel, roughness: sailed.score.roughness, waves }
}
