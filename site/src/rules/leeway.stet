// How a route fares if the storm is early or late.
import ./order { Order }
import ./route { sail }
import ./sea { HoursLate, HoursOff, Sea, most_hours_off }

// How many hours early, and how many late, the storm may be.
pub data Leeway { early: HoursOff, late: HoursOff }

// It's none if the orders can't be sailed as forecast. Neither the margin nor the timing that's
// showing plays any part.
pub fn leeway(sea: Sea, orders: [Order]) -> Leeway? {
  if not can_sail(sea, 0, orders) { return none }
  var early: HoursOff = 0, late: HoursOff = 0
  while early < most_hours_off and can_sail(sea, -early - 1, orders) { early += 1 }
  while late < most_hours_off and can_sail(sea, late + 1, orders) { late += 1 }
  Leeway { early, late }
}

fn can_sail(sea: Sea, hours_late: HoursLate, orders: [Order]) -> Bool {
  sail(sea.in_timing(hours_late), orders) is not none
}
