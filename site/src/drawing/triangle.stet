// Where each balance is in the triangle's picture.
import ../rules/region { shares }
import ../rules/score { Balance }
import ./shapes { Point }

pub const width = 400.0
pub const height = 352.0

pub const time_corner = Point { x: 200.0, y: 14.0 }
pub const fuel_corner = Point { x: 14.0, y: 336.0 }
pub const calm_corner = Point { x: 386.0, y: 336.0 }

pub fn point_of(balance: Balance) -> Point {
  (fuel, time, calm) = shares(balance)
  Point {
    x: fuel * fuel_corner.x + time * time_corner.x + calm * calm_corner.x,
    y: fuel * fuel_corner.y + time * time_corner.y + calm * calm_corner.y,
  }
}

// The balance at a point, in thousandths. A point outside goes to the nearest place on the edge.
pub fn balance_at(point: Point) -> Balance {
  time = (fuel_corner.y - point.y) / (fuel_corner.y - time_corner.y)
  calm = (point.x - fuel_corner.x) / (calm_corner.x - fuel_corner.x) - time / 2.0
  fuel = 1.0 - time - calm
  overshoot = min(min(fuel, time), min(calm, 0.0)) / 2.0
  Balance {
    fuel: thousandths(fuel + overshoot),
    time: thousandths(time + overshoot),
    calm: thousandths(calm + overshoot),
  }
}

fn thousandths(share: F64) -> Int { (share * 1000.0).round().to_int_clamped(0, 1000) }

// Whole percents of fuel, time and calm. Those that rounding cuts most get what's left of 100.
pub fn percents(balance: Balance) -> List<Int> {
  weights: List<Int> = [balance.fuel, balance.time, balance.calm]
  whole = weights.sum()
  var rounded = weights.map(weight => weight * 100 / whole)
  most_cut = [0, 1, 2].sorted_by(i => -(weights[i] * 100 % whole))
  for i in most_cut[..100 - rounded.sum()] { rounded[i] += 1 }
  rounded
}

expect balance_at(time_corner) == Balance { fuel: 0, time: 1000, calm: 0 }
expect balance_at(Point { x: 107.0, y: 336.0 }) == Balance { fuel: 750, time: 0, calm: 250 }
expect balance_at(Point { x: 107.0, y: 900.0 }) == Balance { fuel: 750, time: 0, calm: 250 }
expect balance_at(Point { x: 900.0, y: 400.0 }) == Balance { fuel: 0, time: 0, calm: 1000 }
expect percents(Balance { fuel: 1, time: 1, calm: 1 }) == [34, 33, 33]
expect percents(Balance { fuel: 104, time: 888, calm: 8 }) == [10, 89, 1]

test "a balance's point leads back to it" (fuel: u8, time: u8) {
  balance = Balance { fuel, time, calm: 1000 - Int(fuel) - Int(time) }
  expect balance_at(point_of(balance)) == balance
}

test "any point has a balance, whose percents add up to 100" (x: i16, y: i16) {
  expect percents(balance_at(Point { x: F64(x), y: F64(y) })).sum() == 100
}
