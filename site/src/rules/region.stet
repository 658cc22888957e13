// The part of the triangle where a route is best. A cost is linear in the weights, so a rival takes
// away all that's on one side of a straight line, and what's left is a convex polygon. Its corners
// are worked out in whole numbers, so neighbors agree on them exactly.
import ./score { Balance, Score, only_calm, only_fuel, only_time }

pub data Region { corners: List<Balance> = [only_fuel, only_time, only_calm] }

// The same balance in its smallest whole numbers, so that a point has just one spelling.
pub fn lowest_terms(balance: Balance) -> Balance {
  reduced(balance.fuel, balance.time, balance.calm)
}

fn reduced(fuel: i128, time: i128, calm: i128) -> Balance {
  divisor = common_divisor(common_divisor(fuel, time), calm)
  Balance { fuel: Int(fuel / divisor), time: Int(time / divisor), calm: Int(calm / divisor) }
}

fn common_divisor(a: i128, b: i128) -> i128 {
  if b == 0 { a } else { common_divisor(b, a % b) }
}

// Keeps the part where `own` costs no more than `rival`.
pub fn Region.yield_to(edit self, own: Score, rival: Score) {
  leads = @corners.map(corner => corner.cost(rival).weighted - corner.cost(own).weighted)
  if leads.all(lead => lead >= 0) { return }
  var kept = List<Balance>()
  for i, corner in @corners {
    next = (i + 1) % @corners.size
    if leads[i] >= 0 { kept.push(corner) }
    if (leads[i] > 0 and leads[next] < 0) or (leads[i] < 0 and leads[next] > 0) {
      tie = mixed(corner, leads[next].abs(), @corners[next], leads[i].abs())
      if not kept.has(tie) { kept.push(tie) }
    }
  }

  @corners = kept
}

fn mixed(a: Balance, a_parts: i128, b: Balance, b_parts: i128) -> Balance {
  reduced(
    a_parts * a.fuel + b_parts * b.fuel,
    a_parts * a.time + b_parts * b.time,
    a_parts * a.calm + b_parts * b.calm,
  )
}

// The weights of fuel, time and calm, as fractions that add up to 1.
pub fn shares(balance: Balance) -> (F64, F64, F64) {
  whole = F64(balance.fuel + balance.time + balance.calm)
  (F64(balance.fuel) / whole, F64(balance.time) / whole, F64(balance.calm) / whole)
}

// How much of the triangle it covers, from 0 to 1.
pub fn Region.area(self) -> F64 {
  var area = 0.0
  for i, corner in @corners {
    (here, next) = (shares(corner), shares(@corners[(i + 1) % @corners.size]))
    area += here.0 * next.1 - here.1 * next.0
  }

  area.abs()
}

// The average of its corners, to nine places.
pub fn Region.middle(self) -> Balance {
  var fuel = 0, time = 0, calm = 0
  for corner in @corners {
    whole = corner.fuel + corner.time + corner.calm
    fuel += billionths(corner.fuel, whole)
    time += billionths(corner.time, whole)
    calm += billionths(corner.calm, whole)
  }

  reduced(fuel, time, calm)
}

fn billionths(part: i128, whole: i128) -> Int { Int(part * 1_000_000_000 / whole) }

test "a rival takes the side of the line where it costs less" {
  // The rival saves 3 hours, which are worth 7.5 t, and burns 2.5 t more.
  var region = Region {}
  region.yield_to(
    Score { fuel: 100, hours: 10, roughness: 0 },
    Score { fuel: 125, hours: 7, roughness: 0 },
  )
  expect region.corners == [only_fuel, Balance { fuel: 3, time: 1, calm: 0 }, only_calm]
  expect region.area() == 0.25
  expect shares(region.middle()).0.is_near(1.75 / 3.0, 1e-6)
}

test "a route that only ties keeps a side with no area" {
  var region = Region {}
  region.yield_to(
    Score { fuel: 100, hours: 10, roughness: 1 },
    Score { fuel: 100, hours: 10, roughness: 0 },
  )
  expect region.corners == [only_fuel, only_time] and region.area() == 0.0
}

expect lowest_terms(Balance { fuel: 500, time: 0, calm: 250 })
  == Balance { fuel: 2, time: 0, calm: 1 }
