// The part of the triangle where a route is best. A cost is linear in the weights, so a rival takes
// away all that's on one side of a straight line, and what's left is a convex polygon. Its corners
// are worked out in whole numbers, so neighbors agree on them exactly.
import ./score { Balance, Score, Slope, lead, only_calm, only_fuel, only_time }

part proofs/region

pub type Region { pub readonly corners: List<Balance> }
  claim is_convex(@corners)

// The whole triangle.
pub fn Region.new() -> Region {
  claim every balance: Balance { result.holds(balance) }

  Region { corners: [only_fuel, only_time, only_calm] }
}

pub spec fn is_never_negative(slope: Slope, corners: [Balance]) -> Bool {
  every corner in corners { slope.at(corner) >= 0 }
}

// The balance is in the region or on its border: no straight line parts it from all the corners.
pub spec fn Region.covers(self, balance: Balance) -> Bool {
  every slope: Slope {
    if is_never_negative(slope, @corners) { slope.at(balance) >= 0 }
  }
}

// The same, but a border belongs only to the side that's toward the middle of the triangle, since
// that's how ties are broken.
pub spec fn Region.holds(self, balance: Balance) -> Bool { surround(@corners, balance) }

// So a region covers all that's drawn between its corners.
pub proof fn covers_what_is_between(
  region: Region,
  a: Balance,
  b: Balance,
  parts: (Size, Size),
  mix: Balance,
) {
  require mix.fuel == parts.0 * a.fuel + parts.1 * b.fuel
  require mix.time == parts.0 * a.time + parts.1 * b.time
  require mix.calm == parts.0 * a.calm + parts.1 * b.calm
  claim every corner in region.corners { region.covers(corner) }
  claim if region.covers(a) and region.covers(b) { region.covers(mix) }
}

// The two are the same point of the triangle: no straight line parts them.
pub spec fn is_same_point(a: Balance, b: Balance) -> Bool {
  every slope: Slope {
    (slope.at(a) > 0) == (slope.at(b) > 0) and (slope.at(a) < 0) == (slope.at(b) < 0)
  }
}

// The same balance in its smallest whole numbers, so that a point has just one spelling.
pub fn lowest_terms(balance: Balance) -> Balance {
  claim is_same_point(result, balance)

  reduced(balance.fuel, balance.time, balance.calm)
}

fn reduced(fuel: i128, time: i128, calm: i128) -> Balance {
  claim if fuel >= 0 and time >= 0 and calm >= 0 { is_in_proportion(result, fuel, time, calm) }

  divisor = common_divisor(common_divisor(fuel, time), calm)
  balance = Balance {
    fuel: Int(fuel / divisor),
    time: Int(time / divisor),
    calm: Int(calm / divisor),
  }

  prove if fuel >= 0 and time >= 0 and calm >= 0 {
    is_in_proportion(balance, fuel, time, calm)
  } by {
    a_multiple_is_in_proportion(balance, divisor, fuel, time, calm)
  }

  balance
}

fn common_divisor(a: i128, b: i128) -> i128 {
  claim if a >= 0 and b >= 0 { divides(result, a) and divides(result, b) }

  if b == 0 { a } else { common_divisor(b, a % b) }
}

// Keeps the part where `own` costs no more than `rival`.
pub fn Region.yield_to(edit self, own: Score, rival: Score) {
  // It gives up all that the rival wins, it gains nothing, and it keeps all the rest.
  claim is_never_negative(lead(own, rival), @corners)
  claim every slope: Slope {
    if is_never_negative(slope, old @corners) { is_never_negative(slope, @corners) }
  }

  claim every balance: Balance {
    if (old self).holds(balance) and lead(own, rival).favors(balance) { @holds(balance) }
  }

  spec cut = lead(own, rival)
  leads = @corners.map(corner => corner.cost(rival).weighted - corner.cost(own).weighted)
  prove every i in 0..@corners.size { leads[i] == cut.at(@corners[i]) }
  if leads.all(it => it >= 0) { return }
  var kept = List<Balance>()
  spec var places = List<Int>()
  for i, corner in @corners {
    // What's kept follows the old outline in order, which is why it stays convex.
    invariant is_along_outline(@corners, kept, places)
    invariant every place in places { place < 2 * i }
    invariant every done in 0..i { has_kept_side(@corners, cut, kept, done) }

    next = (i + 1) % @corners.size
    if leads[i] >= 0 {
      kept.push(corner)
      spec places = places + [2 * i]
    }

    if (leads[i] > 0 and leads[next] < 0) or (leads[i] < 0 and leads[next] > 0) {
      tie = mixed(corner, leads[next].abs(), @corners[next], leads[i].abs())
      proof a_crossing_is_on_the_cut(cut, corner, @corners[next], tie)
      if not kept.has(tie) {
        kept.push(tie)
        spec places = places + [2 * i + 1]
      }
    }
  }

  proof an_outline_stays_convex(@corners, kept, places)
  prove every balance: Balance {
    if surround(@corners, balance) and cut.favors(balance) { surround(kept, balance) }
  } by {
    a_cut_loses_nothing_else(@corners, cut, kept, balance)
  }

  @corners = kept
}

fn mixed(a: Balance, a_parts: i128, b: Balance, b_parts: i128) -> Balance {
  claim if a_parts >= 0 and b_parts >= 0 { is_mix(result, a, a_parts, b, b_parts) }

  reduced(
    a_parts * a.fuel + b_parts * b.fuel,
    a_parts * a.time + b_parts * b.time,
    a_parts * a.calm + b_parts * b.calm,
  )
}

// The weights of fuel, time and calm, as fractions that add up to 1.
pub fn shares(balance: Balance) -> (F64, F64, F64) {
  whole = F64(balance.fuel + balance.time + balance.calm)
  (F64(balance.fuel) / whole, F64(balance.time) / whole, F64(balance.calm) / whole)
}

// How much of the triangle it covers, from 0 to 1.
pub fn Region.area(self) -> F64 {
  var area = 0.0
  for i, corner in @corners {
    (here, next) = (shares(corner), shares(@corners[(i + 1) % @corners.size]))
    area += here.0 * next.1 - here.1 * next.0
  }

  area.abs()
}

// The average of its corners, to nine places.
pub fn Region.middle(self) -> Balance {
  var fuel = 0, time = 0, calm = 0
  for corner in @corners {
    whole = corner.fuel + corner.time + corner.calm
    fuel += billionths(corner.fuel, whole)
    time += billionths(corner.time, whole)
    calm += billionths(corner.calm, whole)
  }

  reduced(fuel, time, calm)
}

fn billionths(part: i128, whole: i128) -> Int { Int(part * 1_000_000_000 / whole) }
