// The three measures of a route, and how a balance weighs them against each other.
import json { Json }

// Fuel is in tenths of a tonne, and roughness in tenths of a point. Less is better for all three.
pub data Score { fuel: Int, hours: Int, roughness: Int }

// The limit leaves room for the exact corners of regions, and lets a leg be weighed with no test
// for overflow.
pub type Weight = Int where 0 <= it <= 1_000_000_000_000

// A point of the triangle. Only the proportions matter.
pub data Balance { fuel: Weight, time: Weight, calm: Weight } where fuel + time + calm > 0

pub Balance is Json

pub const only_fuel = Balance { fuel: 1, time: 0, calm: 0 }
pub const only_time = Balance { fuel: 0, time: 1, calm: 0 }
pub const only_calm = Balance { fuel: 0, time: 0, calm: 1 }
pub const even = Balance { fuel: 1, time: 1, calm: 1 }

// At an even balance, an hour counts as much as 2.5 tonnes of fuel, or 7.5 points of roughness.
// Those rates spread the routes well over the triangle.
const fuel_worth = 3
const hour_worth = 75

// What a balance makes of a score. `plain` is the cost at an even balance, and only breaks ties.
// Without it, a planner who cares only for calm seas could be offered a needless week's detour.
pub data Cost { weighted: Int, plain: Int }

pub inline fn Balance.cost(self, score: Score) -> Cost {
  (fuel, time) = (score.fuel * fuel_worth, score.hours * hour_worth)
  Cost {
    weighted: @fuel * fuel + @time * time + @calm * score.roughness,
    plain: fuel + time + score.roughness,
  }
}

pub fn Cost.is_below(self, other: Cost) -> Bool {
  @weighted < other.weighted or (@weighted == other.weighted and @plain < other.plain)
}

pub spec fn weighted(balance: Balance, fuel: Int, hours: Int, roughness: Int) -> Int {
  balance.fuel * (fuel * fuel_worth)
    + balance.time * (hours * hour_worth)
    + balance.calm * roughness
}

pub spec fn plain(fuel: Int, hours: Int, roughness: Int) -> Int {
  fuel * fuel_worth + hours * hour_worth + roughness
}

pub spec fn is_better(balance: Balance, a: Score, b: Score) -> Bool {
  gap = weighted(balance, a.fuel, a.hours, a.roughness)
    - weighted(balance, b.fuel, b.hours, b.roughness)
  gap < 0
    or (gap == 0 and plain(a.fuel, a.hours, a.roughness) < plain(b.fuel, b.hours, b.roughness))
}

// A quantity that's linear in the weights, such as how much less one route costs than another.
pub spec data Slope { fuel: Int, time: Int, calm: Int }

pub spec fn Slope.at(self, balance: Balance) -> Int {
  @fuel * balance.fuel + @time * balance.time + @calm * balance.calm
}

// It's above zero here, or else it's zero and doesn't fall on the way to an even balance.
pub spec fn Slope.favors(self, balance: Balance) -> Bool {
  @at(balance) > 0 or (@at(balance) == 0 and @at(even) >= 0)
}

// How much less `own` costs than `rival`.
pub spec fn lead(own: Score, rival: Score) -> Slope {
  Slope {
    fuel: (rival.fuel - own.fuel) * fuel_worth,
    time: (rival.hours - own.hours) * hour_worth,
    calm: rival.roughness - own.roughness,
  }
}

pub fn Balance.prefers(self, score: Score, other: Score) -> Bool {
  claim result == is_better(self, score, other)

  @cost(score).is_below(@cost(other))
}

// It's no higher on any measure, and lower on at least one.
pub fn Score.beats(self, other: Score) -> Bool {
  @fuel <= other.fuel and @hours <= other.hours and @roughness <= other.roughness and self != other
}

// If it wins only on a measure that has no weight, it wins the tie-break.
pub proof fn a_winner_is_better_at_any_balance(balance: Balance, winner: Score, loser: Score) {
  require winner.beats(loser)
  claim is_better(balance, winner, loser)
}

test "a balance weighs an hour as 2.5 tonnes, or 7.5 points" {
  cost = Balance { fuel: 2, time: 3, calm: 5 }.cost(Score { fuel: 1000, hours: 10, roughness: 7 })
  expect cost == Cost { weighted: 6000 + 2250 + 35, plain: 3000 + 750 + 7 }
}

test "a measure that has no weight still breaks a tie" {
  direct = Score { fuel: 1000, hours: 90, roughness: 0 }
  detour = Score { fuel: 1200, hours: 160, roughness: 0 }
  expect only_calm.prefers(direct, detour) and not only_calm.prefers(detour, direct)
}

test "beating takes a win on one measure, and a loss on none" {
  changes = [each(-1, 0, 1), each(-1, 0, 1), each(-1, 0, 1)]
  score = Score { fuel: 10, hours: 10, roughness: 10 }
  other = Score { fuel: 10 + changes[0], hours: 10 + changes[1], roughness: 10 + changes[2] }
  expect other.beats(score) == (changes.has(-1) and not changes.has(1))
}
