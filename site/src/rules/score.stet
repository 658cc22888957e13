// The three measures of a route, and how a balance weighs them against each other.

// Fuel is in tenths of a tonne, and roughness in tenths of a point. Less is better for all three.
pub data Score { fuel: Int, hours: Int, roughness: Int }

// A point of the triangle. Only the proportions matter.
pub data Balance { fuel: Int, time: Int, calm: Int }
  where fuel >= 0 and time >= 0 and calm >= 0 and fuel + time + calm > 0

pub const only_fuel = Balance { fuel: 1, time: 0, calm: 0 }
pub const only_time = Balance { fuel: 0, time: 1, calm: 0 }
pub const only_calm = Balance { fuel: 0, time: 0, calm: 1 }
pub const even = Balance { fuel: 1, time: 1, calm: 1 }

// At an even balance, an hour counts as much as 2.5 tonnes of fuel, or 2.5 points of roughness.
pub const hour_worth = 25

// What a balance makes of a score. `plain` is the cost at an even balance, and only breaks ties.
// Without it, a planner who cares only for calm seas could be offered a needless week's detour.
pub data Cost { weighted: Int, plain: Int }

pub fn Balance.cost(self, score: Score) -> Cost {
  time = score.hours * hour_worth
  Cost {
    weighted: @fuel * score.fuel + @time * time + @calm * score.roughness,
    plain: score.fuel + time + score.roughness,
  }
}

pub fn Cost.is_below(self, other: Cost) -> Bool {
  @weighted < other.weighted or (@weighted == other.weighted and @plain < other.plain)
}

pub fn Balance.prefers(self, score: Score, other: Score) -> Bool {
  @cost(score).is_below(@cost(other))
}

// A tie on any measure isn't a win on it.
pub fn Score.beats(self, other: Score) -> Bool {
  @fuel < other.fuel and @hours < other.hours and @roughness < other.roughness
}

pub proof fn no_balance_prefers_a_beaten_score(balance: Balance, winner: Score, loser: Score) {
  require winner.beats(loser)
  claim balance.prefers(winner, loser) and not balance.prefers(loser, winner)
}

test "a balance weighs an hour as 2.5 tonnes" {
  cost = Balance { fuel: 2, time: 3, calm: 5 }.cost(Score { fuel: 1000, hours: 10, roughness: 7 })
  expect cost == Cost { weighted: 2000 + 750 + 35, plain: 1000 + 250 + 7 }
}

test "a measure that has no weight still breaks a tie" {
  direct = Score { fuel: 1000, hours: 90, roughness: 0 }
  detour = Score { fuel: 1200, hours: 160, roughness: 0 }
  expect only_calm.prefers(direct, detour) and not only_calm.prefers(detour, direct)
}

test "beating takes a win on each of the three measures" {
  score = Score { fuel: 10, hours: 10, roughness: 10 }
  winner = Score { fuel: 9, hours: 9, roughness: 9 }
  expect winner.beats(score) and not score.beats(winner) and not score.beats(score)
  expect not Score { ..winner, fuel: 10 }.beats(score)
  expect not Score { ..winner, hours: 10 }.beats(score)
  expect not Score { ..winner, roughness: 10 }.beats(score)
}
