import ./test_seas { add_land, add_waves, flat_sea }

const slow = Order.steam(:e, :slow)
const full = Order.steam(:e, :full)

test "a route's score is the sum of its legs" {
  var sea = flat_sea()
  add_waves(edit sea, 2, 5, 30, until: 3)

  // The wait burns 1.1 t and meets 3 hours of 3 m. A slow leg burns 4.8 t, and a full one 11.9.
  route = sail(sea, [:wait, slow, full, full, slow]) else panic("the way is clear")
  expect route.score == Score { fuel: 11 + 2 * 48 + 2 * 119, hours: 21, roughness: 30 }
  expect route.legs.map(leg => leg.course.hour) == [0, 3, 9, 12, 15]
  expect route.stages().map(legs => legs.size) == [1, 1, 2, 1]
  expect waves_met(sea, route.legs) == [30, 30, 30] + List.filled(18, 0)
}

test "the same track is safe or not by when the ship gets there" {
  var sea = flat_sea()
  add_waves(edit sea, 5, 5, 80, from: 12, until: 24)
  expect sail(sea, [full, full, full, full]) is not none
  expect sail(sea, [slow, slow, slow, slow]) is none
  expect sail(sea, [:wait, :wait, :wait, :wait, slow, slow, slow, slow]) is not none
}

test "orders that stop short of the goal, or go on past it, aren't a route" {
  sea = flat_sea()
  expect sail(sea, []) is none
  expect sail(sea, [full, full, full]) is none
  expect sail(sea, [full, full, full, full, :wait]) is none
}

test "orders are followed up to the first that can't be sailed" {
  var sea = flat_sea()
  add_land(edit sea, 5, 5)
  legs = follow(sea, [full, full, full, :steam(:n, :full)])
  expect position_after(sea, legs) == (Cell { x: 4, y: 5 }, 6)
}
