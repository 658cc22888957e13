import ./model
import ./score { only_calm, only_fuel, only_time }
import ./test_seas { add_land, add_waves, pond, squally_pond, windy_pond, with_margin }

const slow = Order.steam(:e, :slow)
const full = Order.steam(:e, :full)

test "in flat water, time asks for full speed and fuel for slow" {
  network = Network(pond(40))
  expect best_route(network, only_time)?.orders() == [full, full, full]
  expect best_route(network, only_fuel)?.orders() == [slow, slow, slow]
}

test "calm goes round rough water that time goes through" {
  var sea = pond(40)
  add_waves(edit sea, 2, 1, 50, until: 40)
  network = Network(sea)
  expect best_route(network, only_time)?.score.hours == 9
  expect best_route(network, only_calm)?.score.roughness == 0
}

test "a ship that can't go round a storm waits for it to pass" {
  var sea = pond(60)
  for y in 0..3 { add_waves(edit sea, 2, y, 61, until: 30) }

  // At full speed it enters that column an hour and a half into a leg, so the leg can start at 29.
  expect best_route(Network(sea), only_time)?.score.hours == 35
}

test "there's no route through a wall of land, or one that ends after the forecast" {
  var walled = pond(40)
  for y in 0..3 { add_land(edit walled, 2, y) }
  expect best_route(Network(walled), only_time) is none

  var late = pond(forecast_hours)
  for y in 0..3 { add_waves(edit late, 2, y, 61, until: forecast_hours - 4) }
  expect best_route(Network(late), only_time) is none
}

test "the search finds the least cost that trying every route does" {
  sea = squally_pond(each(0..8))
  scores = model.every_score(sea, sea.start)
  network = Network(sea)
  for (fuel, time, calm) in [(1, 0, 0), (0, 1, 0), (0, 0, 1), (1, 1, 1), (5, 2, 1), (1, 6, 2)] {
    balance = Balance { fuel, time, calm }
    least = scores.map(it => fuel * 3 * it.fuel + time * 75 * it.hours + calm * it.roughness).min()
    expect best_route(network, balance).map(route => balance.cost(route.score).weighted) == least
  }
}

test "in wind too, the search's route is the model's best, and breaks ties as it does" {
  sea = windy_pond(each(0..4))
  scores = model.every_score(sea, sea.start)
  network = Network(sea)
  for (fuel, time, calm) in [(1, 0, 0), (0, 1, 0), (0, 0, 1), (0, 3, 1), (5, 2, 1), (1, 6, 2)] {
    balance = Balance { fuel, time, calm }
    best = best_route(network, balance) else panic("the pond can be crossed")
    expect scores.has(best.score)
    expect model.cost(balance, best.score) == scores.map(score => model.cost(balance, score)).min()
  }
}

test "with a margin, the search's route is the best of those that the model allows in every timing" {
  set_time_limit(120s)
  (seed, hours_late) = each((0, 0), (1, 3), (2, 0), (3, -1))
  sea = with_margin(windy_pond(seed).in_timing(hours_late), 2)
  scores = model.every_score(sea, sea.start)
  expect 0 < scores.size < model.every_score(with_margin(sea, 0), sea.start).size
  network = Network(sea)
  for (fuel, time, calm) in [(1, 0, 0), (0, 1, 0), (0, 0, 1), (5, 2, 1)] {
    balance = Balance { fuel, time, calm }
    expect best_route(network, balance).map(route => model.cost(balance, route.score))
      == scores.map(score => model.cost(balance, score)).min()
  }
}
