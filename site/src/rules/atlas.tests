import ./model
import ./network { Network }
import ./score { even, only_calm, only_fuel, only_time }
import ./search { best_route }
import ./test_seas { add_land, pond, squally_pond, windy_pond }

fn settle_near(edit atlas: Atlas, network: Network, balance: Balance) {
  while atlas.question_near(balance) is some(at) { atlas.record(at, best_route(network, at)) }
}

fn least_cost(scores: [Score], balance: Balance) -> Int? {
  scores.map(score => balance.cost(score).weighted).min()
}

test "a settled region's route is the best of all at each of its corners" {
  sea = squally_pond(each(0..4))
  scores = model.every_score(sea, sea.start)
  var atlas = Atlas()
  settle_near(edit atlas, Network(sea), even)
  here = atlas.findings[atlas.best_at(even) else panic("the pond can be crossed")]
  expect atlas.is_settled(here)
  for finding in atlas.findings.filter(it => atlas.is_settled(it)) {
    for corner in finding.region.corners {
      expect corner.cost(finding.route.score).weighted == least_cost(scores, corner)
    }
  }
}

test "a finished atlas covers the triangle, and has the best route for every balance" {
  sea = squally_pond(each(0..4))
  scores = model.every_score(sea, sea.start)
  network = Network(sea)
  var atlas = Atlas()
  settle_near(edit atlas, network, only_fuel)
  while atlas.question_anywhere() is some(at) { atlas.record(at, best_route(network, at)) }
  expect atlas.findings.size > 1 and atlas.settled_area().is_near(1.0, 1e-9)
  for fuel in 0..=20 {
    for time in 0..=20 - fuel {
      balance = Balance { fuel, time, calm: 20 - fuel - time }
      best = atlas.findings[atlas.best_at(balance) else panic("the pond can be crossed")]
      expect atlas.is_sure_at(balance)
      expect balance.cost(best.route.score).weighted == least_cost(scores, balance)
    }
  }
}

test "one search settles nothing, and is sure only of its own balance" {
  var atlas = Atlas()
  expect not atlas.is_sure_at(even) and not atlas.has_no_route()
  atlas.record(Balance { fuel: 5, time: 5, calm: 5 }, best_route(Network(pond(40)), even))
  expect atlas.is_sure_at(even) and not atlas.is_sure_at(only_fuel)
  expect atlas.settled_area() == 0.0
}

test "when there's no route, there's nothing more to ask" {
  var sea = pond(40), atlas = Atlas()
  for y in 0..3 { add_land(edit sea, 2, y) }
  settle_near(edit atlas, Network(sea), even)
  expect atlas.has_no_route()
  expect atlas.question_near(only_fuel) is none and atlas.question_anywhere() is none
}

test "each of the triangle's corners has to be searched before a lone route lights up" {
  // An early gale leaves only one route, straight across at full speed.
  var atlas = Atlas()
  network = Network(pond(9))
  (corners, last) = ([only_fuel, only_time, only_calm], each(0..3))
  for i, corner in corners {
    if i != last { atlas.record(corner, best_route(network, corner)) }
  }

  expect atlas.findings.size == 1 and atlas.settled_area() == 0.0 and not atlas.is_all_charted()
  expect not atlas.is_sure_at(even) and not atlas.is_sure_at(corners[last])
  expect atlas.question_anywhere() == corners[last]
  atlas.record(corners[last], best_route(network, corners[last]))
  expect atlas.is_sure_at(even) and atlas.settled_area() == 1.0 and atlas.is_all_charted()
}

test "after every search on the way, the atlas is right wherever it's sure" {
  sea = windy_pond(each(0..3))
  (scores, network) = (model.every_score(sea, sea.start), Network(sea))
  var least = Map<Balance, (Int, Int)?>()
  for fuel in 0..=8 {
    for time in 0..=8 - fuel {
      balance = Balance { fuel, time, calm: 8 - fuel - time }
      least[balance] = scores.map(score => model.cost(balance, score)).min()
    }
  }

  var atlas = Atlas(), question: Balance? = each(even, only_calm)
  while question is some(at) {
    atlas.record(at, best_route(network, at))
    for balance, cost in least {
      if not atlas.is_sure_at(balance) { continue }
      expect atlas.route_at(balance).map(route => model.cost(balance, route.score)) == cost
    }

    question = atlas.question_anywhere()
    expect atlas.is_all_charted() == (question is none)
  }

  expect least.all((balance, _) => atlas.is_sure_at(balance))
}

test "after any number of searches, a route's place gives that route once all is charted" {
  network = Network(windy_pond(each(0..4)))
  var atlas = Atlas(), question: Balance? = each(even, only_calm)
  var places = List<(Size, Balance)>()
  while question is some(at) {
    atlas.record(at, best_route(network, at))
    for index in 0..atlas.findings.size { places.push((index, atlas.place_of(index))) }
    question = atlas.question_anywhere()
  }

  for (index, place) in places {
    expect atlas.choice_at(place, atlas.findings[index].route.score) == index
  }
}
