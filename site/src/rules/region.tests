import ./model

test "a rival takes the side of the line where it costs less" {
  // The rival saves 3 hours, which are worth 7.5 t, and burns 2.5 t more.
  var region = Region()
  region.yield_to(
    Score { fuel: 100, hours: 10, roughness: 0 },
    Score { fuel: 125, hours: 7, roughness: 0 },
  )
  expect region.corners == [only_fuel, Balance { fuel: 3, time: 1, calm: 0 }, only_calm]
  expect region.area() == 0.25
  expect shares(region.middle()).0.is_near(1.75 / 3.0, 1e-6)
}

test "a route that only ties keeps a side with no area" {
  var region = Region()
  region.yield_to(
    Score { fuel: 100, hours: 10, roughness: 1 },
    Score { fuel: 100, hours: 10, roughness: 0 },
  )
  expect region.corners == [only_fuel, only_time] and region.area() == 0.0
}

expect lowest_terms(Balance { fuel: 500, time: 0, calm: 250 })
  == Balance { fuel: 2, time: 0, calm: 1 }

// With so few values, routes often tie, and three or more regions meet at a point.
type Few = Int where 0 <= it <= 3
type Rivals = List<(Few, Few, Few)> where 1 <= it.size <= 12

test "regions tile the triangle, and each one's route is best in its middle" (rivals: Rivals) {
  var scores = List<Score>()
  for (fuel, hours, roughness) in rivals {
    score = Score { fuel: 25 * fuel, hours, roughness: 75 * roughness }
    if not scores.has(score) { scores.push(score) }
  }

  var covered = 0.0
  for own in scores {
    var region = Region()
    for rival in scores { region.yield_to(own, rival) }
    covered += region.area()
    if region.area() < 1e-9 { continue }
    expect scores.min_by(score => model.cost(region.middle(), score)) == own
    for corner in region.corners { expect lowest_terms(corner) == corner }
  }

  expect covered.is_near(1.0, 1e-9)
}
