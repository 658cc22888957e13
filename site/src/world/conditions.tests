// The rules on the real oceans. slow/chart_every_sea.stet does more, under every set of conditions.
import ../rules/atlas { Atlas }
import ../rules/model
import ../rules/network { Network }
import ../rules/score { Balance, Score, even, only_calm, only_fuel, only_time }
import ../rules/sea { Cell, Weather, cell_count, forecast_hours }
import ../rules/search { best_route }

test "on each ocean, the plain model allows the best routes' legs, and gives them the same costs" {
  set_time_limit(120s)
  (voyage, timing) = each((Voyage.crossing, Timing.late), (:straits, :early), (:sisters, :on_time))
  network = Network(Conditions { voyage, timing, limit: 5 }.sea())
  for balance in [only_fuel, only_time, only_calm, even] {
    route = best_route(network, balance) else panic("each voyage has a route at this limit")
    for leg in route.legs {
      course = leg.course
      expect model.leg_score(network.sea, course.from, course.hour, course.order)
        == Score { fuel: leg.fuel, hours: course.order.hours(), roughness: leg.roughness }
    }
  }
}

test "on a real ocean, a finished triangle agrees with fresh searches" {
  set_time_limit(120s)
  network = Network(Conditions { limit: 2 }.sea())
  var atlas = Atlas()
  atlas.record(even, best_route(network, even))
  while atlas.question_anywhere() is some(at) { atlas.record(at, best_route(network, at)) }
  expect atlas.is_all_charted() and atlas.findings.size > 5

  var balances = atlas.findings.map(finding => finding.region.middle())
  for fuel in 0..=5 {
    for time in 0..=5 - fuel { balances.push(Balance { fuel, time, calm: 5 - fuel - time }) }
  }

  for balance in balances {
    expect atlas.route_at(balance).map(route => model.cost(balance, route.score))
      == best_route(network, balance).map(route => model.cost(balance, route.score))
  }
}

fn week_of(timing: Timing) -> List<Weather> {
  sea = Conditions { timing }.sea()
  List.filled_by(
    cell_count * forecast_hours,
    at => sea.weather(Cell.from_index(at % cell_count), at / cell_count),
  )
}

test "an early or a late storm brings each hour's weather 18 hours sooner or later" {
  (early, on_time, late) = (week_of(:early), week_of(:on_time), week_of(:late))
  shift = 18 * cell_count
  expect early[..early.size - shift] == on_time[shift..]
  expect late[shift..] == on_time[..on_time.size - shift]
  expect early[..cell_count] != on_time[..cell_count]
}
