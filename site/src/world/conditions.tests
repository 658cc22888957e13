// The rules on the real oceans. slow/chart_every_sea.stet does more, under every set of conditions.
import ../rules/atlas { Atlas }
import ../rules/leeway { Leeway, Worst, leeway, worst }
import ../rules/model
import ../rules/network { Network }
import ../rules/route { Route }
import ../rules/score { Balance, Score, even, only_calm, only_fuel, only_time }
import ../rules/sea { Cell, Sea, Weather, cell_count, forecast_hours }
import ../rules/search { best_route }

test "on each ocean, the plain model allows the best routes' legs, and gives them the same costs" {
  set_time_limit(120s)
  (voyage, timing) = each((Voyage.crossing, Timing.late), (:straits, :early), (:sisters, :on_time))
  network = Network(Conditions { voyage, timing, limit: 5 }.sea())
  for balance in [only_fuel, only_time, only_calm, even] {
    route = best_route(network, balance) else panic("each voyage has a route at this limit")
    for leg in route.legs {
      course = leg.course
      expect model.leg_score(network.sea, course.from, course.hour, course.order)
        == Score { fuel: leg.fuel, hours: course.order.hours(), roughness: leg.roughness }
    }
  }
}

// What the plain model says that one timing does to a route, or none if it breaks the limit.
fn model_toll(plain: Sea, hours_late: Int, route: Route) -> Worst? {
  sea = Sea { ..plain, hours_late }
  var toll = Worst { fuel: 0, roughness: 0, waves: 0 }
  for leg in route.legs {
    (from, hour, order) = (leg.course.from, leg.course.hour, leg.course.order)
    score = try model.leg_score(sea, from, hour, order)
    toll.fuel += score.fuel
    toll.roughness += score.roughness
    for weather in try model.hourly_weather(sea, from, hour, order) {
      toll.waves = max(toll.waves, weather.waves)
    }
  }

  toll
}

test "on each ocean, the best routes have the safe range and the worst that the plain model gives" {
  set_time_limit(120s)
  conditions = each(
    Conditions { voyage: :crossing, timing: :late, limit: 5, margin: 6 },
    Conditions { voyage: :straits, timing: :early, limit: 6, margin: 12 },
    Conditions { voyage: :sisters, timing: :late, limit: 5, margin: 0 },
  )
  (network, plain) = (Network(conditions.sea()), Conditions { ..conditions, margin: 0 }.sea())
  var counted: List<Int> = [conditions.timing.hours_late]
  if conditions.margin > 0 {
    for hours_late in -conditions.margin..=conditions.margin { counted.push(hours_late) }
  }

  for balance in [only_fuel, only_time, only_calm, even] {
    route = best_route(network, balance) else panic("each voyage has a route in these conditions")
    tolls =
      counted.map(it => model_toll(plain, it, route) else panic("a timing that counts is unsafe"))
    most = worst(network.sea, route)
    expect most.fuel == tolls.map(it => it.fuel).max()
    expect most.roughness == tolls.map(it => it.roughness).max()
    expect most.waves == tolls.map(it => it.waves).max()

    unsafe = List.filled_by(37, i => i - 18).filter(it => model_toll(plain, it, route) is none)
    (early, late) =
      (unsafe.last_where(it => it < 0) else -19, unsafe.first_where(it => it > 0) else 19)
    range: Leeway? = if unsafe.has(0) { none } else { Leeway { early: -early - 1, late: late - 1 } }
    expect leeway(network.sea, route.orders()) == range
  }
}

test "on a real ocean, a finished triangle agrees with fresh searches" {
  set_time_limit(120s)
  network = Network(Conditions { limit: 2 }.sea())
  var atlas = Atlas()
  atlas.record(even, best_route(network, even))
  while atlas.question_anywhere() is some(at) { atlas.record(at, best_route(network, at)) }
  expect atlas.is_all_charted() and atlas.findings.size > 5

  var balances = atlas.findings.map(finding => finding.region.middle())
  for fuel in 0..=5 {
    for time in 0..=5 - fuel { balances.push(Balance { fuel, time, calm: 5 - fuel - time }) }
  }

  for balance in balances {
    expect atlas.route_at(balance).map(route => model.cost(balance, route.score))
      == best_route(network, balance).map(route => model.cost(balance, route.score))
  }
}

fn week_of(timing: Timing) -> List<Weather> {
  sea = Conditions { timing }.sea()
  List.filled_by(
    cell_count * forecast_hours,
    at => sea.weather(Cell.from_index(at % cell_count), at / cell_count),
  )
}

test "an early or a late storm brings each hour's weather 18 hours sooner or later" {
  (early, on_time, late) = (week_of(:early), week_of(:on_time), week_of(:late))
  shift = 18 * cell_count
  expect early[..early.size - shift] == on_time[shift..]
  expect late[shift..] == on_time[..on_time.size - shift]
  expect early[..cell_count] != on_time[..cell_count]
}
