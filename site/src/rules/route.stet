// A route is a run of legs from port to port. Only `sail` makes one, so every route on the page has
// been judged here, whether it was searched for, plotted by hand or read from storage.
import ./leg {
  Course, Leg, a_course_has_one_price, is_allowed, is_by_the_rules, is_safe, judge, meets,
  weather_met,
}
import ./order { Order }
import ./score { Score }
import ./sea { Cell, Sea, forecast_for }

pub type Route { pub readonly legs: List<Leg>, pub readonly score: Score }
  claim @legs.size > 0
  claim @score.fuel == @legs.sum(leg => leg.fuel)
  claim @score.hours == @legs.sum(leg => leg.course.order.hours())
  claim @score.roughness == @legs.sum(leg => leg.roughness)

// The legs set out from the port at hour 0, each begins where and when the one before it ended, and
// each is allowed and rightly priced there. None goes on from the goal.
pub spec fn is_under_way(sea: Sea, legs: [Leg]) -> Bool {
  every i in 0..legs.size {
    course = legs[i].course
    is_by_the_rules(sea, legs[i])
      and course.from != sea.goal
      and course.from == (if i == 0 { sea.start } else { legs[i - 1].course.end() })
      and course.hour == (if i == 0 { 0 } else { legs[i - 1].course.end_hour() })
  }
}

pub spec fn is_passage(sea: Sea, legs: [Leg]) -> Bool {
  is_under_way(sea, legs) and legs.size > 0 and legs[legs.size - 1].course.end() == sea.goal
}

pub spec fn has_orders(legs: [Leg], orders: [Order]) -> Bool {
  legs.size == orders.size and every i in 0..legs.size { legs[i].course.order == orders[i] }
}

proof fn same_orders_make_same_legs(sea: Sea, a: [Leg], b: [Leg], count: Int) {
  require is_under_way(sea, a) and is_under_way(sea, b) and 0 <= count <= min(a.size, b.size)
  require every i in 0..count { a[i].course.order == b[i].course.order }
  claim every i in 0..count { a[i] == b[i] }

  if count > 0 {
    same_orders_make_same_legs(sea, a, b, count - 1)
    a_course_has_one_price(sea, a[count - 1], b[count - 1])
  }
}

// Where the ship is once it has sailed these legs, and at what hour.
pub fn position_after(sea: Sea, legs: [Leg]) -> (Cell, Int) {
  last = legs.last() else return (sea.start, 0)
  (last.course.end(), last.course.end_hour())
}

// Carries out the orders, as far as the goal or the first one that can't be sailed.
pub fn follow(sea: Sea, orders: [Order]) -> List<Leg> {
  claim is_under_way(sea, result)
  claim every leg in result { is_safe(sea, leg.course) }
  claim result.size <= orders.size
  claim every i in 0..result.size { result[i].course.order == orders[i] }
  claim if result.size < orders.size {
    (from, hour) = position_after(sea, result)
    from == sea.goal or not is_allowed(sea, Course { from, hour, order: orders[result.size] })
  }

  var legs = List<Leg>()
  for order in orders {
    (from, hour) = position_after(sea, legs)
    if from == sea.goal { break }
    legs.push(judge(sea, Course { from, hour, order }) else break)
  }

  legs
}

// The route that the orders make, or none unless every one can be sailed and the last ends in port.
pub fn sail(sea: Sea, orders: [Order]) -> Route? {
  claim if result is some(route) { is_passage(sea, route.legs) }
  claim if result is some(route) {
    every leg in route.legs { is_safe(sea, leg.course) }
  }

  claim if result is some(route) { route.orders() == orders }

  // No route that the rules allow is turned away.
  claim every allowed: Route {
    if is_passage(sea, allowed.legs) and has_orders(allowed.legs, orders) { result == allowed }
  }

  legs = follow(sea, orders)
  prove every allowed: Route {
    if is_passage(sea, allowed.legs) and has_orders(allowed.legs, orders) { legs == allowed.legs }
  } by {
    same_orders_make_same_legs(sea, legs, allowed.legs, legs.size)
    prove if legs.size < orders.size { is_by_the_rules(sea, allowed.legs[legs.size]) }
  }

  last = try legs.last()
  if legs.size < orders.size or last.course.end() != sea.goal { return none }
  score = score_of(legs)
  Route { legs, score }
}

pub fn score_of(legs: [Leg]) -> Score {
  claim result.fuel == legs.sum(leg => leg.fuel)
  claim result.hours == legs.sum(leg => leg.course.order.hours())
  claim result.roughness == legs.sum(leg => leg.roughness)

  Score {
    fuel: legs.sum(leg => leg.fuel),
    hours: legs.sum(leg => leg.course.order.hours()),
    roughness: legs.sum(leg => leg.roughness),
  }
}

pub fn Route.orders(self) -> List<Order> { @legs.map(leg => leg.course.order) }

// At some hour of these legs, the ship touches a cell whose waves are this high.
pub spec fn meets_waves(sea: Sea, legs: [Leg], height: Int) -> Bool {
  any leg in legs {
    any step in 0..leg.course.order.hours() {
      any cell: Cell {
        meets(leg.course, step, cell)
          and forecast_for(sea, cell, leg.course.hour + step).waves == height
      }
    }
  }
}

// The waves that the ship meets in each hour of these legs, which have to be safe on this sea.
pub fn waves_met(sea: Sea, legs: [Leg]) -> List<Int> {
  claim every height in result { meets_waves(sea, legs, height) }
  claim every height: Int {
    if meets_waves(sea, legs, height) {
      any it in result { height <= it }
    }
  }

  var waves = List<Int>()
  for leg in legs {
    for step in 0..leg.course.order.hours() {
      weather = weather_met(sea, leg.course, step) else panic("the leg was judged on another sea")
      waves.push(weather.waves)
    }
  }

  waves
}

// The legs in runs that share an order, which is how a captain would be told them.
pub fn Route.stages(self) -> List<List<Leg>> {
  claim result.flat_map(stage => stage) == @legs

  // A captain who keeps to each stage's first order is never off the route.
  claim every stage in result {
    stage.size > 0 and every leg in stage { leg.course.order == stage[0].course.order }
  }

  // The stages add up to the route's measures.
  claim result.sum(stage => stage.sum(leg => leg.fuel)) == @score.fuel
  claim result.sum(stage => stage.sum(leg => leg.course.order.hours())) == @score.hours
  claim result.sum(stage => stage.sum(leg => leg.roughness)) == @score.roughness

  var stages = List<List<Leg>>()
  for i, leg in @legs {
    invariant stages.flat_map(stage => stage) == @legs[..i]
    invariant i == 0
      or (stages.size > 0 and stages[stages.size - 1][0].course.order == @legs[i - 1].course.order)
    invariant every stage in stages {
      stage.size > 0 and every it in stage { it.course.order == stage[0].course.order }
    }

    if i == 0 or leg.course.order != @legs[i - 1].course.order { stages.push([]) }
    stages[stages.size - 1].push(leg)
  }

  proof sum_by_pieces(@legs, stages, leg => leg.fuel)
  proof sum_by_pieces(@legs, stages, leg => leg.course.order.hours())
  proof sum_by_pieces(@legs, stages, leg => leg.roughness)
  stages
}
