// Plotting by hand: turns "go there" into legs, and says how far they get.
import ./leg { Course, Leg, is_allowed, is_safe }
import ./obstacle { Obstacle, obstacle }
import ./order { Heading, Order, Pace }
import ./route { follow, is_under_way, position_after }
import ./sea { Cell, Sea }

// The legs that can be sailed, and what stops the next one if that isn't all of them.
pub data Attempt { legs: List<Leg>, obstacle: Obstacle? }

pub fn attempt(sea: Sea, orders: [Order]) -> Attempt {
  claim every leg in result.legs { is_safe(sea, leg.course) }
  claim is_under_way(sea, result.legs)

  // The legs are the ones ordered, and stop only in port or at one that isn't allowed.
  claim result.legs.size <= orders.size
  claim every i in 0..result.legs.size { result.legs[i].course.order == orders[i] }
  claim if result.legs.size < orders.size {
    (from, hour) = position_after(sea, result.legs)
    from == sea.goal or not is_allowed(sea, Course { from, hour, order: orders[result.legs.size] })
  }

  // Orders are never cut short without a reason to show, and none is shown if they weren't.
  claim (result.obstacle is none)
    == (result.legs.size == orders.size or position_after(sea, result.legs).0 == sea.goal)

  legs = follow(sea, orders)
  (from, hour) = position_after(sea, legs)
  if legs.size == orders.size or from == sea.goal { return Attempt { legs, obstacle: none } }
  stopped_by = obstacle(sea, Course { from, hour, order: orders[legs.size] })
  Attempt { legs, obstacle: stopped_by }
}

// The hour at which waves would stop the ship, or else the one at which its legs end.
pub fn last_hour(sea: Sea, tried: Attempt) -> Int {
  if tried.obstacle is some(:waves(_, hour) | :waves_if(_, _, hour)) { return hour }
  position_after(sea, tried.legs).1
}

// How many steps have to be taken back, to leave a plot that isn't cut short. Each step is given as
// all of the plot's orders up to its end.
pub fn steps_cut_short(sea: Sea, steps: [List<Order>]) -> Size {
  claim result <= steps.size
  claim every i in steps.size - result..steps.size { attempt(sea, steps[i]).obstacle is not none }
  claim result == steps.size or attempt(sea, steps[steps.size - result - 1]).obstacle is none

  last_whole =
    steps.find_last_where(orders => attempt(sea, orders).obstacle is none) else return steps.size
  steps.size - last_whole - 1
}

// Orders that go from one cell to another, about as straight as the headings allow.
pub fn orders_toward(from: Cell, to: Cell, pace: Pace) -> List<Order> {
  var orders = List<Order>(), here = from
  while nearest_heading(to.x - here.x, to.y - here.y) is some(heading) {
    order = Order.steam(heading, pace)
    orders.push(order)
    here = order.end_from(here)
  }

  orders
}

// Of the headings that don't overshoot, the one that points most nearly along the way that's left.
fn nearest_heading(east: Int, south: Int) -> Heading? {
  Heading.all
    .filter(it => is_within(it.east, east) and is_within(it.south, south))
    .max_by(it => (it.east * east + it.south * south) * 100_000 / it.span.miles)
}

fn is_within(step: Int, way: Int) -> Bool { min(way, 0) <= step <= max(way, 0) }
