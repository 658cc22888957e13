// Every leg that a route could use, judged once, so that a search for any balance is only sums.
import ./leg { Course, Leg, a_course_has_one_price, is_by_the_rules, judge }
import ./order { Heading, Order, Pace }
import ./score { Score }
import ./sea { Cell, Sea, cell_count, forecast_hours }

// A stop is a cell at an hour. They're numbered by the hour first, so a leg always leads to a stop
// with a higher number.
pub const stop_count = cell_count * (forecast_hours + 1)

pub fn stop_at(cell: Cell, hour: Int) -> Int { hour * cell_count + cell.index() }

pub fn cell_of(stop: Int) -> Cell { Cell.from_index(stop % cell_count) }

// There are over a million links, so their fields are narrow.
pub data Link { to: u32, fuel: u16, roughness: u16, hours: u8, order: Order }

pub spec fn stands_for(link: Link, leg: Leg) -> Bool {
  link.to == stop_at(leg.course.end(), leg.course.end_hour())
    and link.fuel == leg.fuel
    and link.roughness == leg.roughness
    and link.hours == leg.course.order.hours()
}

fn link_for(leg: Leg) -> Link {
  claim stands_for(result, leg)

  Link {
    to: u32(stop_at(leg.course.end(), leg.course.end_hour())),
    fuel: u16(leg.fuel),
    roughness: u16(leg.roughness),
    hours: u8(leg.course.order.hours()),
    order: leg.course.order,
  }
}

pub fn Link.score(self) -> Score { Score { fuel: @fuel, hours: @hours, roughness: @roughness } }

// No leg takes less than three hours for each row or column that it crosses.
pub fn least_hours(from: Cell, to: Cell) -> Int {
  3 * max((to.x - from.x).abs(), (to.y - from.y).abs())
}

// Whether a ship could have got here by this hour, and could still make port in time. Most stops
// fail this, and leaving them out makes the network much smaller.
pub fn is_in_play(sea: Sea, cell: Cell, hour: Int) -> Bool {
  least_hours(sea.start, cell) <= hour and hour + least_hours(cell, sea.goal) <= forecast_hours
}

pub spec fn has_link(sea: Sea, course: Course, links: [Link]) -> Bool {
  every leg: Leg {
    if leg.course == course
        and is_in_play(sea, course.from, course.hour)
        and is_by_the_rules(sea, leg) {
      any link in links { stands_for(link, leg) }
    }
  }
}

// The links that leave each stop.
pub unique type Network { pub readonly sea: Sea, pub readonly links: List<List<Link>> }
  claim @links.size == stop_count
  claim every stop in 0..stop_count {
    every link in @links[stop] { stop < link.to < stop_count }
  }
  claim every stop in 0..stop_count {
    every order: Order {
      has_link(@sea, Course { from: cell_of(stop), hour: stop / cell_count, order }, @links[stop])
    }
  }

pub fn Network.new(take sea: Sea) -> Network {
  claim result.sea == sea

  links = List.filled_by(stop_count, stop => links_from(sea, cell_of(stop), stop / cell_count))
  Network { sea, links }
}

fn links_from(sea: Sea, from: Cell, hour: Int) -> List<Link> {
  claim every order: Order { has_link(sea, Course { from, hour, order }, result) }
  claim every link in result { stop_at(from, hour) < link.to < stop_count }

  var links = List<Link>()
  if not is_in_play(sea, from, hour) { return links }
  orders = every_order()
  for at, order in orders {
    invariant every done in orders[..at] {
      has_link(sea, Course { from, hour, order: done }, links)
    }

    leg = judge(sea, Course { from, hour, order }) else continue
    prove every other: Leg {
      if other.course == leg.course and is_by_the_rules(sea, other) { other == leg }
    } by {
      a_course_has_one_price(sea, other, leg)
    }

    links.push(link_for(leg))
  }

  links
}

fn every_order() -> List<Order> {
  claim every order: Order { result.has(order) }

  var orders: List<Order> = [:wait]
  for heading in Heading.all {
    for pace in Pace.all { orders.push(:steam(heading, pace)) }
  }

  orders
}
