// Finds the best route for a balance. It works back from the end of the forecast, noting for each
// stop the least that the rest of the voyage can cost, and then walks forward by those notes.
import ./leg { Leg, is_by_the_rules, is_safe }
import ./network {
  Link, Network, cell_of, has_link, is_in_play, least_hours, stands_for, stop_at, stop_count,
}
import ./order { Order }
import ./route { Route, is_passage, sail }
import ./score { Balance, Cost, a_winner_is_better_at_any_balance, is_better, plain, weighted }
import ./sea { Sea, cell_count, forecast_hours }

part proofs/search

// `best` is a route on this sea, and none that the rules allow is better at this balance. It's none
// only if they allow no route.
pub spec fn is_best_of_all(sea: Sea, balance: Balance, best: Route?) -> Bool {
  (best is none or (best is some(route) and is_passage(sea, route.legs))) and every other: Route {
    if is_passage(sea, other.legs) {
      best is some(route) and not is_better(balance, other.score, route.score)
    }
  }
}

// The best of all the routes that can be sailed, or none if there aren't any.
pub fn best_route(network: Network, balance: Balance) -> Route? {
  claim is_best_of_all(network.sea, balance, result)
  claim if result is some(best) {
    every leg in best.legs { is_safe(network.sea, leg.course) }
  }

  // A captain is never offered a route when there's one that beats it.
  claim every other: Route {
    if is_passage(network.sea, other.legs) and result is some(best) {
      not other.score.beats(best.score)
    }
  }

  to_go = costs_to_go(network, balance)
  start = stop_at(network.sea.start, 0)
  prove every other: Route {
    if is_passage(network.sea, other.legs) { is_floor(to_go[start], balance, other.legs) }
  } by {
    no_passage_costs_less(network, balance, to_go, other.legs, 0)
  }

  least = try to_go[start]
  best = sail(network.sea, orders_from(start, network, balance, to_go))
    else panic("the search chose a route that can't be sailed")
  if balance.cost(best.score) != least { panic("the search's route costs more than it should") }
  best
}

fn costs_to_go(network: Network, balance: Balance) -> List<Cost?> {
  claim result.size == stop_count
  claim every stop in 0..stop_count { is_settled(network, balance, result, stop) }

  var to_go: List<Cost?> = List.filled(stop_count, none)
  for stop in reverse 0..stop_count {
    // Every link leads to a later stop, whose note is already final.
    invariant every done in stop..stop_count { is_settled(network, balance, to_go, done) }

    to_go[stop] = if cell_of(stop) == network.sea.goal {
      Cost { weighted: 0, plain: 0 }
    } else {
      least_cost(network.links[stop], balance, to_go)
    }
  }

  to_go
}

fn least_cost(links: [Link], balance: Balance, to_go: [Cost?]) -> Cost? {
  proved require every link in links { link.to < to_go.size }
  claim every link in links { is_no_shortcut(result, link, balance, to_go[link.to]) }

  var least: Cost? = none
  for link in links {
    cost = cost_by(link, balance, to_go) else continue
    if least is some(other) and not cost.is_below(other) { continue }
    least = cost
  }

  least
}

// The least that the rest of the voyage can cost if it begins with this link.
fn cost_by(link: Link, balance: Balance, to_go: [Cost?]) -> Cost? {
  rest = try to_go[link.to]
  own = balance.cost(link.score())
  Cost { weighted: own.weighted + rest.weighted, plain: own.plain + rest.plain }
}

fn orders_from(start: Int, network: Network, balance: Balance, to_go: [Cost?]) -> List<Order> {
  var orders = List<Order>(), stop = start
  while cell_of(stop) != network.sea.goal {
    link = network.links[stop].first_where(link => cost_by(link, balance, to_go) == to_go[stop])
      else panic("a stop's cost came from one of its links")
    orders.push(link.order)
    stop = link.to
  }

  orders
}
