// Charts the whole triangle under every set of conditions that the page offers, and compares it
// with fresh searches at other balances. It takes some minutes, so the gate doesn't run it. Run
// it with:
//
//     stet run slow/chart_every_sea.stet --release
import parallel
import ../site/src/rules/atlas { Atlas }
import ../site/src/rules/leeway { leeway, worst }
import ../site/src/rules/network { Network }
import ../site/src/rules/score { Balance, even }
import ../site/src/rules/sea { Sea, most_hours_off }
import ../site/src/rules/search { best_route }
import ../site/src/world/conditions { Conditions, Timing, highest_limit, lowest_limit, margin_step }
import ../site/src/world/voyages { Voyage }

data Report { routes: Int, fault: Text? }

fn chart(network: Network) -> Atlas {
  var atlas = Atlas()
  atlas.record(even, best_route(network, even))
  while atlas.question_anywhere() is some(at) { atlas.record(at, best_route(network, at)) }
  atlas
}

fn fault_in_regions(atlas: Atlas) -> Text? {
  if atlas.has_no_route() { return none }
  if not atlas.settled_area().is_near(1.0, 1e-9) { return "the regions don't cover the triangle" }
  for index, finding in atlas.findings {
    if atlas.choice_at(finding.region.middle(), finding.route.score) != index {
      return "route {index + 1} isn't the best in the middle of its region"
    }
  }

  none
}

// A grid over the whole triangle, which owes nothing to the atlas. Then, for each region, its
// middle and a point on one of its borders, where two routes tie.
fn balances_to_try(atlas: Atlas) -> List<Balance> {
  var balances = List<Balance>()
  for fuel in 0..=10 {
    for time in 0..=10 - fuel {
      balances.push(Balance { fuel, time, calm: 10 - fuel - time })
    }
  }

  for index, finding in atlas.findings {
    corners = finding.region.corners
    (a, b) = (corners[index % corners.size], corners[(index + 1) % corners.size])
    balances.push(finding.region.middle())
    balances.push(Balance { fuel: a.fuel + b.fuel, time: a.time + b.time, calm: a.calm + b.calm })
  }

  balances
}

fn fault_against_search(atlas: Atlas, network: Network) -> Text? {
  for balance in balances_to_try(atlas) {
    place = "{balance.fuel} fuel, {balance.time} time, {balance.calm} calm"
    if not atlas.is_sure_at(balance) { return "it isn't sure at {place}" }
    charted = atlas.route_at(balance).map(route => balance.cost(route.score))
    if best_route(network, balance).map(route => balance.cost(route.score)) != charted {
      return "a fresh search disagrees at {place}"
    }
  }

  none
}

fn fault_in_timings(atlas: Atlas, sea: Sea) -> Text? {
  margin = sea.forecast.margin
  for index, finding in atlas.findings {
    if worst(sea, finding.route).waves > sea.limit { return "route {index + 1} is over the limit" }
    range = leeway(sea, finding.route.orders())
    if margin > 0 and not (range is some(safe) and min(safe.early, safe.late) >= margin) {
      return "route {index + 1} has a safe range that's less than the margin"
    }
  }

  none
}

fn report_on(conditions: Conditions) -> Report {
  network = Network(conditions.sea())
  atlas = chart(network)
  Report {
    routes: atlas.findings.size,
    fault: fault_in_regions(atlas)
      else fault_in_timings(atlas, network.sea)
      else fault_against_search(atlas, network),
  }
}

fn main() -> u8 {
  var all = List<Conditions>()
  for voyage in Voyage.all {
    for timing in Timing.all {
      for limit in lowest_limit..=highest_limit {
        for margin in 0..=most_hours_off by margin_step {
          all.push(Conditions { voyage, timing, limit, margin })
        }
      }
    }
  }

  reports = parallel.map(all, conditions => report_on(conditions))
  for i, it in all {
    verdict = reports[i].fault else "ok"
    Console.print(
      "{it.voyage.name} {it.timing.name} {it.limit} m ±{it.margin} h: {reports[i].routes} routes, {verdict}"
    )
  }

  if reports.all(report => report.fault is none) { 0 } else { 1 }
}
