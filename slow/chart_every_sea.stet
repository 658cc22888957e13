// Charts the whole triangle under every set of conditions that the page offers, and checks it.
// It takes some minutes, so the gate doesn't run it. Run it with:
//
//     stet run slow/chart_every_sea.stet --release
import parallel
import ../site/src/rules/atlas { Atlas }
import ../site/src/rules/network { Network }
import ../site/src/rules/score { even }
import ../site/src/rules/search { best_route }
import ../site/src/world/conditions { Conditions, Timing, highest_limit, lowest_limit }
import ../site/src/world/voyages { Voyage }

fn chart(conditions: Conditions) -> Atlas {
  network = Network(conditions.sea())
  var atlas = Atlas()
  atlas.record(even, best_route(network, even))
  while atlas.question_anywhere() is some(at) { atlas.record(at, best_route(network, at)) }
  atlas
}

fn fault(atlas: Atlas) -> Text? {
  if atlas.has_no_route() { return none }
  if not atlas.settled_area().is_near(1.0, 1e-9) { return "the regions don't cover the triangle" }
  for index, finding in atlas.findings {
    if atlas.best_at(finding.region.middle()) != index {
      return "route {index + 1} isn't the best in the middle of its region"
    }
  }

  none
}

fn main() -> u8 {
  var all = List<Conditions>()
  for voyage in Voyage.all {
    for timing in Timing.all {
      for limit in lowest_limit..=highest_limit { all.push(Conditions { voyage, timing, limit }) }
    }
  }

  atlases = parallel.map(all, conditions => chart(conditions))
  for i, it in all {
    verdict = fault(atlases[i]) else "ok"
    Console.print(
      "{it.voyage.name} {it.timing.name} {it.limit} m: {atlases[i].findings.size} routes, {verdict}"
    )
  }

  if atlases.all(atlas => fault(atlas) is none) { 0 } else { 1 }
}
