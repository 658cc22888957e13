// Why each region stays exact as routes are added, and why searching its corners is enough.
part of atlas

// Only their regions may differ.
spec fn is_same_find(a: Finding, b: Finding) -> Bool {
  a.route == b.route and a.found_at == b.found_at
}

spec fn has_yielded(before: Finding, now: Finding, rival: Score) -> Bool {
  cut = lead(before.route.score, rival)
  is_same_find(now, before)
    and is_never_negative(cut, now.region.corners)
    and (every slope: Slope {
      if is_never_negative(slope, before.region.corners) {
        is_never_negative(slope, now.region.corners)
      }
    })
    and every balance: Balance {
      if before.region.holds(balance) and cut.favors(balance) { now.region.holds(balance) }
    }
}

// `now` is `before`, with the same routes, and one more at the end.
spec fn is_one_longer(before: [Finding], now: [Finding]) -> Bool {
  now.size == before.size + 1 and every i in 0..before.size { now[i].route == before[i].route }
}

proof fn a_lead_favors_the_better(balance: Balance, own: Score, rival: Score) {
  claim lead(own, rival).favors(balance) == not is_better(balance, rival, own)
}

proof fn yielding_keeps_it_exact(
  before: Finding,
  now: Finding,
  rivals: [Finding],
  more: [Finding],
) {
  require has_its_region(before, rivals) and is_one_longer(rivals, more)
  require has_yielded(before, now, more[rivals.size].route.score)
  claim has_its_region(now, more)

  own = now.route.score
  prove every i in 0..more.size {
    is_never_negative(lead(own, more[i].route.score), now.region.corners)
  }
}

proof fn all_regions_stay_exact(before: [Finding], now: [Finding]) {
  require is_one_longer(before, now) and has_its_region(now[before.size], before)
  require every finding in before { has_its_region(finding, before) }
  require every i in 0..before.size { has_yielded(before[i], now[i], now[before.size].route.score) }
  claim every i in 0..now.size { has_its_region(now[i], now) } by {
    yielding_keeps_it_exact(if i < before.size { before[i] } else { now[i] }, now[i], before, now)
  }
}

proof fn same_point_same_choice(a: Balance, b: Balance, own: Score, rival: Score) {
  require is_same_point(a, b)
  claim is_better(a, rival, own) == is_better(b, rival, own)

  a_lead_favors_the_better(a, own, rival)
}

proof fn a_true_answer_keeps_it_true(
  before: Atlas,
  now: Atlas,
  sea: Sea,
  balance: Balance,
  point: Balance,
  best: Route?,
) {
  require before.is_true_of(sea)
    and is_best_of_all(sea, balance, best)
    and is_same_point(point, balance)
  require every searched in now.searched { searched == point or before.searched.has(searched) }
  require now.findings.size >= before.findings.size
  require every i in 0..now.findings.size {
    if i < before.findings.size {
      is_same_find(now.findings[i], before.findings[i])
    } else {
      best == now.findings[i].route and now.findings[i].found_at == balance
    }
  }

  require if best is some(route) {
    any finding in now.findings { finding.route.score == route.score }
  }

  claim now.is_true_of(sea)

  prove every other: Route {
    if is_passage(sea, other.legs) { stands_up_to(now.findings, now.searched, other.score) }
  } by {
    prove stands_up_to(before.findings, before.searched, other.score)
    if best is some(route) {
      if other.score.beats(route.score) {
        a_winner_is_better_at_any_balance(balance, other.score, route.score)
      }

      same_point_same_choice(point, balance, route.score, other.score)
    }
  }
}

spec fn Atlas.has_searched_round(self, finding: Finding) -> Bool {
  every corner in finding.region.corners { @searched.has(corner) }
}

proof fn best_where_searched(
  atlas: Atlas,
  finding: Finding,
  balance: Balance,
  point: Balance,
  rival: Score,
) {
  require stands_up_to(atlas.findings, atlas.searched, rival)
  require is_best_among(atlas.findings, balance, finding.route.score)
  require atlas.searched.has(point) and is_same_point(point, balance)
  claim not is_better(balance, rival, finding.route.score)

  if atlas.findings.first_where(it => not is_better(point, rival, it.route.score)) is some(found) {
    same_point_same_choice(point, balance, found.route.score, rival)
  }
}

// The search at a corner found a route that the rival doesn't undercut, and the region has already
// given up whatever that route wins.
proof fn best_at_each_corner(atlas: Atlas, finding: Finding, rival: Score) {
  require stands_up_to(atlas.findings, atlas.searched, rival)
  require atlas.findings.has(finding) and atlas.has_searched_round(finding)
  claim is_never_negative(lead(finding.route.score, rival), finding.region.corners)

  prove has_its_region(finding, atlas.findings)
  prove every corner in finding.region.corners {
    lead(finding.route.score, rival).at(corner) >= 0
  } by {
    prove atlas.searched.has(corner)

    // This is the route that the search there found, or one that's as good.
    if atlas.findings.first_where(it => not is_better(corner, rival, it.route.score))
        is some(found) {
      prove lead(finding.route.score, found.route.score).at(corner) >= 0
    }
  }
}

// Why corners are enough: a balance at which a route is the best found lies among its corners.
proof fn best_between(atlas: Atlas, finding: Finding, balance: Balance, rival: Score) {
  require stands_up_to(atlas.findings, atlas.searched, rival)
  require atlas.findings.has(finding) and atlas.has_searched_round(finding)
  require is_best_among(atlas.findings, balance, finding.route.score)
  claim not is_better(balance, rival, finding.route.score)

  best_at_each_corner(atlas, finding, rival)
  prove has_its_region(finding, atlas.findings)
}
