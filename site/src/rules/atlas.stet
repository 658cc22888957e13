// Every route that has been found best at some balance, and the region of the triangle where it is.
//
// A route's region starts as the part where it's the best of those that have been found. Searching
// at one of its corners either turns up a better route, which shrinks it, or shows that the route
// is best there. Once it's best at every corner it's best all through, and the region is settled.
import ./region { Region, is_never_negative, is_same_point, lowest_terms }
import ./route { Route, is_passage }
import ./score { Balance, Score, Slope, a_winner_is_better_at_any_balance, is_better, lead }
import ./sea { Sea }
import ./search { is_best_of_all }

part proofs/atlas

// `found_at` is the balance whose search found the route.
pub data Finding { route: Route, found_at: Balance, region: Region }

// Routes whose three measures are all the same count as one.
pub type Atlas { pub readonly findings: List<Finding> = [], searched: Set<Balance> = Set() }
  claim every later in 0..@findings.size {
    every earlier in 0..later {
      @findings[earlier].route.score != @findings[later].route.score
    }
  }
  claim every finding in @findings { has_its_region(finding, @findings) }

// No rival costs less at any corner of the region, and the region has every balance at which no
// rival is better.
spec fn has_its_region(finding: Finding, rivals: [Finding]) -> Bool {
  opaque

  own = finding.route.score
  (every rival in rivals {
    is_never_negative(lead(own, rival.route.score), finding.region.corners)
  })
    and every balance: Balance {
      if is_best_among(rivals, balance, own) { finding.region.holds(balance) }
    }
}

spec fn is_best_among(rivals: [Finding], balance: Balance, own: Score) -> Bool {
  every rival in rivals { not is_better(balance, rival.route.score, own) }
}

// What holds of an atlas for as long as it's told only what searches of this sea have found. Each
// of its routes is one on this sea that nothing beats, and is the best where it was found. It has a
// best one for each balance searched.
pub spec fn Atlas.is_true_of(self, sea: Sea) -> Bool {
  (every finding in @findings { is_passage(sea, finding.route.legs) }) and every other: Route {
    if is_passage(sea, other.legs) { stands_up_to(@findings, @searched, other.score) }
  }
}

spec fn stands_up_to(findings: [Finding], searched: Set<Balance>, rival: Score) -> Bool {
  (every finding in findings { not rival.beats(finding.route.score) })
    and (every finding in findings { not is_better(finding.found_at, rival, finding.route.score) })
    and every balance in searched {
      any finding in findings { not is_better(balance, rival, finding.route.score) }
    }
}

pub fn Atlas.new() -> Atlas {
  claim every sea: Sea { result.is_true_of(sea) }

  Atlas {}
}

// Notes what a search found, which is none if there's no safe route.
pub fn Atlas.record(edit self, balance: Balance, best: Route?) {
  // The new route is kept, and none that was found before is ever dropped or renumbered.
  claim if best is some(route) {
    any finding in @findings { finding.route.score == route.score }
  }

  claim @findings.size >= (old @findings).size
  claim every i, finding in old @findings { @findings[i].route == finding.route }
  claim @is_sure_at(balance)
  claim every sea: Sea {
    if (old self).is_true_of(sea) and is_best_of_all(sea, balance, best) { @is_true_of(sea) }
  }

  spec before = self
  point = lowest_terms(balance)
  @searched.add(point)
  if best is some(route) and @findings.all(finding => finding.route.score != route.score) {
    add_finding(edit @findings, route, balance)
  }

  prove every sea: Sea {
    if before.is_true_of(sea) and is_best_of_all(sea, balance, best) { @is_true_of(sea) }
  } by {
    a_true_answer_keeps_it_true(before, self, sea, balance, point, best)
  }
}

fn add_finding(edit findings: List<Finding>, route: Route, found_at: Balance) {
  proved require every finding in findings { has_its_region(finding, findings) }
  claim every finding in findings { has_its_region(finding, findings) }
  claim findings.size == (old findings).size + 1 and findings[findings.size - 1].route == route
  claim findings[findings.size - 1].found_at == found_at
  claim every i, finding in old findings { is_same_find(findings[i], finding) }

  spec before = findings
  var region = Region()
  for i in 0..findings.size {
    // The rivals so far have yielded to the new route, and it has yielded to them.
    invariant every done in 0..i { has_yielded(before[done], findings[done], route.score) }

    edit rival = findings[i]
    spec wider = region
    region.yield_to(route.score, rival.route.score)
    rival.region.yield_to(rival.route.score, route.score)
    proof yielding_keeps_it_exact(
      Finding { route, found_at, region: wider },
      Finding { route, found_at, region },
      before[..i],
      before[..i + 1],
    )
  }

  findings.push(Finding { route, found_at, region })
  proof all_regions_stay_exact(before, findings)
}

// The position of the best route that has been found for this balance.
pub fn Atlas.best_at(self, balance: Balance) -> Size? {
  claim (result is none) == @findings.is_empty()
  claim if result is some(best) {
    best < @findings.size and every other in @findings {
      not is_better(balance, other.route.score, @findings[best].route.score)
    }
  }

  if @findings.is_empty() { return none }
  var best: Size = 0
  for i, finding in @findings {
    if balance.prefers(finding.route.score, @findings[best].route.score) { best = i }
  }

  best
}

// The best route that has been found for this balance.
pub fn Atlas.route_at(self, balance: Balance) -> Route? { @findings[try @best_at(balance)].route }

// Like `best_at`, but the route that has the wanted measures is chosen over any that only ties with
// it. A route that's best only in a tie couldn't otherwise be shown.
pub fn Atlas.choice_at(self, balance: Balance, wanted: Score?) -> Size? {
  claim (result is none) == @findings.is_empty()
  claim if result is some(at) {
    at < @findings.size and is_best_among(@findings, balance, @findings[at].route.score)
  }

  // So whatever `is_sure_at` says of the best route holds of this one too.
  claim if result is some(at) {
    @route_at(balance) is some(best)
      and balance.cost(@findings[at].route.score) == balance.cost(best.score)
  }

  // The wanted route is chosen wherever it's the best of all, whatever else has been found.
  claim every sea: Sea {
    every at, finding in @findings {
      if wanted == finding.route.score
          and @is_true_of(sea)
          and is_best_of_all(sea, balance, finding.route) {
        result == at
      }
    }
  }

  best = try @best_at(balance)
  at = @findings.find_where(finding => finding.route.score == wanted) else return best
  if balance.prefers(@findings[best].route.score, @findings[at].route.score) { best } else { at }
}

// Where to put the point, to show the route at this position. The middle of a dim patch may belong
// to a route that's still to be found, and that of a thin one may be rounded out of it.
pub fn Atlas.place_of(self, at: Size) -> Balance {
  // No later search can take that place from it.
  claim every sea: Sea {
    if @is_true_of(sea) { is_best_of_all(sea, result, @findings[at].route) }
  }

  finding = @findings[at]
  middle = finding.region.middle()
  is_outdone = @findings.any(other => middle.prefers(other.route.score, finding.route.score))
  prove every sea: Sea {
    every other: Route {
      if @has_searched_round(finding)
          and not is_outdone
          and @is_true_of(sea)
          and is_passage(sea, other.legs) {
        not is_better(middle, other.score, finding.route.score)
      }
    }
  } by {
    best_between(self, finding, middle, other.score)
  }

  if @is_settled(finding) and not is_outdone { middle } else { finding.found_at }
}

// The finding that has these three measures, if there is one.
pub fn Atlas.finding_for(self, score: Score) -> read Finding? {
  claim (result is none) == every finding in @findings { finding.route.score != score }
  claim if result is some(finding) { finding.route.score == score }

  // The page says of such a route that nothing beats it.
  claim every sea: Sea {
    every other: Route {
      if result is not none and @is_true_of(sea) and is_passage(sea, other.legs) {
        not other.score.beats(score)
      }
    }
  }

  @findings.first_where(finding => finding.route.score == score)
}

pub fn Atlas.has_no_route(self) -> Bool {
  claim every sea: Sea {
    every other: Route {
      if result and @is_true_of(sea) { not is_passage(sea, other.legs) }
    }
  }

  @findings.is_empty() and @searched.size > 0
}

fn Atlas.open_corner(self, finding: Finding) -> Balance? {
  finding.region.corners.first_where(corner => not @searched.has(corner))
}

// Whether the route's patch is lit.
pub fn Atlas.is_settled(self, finding: Finding) -> Bool {
  claim result == every corner in finding.region.corners { @searched.has(corner) }

  // Nowhere in a lit patch, or on its border, does any route cost less.
  claim every sea: Sea {
    every other: Route {
      every balance: Balance {
        if result
            and @findings.has(finding)
            and @is_true_of(sea)
            and is_passage(sea, other.legs)
            and finding.region.covers(balance) {
          lead(finding.route.score, other.score).at(balance) >= 0
        }
      }
    }
  }

  prove every sea: Sea {
    every other: Route {
      if @has_searched_round(finding)
          and @findings.has(finding)
          and @is_true_of(sea)
          and is_passage(sea, other.legs) {
        is_never_negative(lead(finding.route.score, other.score), finding.region.corners)
      }
    }
  } by {
    best_at_each_corner(self, finding, other.score)
  }

  @open_corner(finding) is none
}

// Whether no search could improve on `best_at`.
pub fn Atlas.is_sure_at(self, balance: Balance) -> Bool {
  claim every sea: Sea {
    if result and @is_true_of(sea) { is_best_of_all(sea, balance, @route_at(balance)) }
  }

  claim if @best_at(balance) is some(at) and @is_settled(@findings[at]) { result }

  best = @best_at(balance) else return @has_no_route()
  spec finding = @findings[best]
  point = lowest_terms(balance)
  prove every sea: Sea {
    every other: Route {
      if (@searched.has(point) or @has_searched_round(finding))
          and @is_true_of(sea)
          and is_passage(sea, other.legs) {
        not is_better(balance, other.score, finding.route.score)
      }
    }
  } by {
    if @searched.has(point) {
      best_where_searched(self, finding, balance, point, other.score)
    } else {
      best_between(self, finding, balance, other.score)
    }
  }

  @searched.has(point) or @is_settled(@findings[best])
}

// Whether every patch is lit. At any balance, the best of the routes found is then the best of all.
pub fn Atlas.is_all_charted(self) -> Bool {
  claim result
    == (@findings.size > 0 and every finding in @findings { @has_searched_round(finding) })
  claim every sea: Sea {
    every balance: Balance {
      every finding in @findings {
        if result and @is_true_of(sea) and is_best_among(@findings, balance, finding.route.score) {
          is_best_of_all(sea, balance, finding.route)
        }
      }
    }
  } by {
    prove every other: Route {
      if is_passage(sea, other.legs) { not is_better(balance, other.score, finding.route.score) }
    } by {
      best_between(self, finding, balance, other.score)
    }
  }

  not @findings.is_empty() and @findings.all(finding => @is_settled(finding))
}

// Where to search next, to settle the region that this balance is in. It's none once that's done.
pub fn Atlas.question_near(self, balance: Balance) -> Balance? {
  // The page never stops searching while it says "Searching…".
  claim if result is none { @is_sure_at(balance) }

  if not @is_sure_at(balance) { return balance }
  @open_corner(@findings[try @best_at(balance)])
}

// Where to search next, to settle the whole triangle. The largest regions go first.
pub fn Atlas.question_anywhere(self) -> Balance? {
  // Charting never stops while a patch is dim.
  claim (result is none) == every finding in @findings { @has_searched_round(finding) }

  var question: Balance? = none, largest = 0.0
  for finding in @findings {
    corner = @open_corner(finding) else continue
    area = finding.region.area()
    if question is none or area > largest { (question, largest) = (corner, area) }
  }

  question
}

// How much of the triangle is settled, from 0 to 1.
pub fn Atlas.settled_area(self) -> F64 {
  var area = 0.0
  for finding in @findings {
    if @is_settled(finding) { area += finding.region.area() }
  }

  area
}
