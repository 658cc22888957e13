// Every route that has been found best at some balance, and the region of the triangle where it is.
//
// A route's region starts as the part where it beats the others that have been found. Searching at
// one of its corners either turns up a better route, which shrinks it, or shows that the route is
// best there. Once it's best at every corner it's best all through, and the region is settled.
import ./region { Region, lowest_terms }
import ./route { Route }
import ./score { Balance, Score, is_better, weighted }

pub data Finding { route: Route, region: Region }

// Routes whose three measures are all the same count as one.
pub type Atlas { pub readonly findings: List<Finding> = [], searched: Set<Balance> = Set() }
  claim every later in 0..@findings.size {
    every earlier in 0..later {
      @findings[earlier].route.score != @findings[later].route.score
    }
  }

pub fn Atlas.new() -> Atlas { Atlas {} }

// Notes what a search found, which is none if there's no safe route.
pub fn Atlas.record(edit self, balance: Balance, best: Route?) {
  // The new route is kept, and none that was found before is ever dropped or renumbered.
  claim if best is some(route) {
    any finding in @findings { finding.route.score == route.score }
  }

  claim @findings.size >= (old @findings).size
  claim every i, finding in old @findings { @findings[i].route == finding.route }

  @searched.add(lowest_terms(balance))
  route = best else return
  if @findings.any(finding => finding.route.score == route.score) { return }
  var region = Region()
  for edit rival in @findings {
    region.yield_to(route.score, rival.route.score)
    rival.region.yield_to(rival.route.score, route.score)
  }

  @findings.push(Finding { route, region })
}

// The position of the best route that has been found for this balance.
pub fn Atlas.best_at(self, balance: Balance) -> Size? {
  claim (result is none) == @findings.is_empty()
  claim if result is some(best) {
    best < @findings.size and every other in @findings {
      not is_better(balance, other.route.score, @findings[best].route.score)
    }
  }

  if @findings.is_empty() { return none }
  var best: Size = 0
  for i, finding in @findings {
    if balance.prefers(finding.route.score, @findings[best].route.score) { best = i }
  }

  best
}

// The finding that has these three measures, if there is one.
pub fn Atlas.finding_for(self, score: Score) -> read Finding? {
  @findings.first_where(finding => finding.route.score == score)
}

pub fn Atlas.has_no_route(self) -> Bool { @findings.is_empty() and @searched.size > 0 }

fn Atlas.open_corner(self, finding: Finding) -> Balance? {
  finding.region.corners.first_where(corner => not @searched.has(corner))
}

pub fn Atlas.is_settled(self, finding: Finding) -> Bool { @open_corner(finding) is none }

// Whether no search could improve on `best_at`.
pub fn Atlas.is_sure_at(self, balance: Balance) -> Bool {
  best = @best_at(balance) else return @has_no_route()
  @searched.has(lowest_terms(balance)) or @is_settled(@findings[best])
}

// Where to search next, to settle the region that this balance is in. It's none once that's done.
pub fn Atlas.question_near(self, balance: Balance) -> Balance? {
  if not @is_sure_at(balance) { return balance }
  @open_corner(@findings[try @best_at(balance)])
}

// Where to search next, to settle the whole triangle. The largest regions go first.
pub fn Atlas.question_anywhere(self) -> Balance? {
  var question: Balance? = none, largest = -1.0
  for finding in @findings {
    corner = @open_corner(finding) else continue
    area = finding.region.area()
    if area > largest { (question, largest) = (corner, area) }
  }

  question
}

// How much of the triangle is settled, from 0 to 1.
pub fn Atlas.settled_area(self) -> F64 {
  var area = 0.0
  for finding in @findings {
    if @is_settled(finding) { area += finding.region.area() }
  }

  area
}

// Why corners are enough: a route that's no worse than another at two balances is no worse at any
// balance between them.
pub proof fn best_between(
  a: Balance,
  b: Balance,
  parts: (Size, Size),
  mix: Balance,
  own: Score,
  rival: Score,
) {
  require mix.fuel == parts.0 * a.fuel + parts.1 * b.fuel
  require mix.time == parts.0 * a.time + parts.1 * b.time
  require mix.calm == parts.0 * a.calm + parts.1 * b.calm
  require lead(a, own, rival) >= 0 and lead(b, own, rival) >= 0
  claim lead(mix, own, rival) >= 0

  prove lead(mix, own, rival) == parts.0 * lead(a, own, rival) + parts.1 * lead(b, own, rival)
}

spec fn lead(balance: Balance, own: Score, rival: Score) -> Int {
  weighted(balance, rival.fuel, rival.hours, rival.roughness)
    - weighted(balance, own.fuel, own.hours, own.roughness)
}
