// Whether a saved route is beaten, and by what.
import ./atlas { Atlas, Finding }
import ./route { Route, is_passage }
import ./score { Balance, Score }
import ./sea { Sea }

// A position among the saved routes, or among those that the searches have found.
pub type Rival = saved(Size) | found(Size)

// `a` is no higher on any measure, and is lower on at least one.
spec fn is_plainly_better(a: Score, b: Score) -> Bool {
  (a.fuel <= b.fuel and a.hours <= b.hours and a.roughness <= b.roughness)
    and (a.fuel < b.fuel or a.hours < b.hours or a.roughness < b.roughness)
}

// A saved route is none if it can't be sailed on this sea, and then it beats nothing. A saved rival
// is named before a found one, since it's there to compare.
pub fn beaten_by(score: Score, saved: [Route?], found: [Finding]) -> Rival? {
  claim match result {
    some(:saved(at)) =>
      at < saved.size and saved[at] is some(it) and is_plainly_better(it.score, score)
    some(:found(at)) => at < found.size and is_plainly_better(found[at].route.score, score)
    none => (every other in saved {
      if other is some(it) { not is_plainly_better(it.score, score) }
    }) and (every other in found { not is_plainly_better(other.route.score, score) })
  }

  claim if result is some(:found(_)) {
    every other in saved {
      if other is some(it) { not is_plainly_better(it.score, score) }
    }
  }

  if saved.find_where(other => other is some(it) and it.score.beats(score)) is some(at) {
    return :saved(at)
  }

  :found(try found.find_where(other => other.route.score.beats(score)))
}

// Where to search next, while a route that's still to be found could beat a saved one.
pub fn question_about(saved: [Route?], atlas: Atlas) -> Balance? {
  // Until every patch is lit, it gives up only if each route is marked, or can't be beaten.
  claim every sea: Sea {
    if result is none
        and atlas.is_true_of(sea)
        and atlas.findings.size > 0
        and not atlas.is_all_charted() {
      every route in saved {
        if route is some(own) and beaten_by(own.score, saved, atlas.findings) is none {
          is_unbeatable(sea, own.score)
        }
      }
    }
  }

  is_in_doubt = saved.any(route => {
    own = route else return false
    beaten_by(own.score, saved, atlas.findings) is none and atlas.finding_for(own.score) is none
  })

  if is_in_doubt { atlas.question_anywhere() } else { none }
}

spec fn is_unbeatable(sea: Sea, score: Score) -> Bool {
  every other: Route {
    if is_passage(sea, other.legs) { not is_plainly_better(other.score, score) }
  }
}
