// Whether a saved route is beaten, and by what.
import ./atlas { Atlas, Finding }
import ./route { Route, is_passage }
import ./score { Balance, Score }
import ./sea { Sea }

// A position among the saved routes, or among those that the searches have found.
pub type Rival = saved(Size) | found(Size)

spec fn is_less_in_all(a: Score, b: Score) -> Bool {
  a.fuel < b.fuel and a.hours < b.hours and a.roughness < b.roughness
}

// A saved route is none if it can't be sailed on this sea, and then it beats nothing. A saved rival
// is named before a found one, since it's there to compare.
pub fn beaten_by(score: Score, saved: [Route?], found: [Finding]) -> Rival? {
  claim match result {
    some(:saved(at)) =>
      at < saved.size and saved[at] is some(it) and is_less_in_all(it.score, score)
    some(:found(at)) => at < found.size and is_less_in_all(found[at].route.score, score)
    none => (every other in saved {
      if other is some(it) { not is_less_in_all(it.score, score) }
    }) and (every other in found { not is_less_in_all(other.route.score, score) })
  }

  if saved.find_where(other => other is some(it) and it.score.beats(score)) is some(at) {
    return :saved(at)
  }

  :found(try found.find_where(other => other.route.score.beats(score)))
}

// Where to search next, while a route that's still to be found could beat a saved one.
pub fn question_about(saved: [Route?], atlas: Atlas) -> Balance? {
  // Until every patch is lit, it gives up only if each route is marked, or can't be beaten.
  claim every sea: Sea {
    if result is none
        and atlas.is_true_of(sea)
        and atlas.findings.size > 0
        and not atlas.is_all_charted() {
      every route in saved {
        if route is some(own) and beaten_by(own.score, saved, atlas.findings) is none {
          is_unbeatable(sea, own.score)
        }
      }
    }
  }

  is_in_doubt = saved.any(route => {
    own = route else return false
    beaten_by(own.score, saved, atlas.findings) is none and atlas.finding_for(own.score) is none
  })

  if is_in_doubt { atlas.question_anywhere() } else { none }
}

spec fn is_unbeatable(sea: Sea, score: Score) -> Bool {
  every other: Route {
    if is_passage(sea, other.legs) { not is_less_in_all(other.score, score) }
  }
}
