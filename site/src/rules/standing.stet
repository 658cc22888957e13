// Whether a saved route is beaten, and by what.
import ./atlas { Finding }
import ./route { Route }
import ./score { Score }

// A position among the saved routes, or among those that the searches have found.
pub type Rival = saved(Size) | found(Size)

spec fn is_less_in_all(a: Score, b: Score) -> Bool {
  a.fuel < b.fuel and a.hours < b.hours and a.roughness < b.roughness
}

// A saved route is none if it can't be sailed on this sea, and then it beats nothing. A saved rival
// is named before a found one, since it's there to compare.
pub fn beaten_by(score: Score, saved: [Route?], found: [Finding]) -> Rival? {
  claim match result {
    some(:saved(at)) =>
      at < saved.size and saved[at] is some(it) and is_less_in_all(it.score, score)
    some(:found(at)) => at < found.size and is_less_in_all(found[at].route.score, score)
    none => (every other in saved {
      if other is some(it) { not is_less_in_all(it.score, score) }
    }) and (every other in found { not is_less_in_all(other.route.score, score) })
  }

  if saved.find_where(other => other is some(it) and it.score.beats(score)) is some(at) {
    return :saved(at)
  }

  :found(try found.find_where(other => other.route.score.beats(score)))
}
