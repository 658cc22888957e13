// What beats a saved route or rules it out, as its card and the panel both say it.
import ../rules/plot { Attempt }
import ../rules/route { Route }
import ../rules/standing { Rival, beaten_by }
import ../state/explorer
import ../state/saved
import ../wording { obstacle_text }

pub fn rival_of(route: Route?) -> Rival? {
  own = try route
  beaten_by(own.score, saved.routes, explorer.atlas.findings)
}

pub view Beaten(rival: Rival) {
  <b class="badge warning">
    match rival {
      :saved(at) => "Beaten by {saved.entries[at].letter.text}"
      :found(at) => "Beaten by route {at + 1}"
    }
  </b>
}

pub view Refusal(tried: Attempt) {
  <p class="standing">
    <b class="badge danger">"Can't be sailed"</b>
    if tried.obstacle is some(found) {
      " {obstacle_text(found)}"
    } else {
      " It doesn't end in port."
    }
  </p>
}
