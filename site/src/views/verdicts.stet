// What beats a saved route, as its card and the panel both say it.
import ../rules/route { Route }
import ../rules/standing { Rival, beaten_by }
import ../state/explorer
import ../state/saved

pub fn rival_of(route: Route?) -> Rival? {
  own = try route
  beaten_by(own.score, saved.routes, explorer.atlas.findings)
}

pub view Beaten(rival: Rival) {
  <b class="badge warning">
    match rival {
      :saved(at) => "Beaten by {saved.entries[at].letter.text}"
      :found(at) => "Beaten by route {at + 1}"
    }
  </b>
}
