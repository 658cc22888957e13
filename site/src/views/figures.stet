// A route's three measures.
import ../rules/score { Score }
import ../wording { tenths }

pub view Figures(score: Score) {
  <dl class="figures">
    <div><dt>"Fuel"</dt><dd>{tenths(score.fuel)}<small>" t"</small></dd></div>
    <div><dt>"Time"</dt><dd>"{score.hours}"<small>" h"</small></dd></div>
    <div>
      <dt>"Rough seas"</dt><dd>{tenths(score.roughness)}<small>" pts"</small></dd>
    </div>
  </dl>
}
