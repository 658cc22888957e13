// Says which work a reload would lose. None of this can be dismissed.
import ../state/kept_plots
import ../state/saved
import ../state/settings
import ../world/voyages { Voyage }

pub view UnstoredPlot() {
  if kept_plots.is_unstored(settings.voyage) {
    <p class="unstored" role="alert">
      "The plot isn't stored, so a reload would lose the latest changes to it."
    </p>
  }
}

// The voyage that's showing has its own cards and panel to say so.
pub view UnstoredElsewhere() {
  for other in Voyage.all {
    work = unstored_work(other)
    if other != settings.voyage and not work.is_empty() {
      <p class="alert warning" role="alert">
        "{other.label} has work that isn't stored, which a reload would lose: {work.join(", ")}."
      </p>
    }
  }
}

fn unstored_work(voyage: Voyage) -> List<Text> {
  var work = saved.unstored_letters(voyage).map(letter => "route {letter.text}").sorted()
  if kept_plots.is_unstored(voyage) { work.push("the plot") }
  work
}
