// The unfinished plots. Each voyage has its own, which stays in this browser until it's saved or
// discarded.
import storage
import ../rules/order { Order }
import ../stored/unfinished_plots { Plots, Steps }
import ../world/voyages { Voyage }
import ./keeper { Draft, keeper }
import ./offers
import ./opened
import ./settings

// Only `:unsent` outlasts a crash.
live slot = storage.slot("plots", Plots {}, area: :unsent)
live kept = keeper(@slot, "plots", Plots {}, :unsent, on.overtaken: merge(value))

pub live is_unreadable = @kept.is_unreadable
pub live has_stored_any = @kept.has_stored_any
pub live plots = @kept.value

// These are about the voyage that's showing. A plot that has only just begun has no steps.
pub live has_plot = @plots.by_voyage.has(settings.voyage)
pub live steps = @plots.steps_of(settings.voyage)

// Whether the voyage has a plot that wouldn't be just the same after a reload.
pub fn is_unstored(voyage: Voyage) -> Bool {
  @plots.by_voyage.get(voyage) is some(steps) and @kept.stored.by_voyage.get(voyage) != steps
}

// Begins a plot, or goes back to the one that's waiting behind an open route.
pub fn begin() {
  opened.close()
  voyage = settings.voyage
  @kept.change(it => if not it.by_voyage.has(voyage) { it.by_voyage[voyage] = [] })
}

// `orders` are all of the plot's, up to the end of this step.
pub fn add_step(orders: List<Order>) {
  voyage = settings.voyage
  @kept.change(it => it.by_voyage.get_or_insert(voyage, []).push(orders))
}

pub fn drop_step() {
  voyage = settings.voyage
  @kept.change(it => if edit it.by_voyage.get(voyage) is some(steps) { _ = steps.pop() })
}

// Returns the steps that the plot had.
pub fn end() -> Steps {
  voyage = settings.voyage
  @kept.change(it => it.by_voyage.swap_remove(voyage)) else []
}

// Returns whether the voyage's stored plot now has these steps.
pub fn take_in(voyage: Voyage, steps: Steps) -> Bool {
  @kept.change(it => it.take_in(voyage, steps)) and not is_unstored(voyage)
}

pub fn discard() {
  (voyage, ended) = (settings.voyage, end())
  Window.focus("plot")
  if ended.is_empty() { return }
  notice =
    "{voyage.label} has another plot. Save or discard it to make room for the old {name_of(ended)}."
  offers.with_undo("Discarded a {name_of(ended)}.", notice, () => put_back(voyage, ended))
}

fn put_back(voyage: Voyage, steps: Steps) -> Bool {
  is_back = @kept.change(it => it.put_back(voyage, steps))
  if is_back and voyage == settings.voyage { opened.close() }
  is_back
}

fn merge(draft: Draft<Plots>) {
  var merged = copy @kept.stored
  for voyage in Voyage.all {
    if merged.merge(voyage, draft.before.by_voyage.get(voyage), draft.after.by_voyage.get(voyage)) {
      continue
    }

    own = draft.after.steps_of(voyage)
    notice = "Another tab changed the plot in {voyage.label}, and your {name_of(own)} isn't stored."
    advice = "To put it back, first save or discard any plot that's there."
    offers.until_taken("{notice} {advice}", () => put_back(voyage, own))
  }

  @kept.hold(merged)
}

fn name_of(steps: Steps) -> Text { "plot of {steps.size.with_noun("step", "steps")}" }
