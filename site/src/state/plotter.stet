// The routes that are being plotted by hand. Each voyage has its own, which stays in this browser
// until it's saved or discarded.
import storage
import ../rules/order { Order, Pace }
import ../rules/plot { attempt, orders_toward, steps_cut_short }
import ../rules/route { position_after, sail }
import ../rules/sea { Cell, columns, rows }
import ../stored/logbook { Entry }
import ../stored/unfinished_plots { Plots, Steps }
import ../world/voyages { Voyage }
import ./clock
import ./keeper { Draft, keeper }
import ./offers
import ./opened
import ./saved
import ./settings

// Only `:unsent` outlasts a crash.
live slot = storage.slot("plots", Plots {}, area: :unsent)
live kept = keeper(@slot, "plots", Plots {}, :unsent, on.overtaken: merge(value))

pub live is_unreadable = @kept.is_unreadable
pub live has_stored_any = @kept.has_stored_any
pub live plots = @kept.value
live steps = @plots.steps_of(settings.voyage)

// The step that would come next: a line to the cell under the pointer, or a wait that was refused.
type Intent = go(Cell) | wait
var intent: Intent? = none

pub var pace = Pace.cruise

pub live has_plot = @plots.by_voyage.has(settings.voyage)

// A plot waits, just as it is, for as long as a saved route is open.
pub live is_plotting = @has_plot and not opened.is_open
pub live can_take_back = not @steps.is_empty()

// If the conditions change, the plot is cut back to the part that's still safe.
pub live plot = attempt(settings.sea, @steps.last() else [])
pub live unsailable_steps = steps_cut_short(settings.sea, @steps)
live orders = @plot.legs.map(leg => leg.course.order)
pub live position = position_after(settings.sea, @plot.legs)
pub live route = sail(settings.sea, @orders)

pub live aim: Cell? = if @intent is some(:go(cell)) { cell } else { none }
pub live preview = @intent.map(it => attempt(settings.sea, @orders + orders_for(it)))

// Whether the voyage has a plot that wouldn't be just the same after a reload.
pub fn is_unstored(voyage: Voyage) -> Bool {
  @plots.by_voyage.get(voyage) is some(steps) and @kept.stored.by_voyage.get(voyage) != steps
}

fn orders_for(wanted: Intent) -> List<Order> {
  match wanted {
    :go(cell) => orders_toward(@position.0, cell, @pace)
    :wait => [:wait]
  }
}

pub fn begin() {
  opened.close()
  voyage = settings.voyage
  @kept.change(it => if not it.by_voyage.has(voyage) { it.by_voyage[voyage] = [] })
}

// Returns whether the voyage's stored plot now has these steps.
pub fn take_in(voyage: Voyage, steps: Steps) -> Bool {
  @kept.change(it => it.take_in(voyage, steps)) and not is_unstored(voyage)
}

// A plot may end somewhere else on another sea, or once steps have been put back in it, so the aim
// and the hour start afresh.
task take_up_plot {
  run while @is_plotting
  restart on settings.conditions, @steps

  look_away()
}

// Returns the steps that the plot had.
fn end() -> Steps {
  voyage = settings.voyage
  @kept.change(it => it.by_voyage.swap_remove(voyage)) else []
}

pub fn discard() {
  (voyage, ended) = (settings.voyage, end())
  Window.focus("plot")
  if ended.is_empty() { return }
  notice =
    "{voyage.label} has another plot. Save or discard it to make room for the old {name_of(ended)}."
  offers.with_undo("Discarded a {name_of(ended)}.", notice, () => put_back(voyage, ended))
}

fn name_of(steps: Steps) -> Text { "plot of {steps.size.with_noun("step", "steps")}" }

fn put_back(voyage: Voyage, steps: Steps) -> Bool {
  is_back = @kept.change(it => it.put_back(voyage, steps))
  if is_back and voyage == settings.voyage { opened.close() }
  is_back
}

fn merge(draft: Draft<Plots>) {
  var merged = copy @kept.stored
  for voyage in Voyage.all {
    if merged.merge(voyage, draft.before.by_voyage.get(voyage), draft.after.by_voyage.get(voyage)) {
      continue
    }

    own = draft.after.steps_of(voyage)
    notice = "Another tab changed the plot in {voyage.label}, and your {name_of(own)} isn't stored."
    advice = "To put it back, first save or discard any plot that's there."
    offers.until_taken("{notice} {advice}", () => put_back(voyage, own))
  }

  @kept.hold(merged)
}

pub fn set_pace(chosen: Pace) {
  @pace = chosen
  show_weather()
}

pub fn aim_at(cell: Cell) {
  @intent = :go(Cell { x: cell.x.clamp(0, columns - 1), y: cell.y.clamp(0, rows - 1) })
  show_weather()
}

pub fn move_aim(east: Int, south: Int) {
  from = @aim else @position.0
  aim_at(Cell { x: from.x + east, y: from.y + south })
}

pub fn look_away() {
  @intent = none
  show_weather()
}

pub fn wait() {
  @intent = :wait
  commit()
}

// Takes the step that's being previewed, unless any of it is blocked.
pub fn commit() {
  next = @preview else return
  if next.obstacle is none and next.legs.size > @plot.legs.size {
    (voyage, step) = (settings.voyage, next.legs.map(leg => leg.course.order))
    @kept.change(it => it.by_voyage.get_or_insert(voyage, []).push(step))
    @intent = none
  }

  show_weather()
}

pub fn take_back() {
  voyage = settings.voyage
  @kept.change(it => if edit it.by_voyage.get(voyage) is some(steps) { _ = steps.pop() })
  look_away()
}

pub fn save() {
  if @route is none or not saved.save(Entry { orders: @orders }) { return }
  _ = end()
  clock.show(0)
  Window.focus("shelf")
}

// The chart shows the weather as it will be when the ship gets there, or when it would be stopped.
fn show_weather() {
  tried = @preview else @plot
  clock.show(
    if tried.obstacle is some(:waves(_, hour) | :waves_if(_, _, hour)) {
      hour
    } else {
      position_after(settings.sea, tried.legs).1
    }
  )
}
