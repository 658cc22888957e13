// Steering the plot of the voyage that's showing: where it has got to, and the step that would come
// next. kept_plots.stet keeps its steps.
import ../rules/order { Order, Pace }
import ../rules/plot { attempt, last_hour, orders_toward, steps_cut_short }
import ../rules/route { position_after, sail }
import ../rules/sea { Cell, columns, rows }
import ../stored/logbook { Entry }
import ./clock
import ./kept_plots
import ./opened
import ./saved
import ./settings

// The step that would come next: a line to the cell under the pointer, or a wait that was refused.
type Intent = go(Cell) | wait
var intent: Intent? = none

pub var pace = Pace.cruise

// A plot waits, just as it is, for as long as a saved route is open. Views ask on_chart.stet.
pub live is_plotting = kept_plots.has_plot and not opened.is_open
pub live can_take_back = not kept_plots.steps.is_empty()

// If the conditions change, the plot is cut back to the part that's still safe.
pub live plot = attempt(settings.sea, kept_plots.steps.last() else [])
pub live unsailable_steps = steps_cut_short(settings.sea, kept_plots.steps)
live orders = @plot.legs.map(leg => leg.course.order)
pub live position = position_after(settings.sea, @plot.legs)
pub live route = sail(settings.sea, @orders)

pub live aim: Cell? = if @intent is some(:go(cell)) { cell } else { none }
pub live preview = @intent.map(it => attempt(settings.sea, @orders + orders_for(it)))

fn orders_for(wanted: Intent) -> List<Order> {
  match wanted {
    :go(cell) => orders_toward(@position.0, cell, @pace)
    :wait => [:wait]
  }
}

// A plot may end somewhere else on another sea, or once steps have been put back in it, so the aim
// and the hour start afresh.
task take_up_plot {
  run while @is_plotting
  restart on settings.conditions, kept_plots.steps

  look_away()
}

pub fn set_pace(chosen: Pace) {
  @pace = chosen
  show_weather()
}

pub fn aim_at(cell: Cell) {
  @intent = :go(Cell { x: cell.x.clamp(0, columns - 1), y: cell.y.clamp(0, rows - 1) })
  show_weather()
}

pub fn move_aim(east: Int, south: Int) {
  from = @aim else @position.0
  aim_at(Cell { x: from.x + east, y: from.y + south })
}

pub fn look_away() {
  @intent = none
  show_weather()
}

pub fn wait() {
  @intent = :wait
  commit()
}

// Takes the step that's being previewed, unless any of it is blocked.
pub fn commit() {
  next = @preview else return
  if next.obstacle is none and next.legs.size > @plot.legs.size {
    kept_plots.add_step(next.legs.map(leg => leg.course.order))
    @intent = none
  }

  show_weather()
}

pub fn take_back() {
  kept_plots.drop_step()
  look_away()
}

pub fn save() {
  if @route is none or not saved.save(Entry { orders: @orders }) { return }
  _ = kept_plots.end()
  clock.show(0)
  Window.focus("shelf")
}

// The chart shows the weather as it will be when the ship gets there, or when it would be stopped.
fn show_weather() { clock.show(last_hour(settings.sea, @preview else @plot)) }
