// Takes in the routes and plots that an older page has stored, in an area that a crash can undo.
// Such a page may still be open in another tab, so its storage is watched, and never written.
import json { Json }
import storage
import ../rules/order { Order }
import ../stored/logbook { Logbooks }
import ../stored/unfinished_plots { Plots }
import ../world/voyages { Voyage }
import ./keeper { keeper }
import ./kept_plots
import ./saved

live logbooks = storage.slot("logbooks", Logbooks {})
live plots = storage.slot("plots", Plots {})

// The older page's damage is never mended, so it's only news until this page has stored its own.
pub live has_unreadable_routes = @logbooks.is_unreadable and not saved.has_stored_any
pub live has_unreadable_plots = @plots.is_unreadable and not kept_plots.has_stored_any

// What has been taken in is never taken again, or it would come back after a removal. This has its
// own slot, so that it outlasts damage to the others.
data Sighting { voyage: Voyage, orders: List<Order> }
data Taken { routes: List<Sighting> = [], plots: List<Sighting> = [] }
Sighting is Json
Taken is Json

live taken_slot = storage.slot("taken-in", Taken {}, area: :unsent)
live taken = keeper(@taken_slot, "taken-in", Taken {}, :unsent)

// A route that there's no room for waits until there is.
task take_in_routes {
  run while not @taken.is_unreadable and not saved.is_unreadable
  restart on @logbooks.value, saved.logbooks

  @taken.read_again()
  for voyage, logbook in @logbooks.value.by_voyage {
    for entry in logbook.entries {
      route = Sighting { voyage, orders: entry.orders }
      if @taken.value.routes.has(route) { continue }
      if saved.take_in(voyage, entry) { @taken.change(it => it.routes.push(route)) }
    }
  }
}

// A plot waits for as long as its voyage has a different one.
task take_in_plots {
  run while not @taken.is_unreadable and not kept_plots.is_unreadable
  restart on @plots.value, kept_plots.plots

  @taken.read_again()
  for voyage, steps in @plots.value.by_voyage {
    plot = Sighting { voyage, orders: steps.last() else [] }

    // A crash can leave an earlier state of a plot that has been taken in.
    if @taken.value.plots.any(it => it.voyage == voyage and it.orders.starts_with(plot.orders)) {
      continue
    }

    if kept_plots.take_in(voyage, steps) { @taken.change(it => it.plots.push(plot)) }
  }
}
