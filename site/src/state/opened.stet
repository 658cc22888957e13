// The saved route that's open on the main chart. It isn't stored, so each tab has its own.
import ../rules/order { Order }
import ../stored/logbook { Entry }
import ../world/voyages { Voyage }
import ./saved
import ./settings

// A route is known by its orders. Another can have the same figures, or be given its letter.
var wanted: (Voyage, List<Order>)? = none

live place = saved.entries.find_where(it => @wanted == (settings.voyage, it.orders))

pub live is_open = @place is not none
pub live entry = @place.map(at => saved.entries[at])

// The very route that its card shows, so it's none if it isn't safe on this sea.
pub live route = if @place is some(at) { saved.routes[at] } else { none }

pub fn open(chosen: Entry) {
  @wanted = (settings.voyage, chosen.orders)
  Window.focus("choice")
  Window.scroll_to("bridge")
}

pub fn close() { @wanted = none }

// Any tab can remove the route or change the voyage. It then stays closed, even if that's undone.
task close_once_gone {
  run while @wanted is not none and not @is_open

  close()
}
