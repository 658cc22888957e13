// Puts work on The Long Crossing into storage, as another tab would. That's much quicker than making
// it on the page.
//
// These use the page's own types, so they'd follow a change to the stored form. stored_form.tests
// and keeping.tests write the text by hand, which pins it.
import json
import test_tabs { BrowserTab, open_tab }
import ./rules/logbook { Entry, Logbook }
import ./rules/order { Order }
import ./state/plots { Plots, Steps }
import ./state/saved { Logbooks }

// An entry whose letter has been taken gets the first free one.
pub fn store_routes(tab: BrowserTab, entries: [Entry], is_heard: Bool = true) {
  var logbooks = Logbooks {}
  edit logbook = logbooks.by_voyage.get_or_insert(:crossing, Logbook())
  for entry in entries { _ = logbook.add(entry) }
  tab.store(:unsent, "logbooks", json.encode(logbooks), is_heard: is_heard)
}

pub fn store_plot(tab: BrowserTab, steps: Steps) {
  var plots = Plots {}
  plots.by_voyage[:crossing] = steps
  tab.store(:unsent, "plots", json.encode(plots))
}

// The page hasn't searched yet when this returns.
pub fn open_with_routes(entries: [Entry]) -> BrowserTab {
  tab = open_tab("/")
  store_routes(tab, entries)
  tab.reload()
  tab
}

// Routes to fill a shelf with. The first is one leg due east, the second is two, and so on.
pub fn filler_routes(count: Int) -> List<Entry> {
  List.filled_by(count, i => Entry { orders: List.filled(i + 1, Order.steam(:e, :full)) })
}
