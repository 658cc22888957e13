// Steps that work on the browser's storage. Routes and plots go to The Long Crossing, as if another
// tab had stored them, which is much quicker than making them on the page.
//
// They're stored by the page's own types, so they'd follow a change to the stored form.
// stored_form.tests and older_pages.tests write the text by hand, which pins it.
import json
import test_tabs { BrowserTab, open_tab }
import ./page_steps { letters, plot_hours }
import ./rules/order { Order }
import ./stored/logbook { Entry, Logbook, Logbooks }
import ./stored/unfinished_plots { Plots, Steps }

// An entry whose letter has been taken gets the first free one.
pub fn store_routes(tab: BrowserTab, entries: [Entry], is_heard: Bool = true) {
  var logbooks = Logbooks {}
  edit logbook = logbooks.by_voyage.get_or_insert(:crossing, Logbook())
  for entry in entries { _ = logbook.add(entry) }
  tab.store(:unsent, "logbooks", json.encode(logbooks), is_heard: is_heard)
}

pub fn store_plot(tab: BrowserTab, steps: Steps) {
  var plots = Plots {}
  plots.by_voyage[:crossing] = steps
  tab.store(:unsent, "plots", json.encode(plots))
}

// The page hasn't searched yet when this returns.
pub fn open_with_routes(entries: [Entry]) -> BrowserTab {
  tab = open_tab("/")
  store_routes(tab, entries)
  tab.reload()
  tab
}

// Routes to fill a shelf with. The first is one leg due east, the second is two, and so on.
pub fn filler_routes(count: Int) -> List<Entry> {
  List.filled_by(count, i => Entry { orders: List.filled(i + 1, Order.steam(:e, :full)) })
}

// The shelf's letters, and the hours of the plot if there is one.
pub fn work(tab: BrowserTab) -> (List<Text>, Text?) { (letters(tab), plot_hours(tab)) }

// The worst that a killed browser can do is to lose every area but `:unsent`.
pub fn crash(tab: BrowserTab) {
  for key in tab.stored_keys(:local) { tab.store(:local, key, none, is_heard: false) }
  tab.reload()
}
