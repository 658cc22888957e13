// What an older page stored. Its text is written by hand, so that it can't follow today's types.
import test_tabs { BrowserTab, TabStorageArea, css, open_blank_tab, open_tab, wait }
import ./page_steps { attribute, letters, open_planner, plot_hours, wait_for_search }
import ./storage_steps { crash, filler_routes, store_routes, work }

with test_tabs

// Each route is as many legs due east as its letter is far into the alphabet.
fn shelf_text(voyage: Str, shelf: Str) -> Text {
  entries = shelf.bytes.map(letter => {
    orders = List.filled(Int(letter) - 96, `{"steam":["e","full"]}`).join(",")
    `{"letter":"` + "{Char(letter)}" + `","orders":[` + orders + "]}"
  })

  `["` + voyage + `",{"entries":[` + entries.join(",") + "]}]"
}

fn routes_text(shelves: [(Str, Str)]) -> Text {
  `{"by_voyage":[` + shelves.map(((voyage, shelf)) => shelf_text(voyage, shelf)).join(",") + "]}"
}

// Each step is a wait of three hours.
fn plot_text(voyage: Str, waits: Int) -> Text {
  steps = List.filled_by(waits, i => "[" + List.filled(i + 1, `"wait"`).join(",") + "]")
  `{"by_voyage":[["` + voyage + `",[` + steps.join(",") + "]]]}"
}

// The oldest pages kept their routes and plots in `:local`.
fn store_older_routes(tab: BrowserTab, crossing: Str, sisters: Str = "") {
  tab.store(:local, "logbooks", routes_text([("crossing", crossing), ("sisters", sisters)]))
}

fn store_older_plot(tab: BrowserTab, waits: Int) {
  tab.store(:local, "plots", plot_text("crossing", waits))
}

fn open_after_older_page(shelf: Str, waits: Int) -> BrowserTab {
  tab = open_blank_tab()
  store_older_routes(tab, shelf, sisters: "d")
  store_older_plot(tab, waits)
  tab.visit("/")
  tab
}

test "an older page's routes and plot are all there, and outlast a crash from then on" {
  tab = open_after_older_page("fb", 2)
  expect work(tab) == (["B", "F"], "6 h")
  crash(tab)
  expect work(tab) == (["B", "F"], "6 h")
  tab.click("Take back")
  expect work(tab).1 == "3 h"
  tab.type("Voyage", "Two Sisters")
  expect work(tab) == (["D"], none)
}

test "an older page's route is taken in before the first search, so its patch is looked for too" {
  set_time_limit(120s)
  text = `{"by_voyage":[["crossing",{"entries":[{"orders":[],"balance":{"fuel":2,"time":1,"calm":7}}]}]]}`
  var found = List<List<Text>>()
  for area in [TabStorageArea.local, :unsent] {
    tab = open_tab("/", browser: area.name)
    tab.store(area, "logbooks", text, is_heard: false)
    tab.reload()
    wait(20s)
    found.push(tab.texts(css(".progress span")))
  }

  expect found[0] == found[1]
}

test "an older page's routes and plot never come back once they're removed" {
  tab = open_after_older_page("ab", 2)
  for control in ["Remove A", "Remove B", "Discard"] { tab.click(control) }
  tab.reload()
  expect work(tab) == ([], none)

  // A crash can leave the older page's plot as it was a minute before.
  store_older_plot(tab, 1)
  tab.reload()
  expect work(tab) == ([], none)
}

test "nor do they come back when the new page's storage is damaged" {
  tab = open_after_older_page("ab", 2)
  for control in ["Remove A", "Remove B", "Discard"] { tab.click(control) }
  tab.store(:unsent, each("logbooks", "plots", "taken-in"), "damaged")
  tab.reload()
  wait_for_search(tab)
  tab.click("Save this route")
  tab.click("Plot your own")
  tab.reload()
  expect work(tab) == (["A"], "0 h")
}

test "what an older page saves in a tab that's still open is taken in too" {
  tab = open_after_older_page("ab", 2)
  tab.click("Remove A")
  store_older_routes(tab, "abc")
  store_older_plot(tab, 3)
  expect work(tab) == (["B", "C"], "9 h")
}

test "an older page's route or plot waits for room, and takes nothing's place" {
  tab = open_tab("/")
  store_routes(tab, filler_routes(8))
  tab.click("Plot your own")
  for key in ["right", "enter"] { tab.press(key) }
  tab.store(:local, "logbooks", `{"by_voyage":[["crossing",{"entries":[{"orders":["wait"]}]}]]}`)
  store_older_plot(tab, 2)
  tab.reload()
  expect work(tab) == (["A", "B", "C", "D", "E", "F", "G", "H"], "4 h")

  for control in ["Remove C", "Discard"] { tab.click(control) }
  expect work(tab) == (["A", "B", "C", "D", "E", "F", "G", "H"], "6 h")
  expect attribute(tab, "[aria-label='Route C'] .stopped", "points") == "100,420 100,420"
}

test "what couldn't be taken in while storage was full is taken in later" {
  tab = open_blank_tab()
  store_older_routes(tab, "ab")
  store_older_plot(tab, 2)
  tab.set_storage_full(true)
  tab.visit("/")
  tab.set_storage_full(false)
  tab.reload()
  expect work(tab) == (["A", "B"], "6 h")
}

test "two tabs that are both open take an older page's work in just once" {
  (first, second) = (open_planner(), open_planner())
  store_older_routes(first, "ab")
  store_older_plot(first, 2)
  for control in ["Remove A", "Take back"] { second.click(control) }
  expect work(first) == (["B"], "3 h") and work(second) == work(first)
}

test "what a page with no margin stored opens with None, and a margin is kept in every tab" {
  set_time_limit(120s)
  tab = open_tab("/")
  tab.store(:local, "conditions", `{"voyage":"sisters","limit":5,"timing":"late"}`)
  tab.store(:unsent, "logbooks", routes_text([("sisters", "a")]))
  tab.store(:unsent, "plots", plot_text("sisters", 1))
  tab.reload()
  fields = ["Voyage", "Storm", "Wave limit", "Storm margin"]
  expect fields.map(it => tab.value(it)) == ["sisters", "late", "5", "0"]
  expect letters(tab) == ["A"] and plot_hours(tab) == "3 h"

  second = open_tab("/")
  tab.type("Storm margin", "12 hours")
  tab.reload()
  for shown in [tab, second] {
    expect fields.map(it => shown.value(it)) == ["sisters", "late", "5", "12"]
  }
}
