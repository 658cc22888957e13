// An adviser's routes and plots, through crashes, damage and an update of the page.
import random
import test_tabs { BrowserTab, TabStorageArea, css, open_blank_tab, open_tab, role }
import ./page_steps { attribute, letters, open_planner, plot_hours, save_corner, wait_for_search }
import ./storage_steps { filler_routes, store_plot, store_routes }

with test_tabs

// The shelf's letters, and the hours of the plot if there is one.
fn work(tab: BrowserTab) -> (List<Text>, Text?) { (letters(tab), plot_hours(tab)) }

// The worst that a killed browser can do is to lose every area but `:unsent`.
fn crash(tab: BrowserTab) {
  for key in tab.stored_keys(:local) { tab.store(:local, key, none, is_heard: false) }
  tab.reload()
}

const controls = [
  "All for time", "All for fuel", "Save this route", "Remove A", "Remove B", "Undo",
  "Plot your own", "Wait 3 hours", "Take back", "Discard",
]

test "whatever has been pressed, a crash changes nothing on the shelf or in the plot" {
  set_time_limit(120s)
  tab = open_planner()
  var rng = random.new(each(0..2))
  for _ in 0..10 {
    for _ in 0..1 + rng.below(4) {
      offered = controls.filter(it => tab.count(it) == 1 and tab.is_enabled(it))
      tab.click(offered[rng.below(offered.size)])
    }

    before = work(tab)
    crash(tab)
    expect work(tab) == before
    if before.1 is none { wait_for_search(tab) }
  }
}

test "when steps that a crash took come back, the chart has the weather where they end" {
  tab = open_tab("/")
  store_plot(tab, [[:wait]])
  store_plot(tab, [[:wait], [:wait, :wait], [:wait, :wait, :wait]])
  expect work(tab).1 == "9 h" and tab.value("Hour") == "9"
}

// An older page's text is written by hand, since today's types can't say what it stored.
//
// Each route is as many legs due east as its letter is far into the alphabet.
fn shelf_text(voyage: Str, shelf: Str) -> Text {
  entries = shelf.bytes.map(letter => {
    orders = List.filled(Int(letter) - 96, `{"steam":["e","full"]}`).join(",")
    `{"letter":"` + "{Char(letter)}" + `","orders":[` + orders + "]}"
  })

  `["` + voyage + `",{"entries":[` + entries.join(",") + "]}]"
}

fn routes_text(shelves: [(Str, Str)]) -> Text {
  `{"by_voyage":[` + shelves.map(((voyage, shelf)) => shelf_text(voyage, shelf)).join(",") + "]}"
}

// Each step is a wait of three hours.
fn plot_text(voyage: Str, waits: Int) -> Text {
  steps = List.filled_by(waits, i => "[" + List.filled(i + 1, `"wait"`).join(",") + "]")
  `{"by_voyage":[["` + voyage + `",[` + steps.join(",") + "]]]}"
}

// The oldest pages kept their routes and plots in `:local`.
fn store_older_routes(tab: BrowserTab, crossing: Str, sisters: Str = "") {
  tab.store(:local, "logbooks", routes_text([("crossing", crossing), ("sisters", sisters)]))
}

fn store_older_plot(tab: BrowserTab, waits: Int) {
  tab.store(:local, "plots", plot_text("crossing", waits))
}

fn open_after_older_page(shelf: Str, waits: Int) -> BrowserTab {
  tab = open_blank_tab()
  store_older_routes(tab, shelf, sisters: "d")
  store_older_plot(tab, waits)
  tab.visit("/")
  tab
}

test "an older page's routes and plot are all there, and outlast a crash from then on" {
  tab = open_after_older_page("fb", 2)
  expect work(tab) == (["B", "F"], "6 h")
  crash(tab)
  expect work(tab) == (["B", "F"], "6 h")
  tab.click("Take back")
  expect work(tab).1 == "3 h"
  tab.type("Voyage", "Two Sisters")
  expect work(tab) == (["D"], none)
}

test "an older page's routes and plot never come back once they're removed" {
  tab = open_after_older_page("ab", 2)
  for control in ["Remove A", "Remove B", "Discard"] { tab.click(control) }
  tab.reload()
  expect work(tab) == ([], none)

  // A crash can leave the older page's plot as it was a minute before.
  store_older_plot(tab, 1)
  tab.reload()
  expect work(tab) == ([], none)
}

test "nor do they come back when the new page's storage is damaged" {
  tab = open_after_older_page("ab", 2)
  for control in ["Remove A", "Remove B", "Discard"] { tab.click(control) }
  tab.store(:unsent, each("logbooks", "plots", "taken-in"), "damaged")
  tab.reload()
  wait_for_search(tab)
  tab.click("Save this route")
  tab.click("Plot your own")
  tab.reload()
  expect work(tab) == (["A"], "0 h")
}

test "what an older page saves in a tab that's still open is taken in too" {
  tab = open_after_older_page("ab", 2)
  tab.click("Remove A")
  store_older_routes(tab, "abc")
  store_older_plot(tab, 3)
  expect work(tab) == (["B", "C"], "9 h")
}

test "an older page's route or plot waits for room, and takes nothing's place" {
  tab = open_tab("/")
  store_routes(tab, filler_routes(8))
  tab.click("Plot your own")
  for key in ["right", "enter"] { tab.press(key) }
  tab.store(:local, "logbooks", `{"by_voyage":[["crossing",{"entries":[{"orders":["wait"]}]}]]}`)
  store_older_plot(tab, 2)
  tab.reload()
  expect work(tab) == (["A", "B", "C", "D", "E", "F", "G", "H"], "4 h")

  for control in ["Remove C", "Discard"] { tab.click(control) }
  expect work(tab) == (["A", "B", "C", "D", "E", "F", "G", "H"], "6 h")
  expect attribute(tab, "[aria-label='Route C'] .stopped", "points") == "100,420 100,420"
}

test "what couldn't be taken in while storage was full is taken in later" {
  tab = open_blank_tab()
  store_older_routes(tab, "ab")
  store_older_plot(tab, 2)
  tab.set_storage_full(true)
  tab.visit("/")
  tab.set_storage_full(false)
  tab.reload()
  expect work(tab) == (["A", "B"], "6 h")
}

test "two tabs that are both open take an older page's work in just once" {
  (first, second) = (open_planner(), open_planner())
  store_older_routes(first, "ab")
  store_older_plot(first, 2)
  for control in ["Remove A", "Take back"] { second.click(control) }
  expect work(first) == (["B"], "3 h") and work(second) == work(first)
}

test "what a page with no margin stored opens with None, and a margin is kept in every tab" {
  set_time_limit(120s)
  tab = open_tab("/")
  tab.store(:local, "conditions", `{"voyage":"sisters","limit":5,"timing":"late"}`)
  tab.store(:unsent, "logbooks", routes_text([("sisters", "a")]))
  tab.store(:unsent, "plots", plot_text("sisters", 1))
  tab.reload()
  fields = ["Voyage", "Storm", "Wave limit", "Storm margin"]
  expect fields.map(it => tab.value(it)) == ["sisters", "late", "5", "0"]
  expect letters(tab) == ["A"] and plot_hours(tab) == "3 h"

  second = open_tab("/")
  tab.type("Storm margin", "12 hours")
  tab.reload()
  for shown in [tab, second] {
    expect fields.map(it => shown.value(it)) == ["sisters", "late", "5", "12"]
  }
}

const routes_notice = "The stored routes couldn't be read"

test "stored routes that can't be read are reported, and saving still works" {
  tab = open_planner()
  tab.click("Save this route")
  expect not tab.screen().contains(routes_notice)
  text = tab.stored(:unsent, "logbooks") else panic("the route was saved")
  (before, after) = text.cut_text(`"full"`)
  tab.store(:unsent, "logbooks", before + `"brisk"` + (after else panic("it has a leg at Full")))
  tab.reload()
  expect tab.screen().contains(routes_notice) and not tab.screen().contains("Save a few routes")

  save_corner(tab, "fuel")
  tab.reload()
  expect tab.texts(css(".saved .origin")) == ["100% fuel, 0% time, 0% calm"]
  expect not tab.screen().contains(routes_notice)
}

test "any damage to the routes or the plots is reported, whichever page stored them" {
  (area, key) = (each(TabStorageArea.local, :unsent), each("logbooks", "plots"))
  tab = open_tab("/")
  (part, notice) = if key == "plots" {
    (`["crossing",[["wait"]]]`, "The stored plots couldn't be read")
  } else {
    (shelf_text("crossing", "ab"), routes_notice)
  }

  whole = `{"by_voyage":[` + part + "]}"
  for damaged in ["", "null", whole[..whole.size / 2], whole.replace("crossing", "atlantis")] {
    tab.store(area, key, damaged)
    expect tab.texts(role(:alert)).map(text => text.starts_with(notice)) == [true]
  }

  tab.store(area, key, whole)
  expect tab.texts(role(:alert)).is_empty() and work(tab) != ([], none)
}
