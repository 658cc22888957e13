// An adviser's routes and plots, through crashes.
import random
import test_tabs { BrowserTab, css, wait }
import ./page_steps { letters, open_planner }

with test_tabs

// The shelf's letters, and the hours of the plot if there is one.
fn work(tab: BrowserTab) -> (List<Text>, Text?) {
  (letters(tab), tab.texts(css(".plotting dd")).get(1))
}

// The worst that a killed browser can do is to lose every area but `:unsent`.
fn crash(tab: BrowserTab) {
  for key in tab.stored_keys(:local) { tab.store(:local, key, none, is_heard: false) }
  tab.reload()
}

const controls = [
  "All for time", "All for fuel", "Save this route", "Remove A", "Remove B", "Undo",
  "Plot your own", "Wait 3 hours", "Take back", "Discard",
]

test "whatever has been pressed, a crash changes nothing on the shelf or in the plot" {
  set_time_limit(120s)
  tab = open_planner()
  var rng = random.new(each(0..2))
  for _ in 0..10 {
    for _ in 0..1 + rng.below(4) {
      offered = controls.filter(it => tab.count(it) == 1 and tab.is_enabled(it))
      tab.click(offered[rng.below(offered.size)])
    }

    before = work(tab)
    crash(tab)
    expect work(tab) == before
    wait(1s)
  }
}
