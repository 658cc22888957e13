// An adviser's routes and plots, after the browser has been killed.
import random
import test_tabs { open_tab }
import ./page_steps { open_planner, wait_for_search }
import ./storage_steps { crash, store_plot, work }

with test_tabs

const controls = [
  "All for time", "All for fuel", "Save this route", "Remove A", "Remove B", "Undo",
  "Plot your own", "Wait 3 hours", "Take back", "Discard",
]

test "whatever has been pressed, a crash changes nothing on the shelf or in the plot" {
  set_time_limit(120s)
  tab = open_planner()
  var rng = random.new(each(0..2))
  for _ in 0..10 {
    for _ in 0..1 + rng.below(4) {
      offered = controls.filter(it => tab.count(it) == 1 and tab.is_enabled(it))
      tab.click(offered[rng.below(offered.size)])
    }

    before = work(tab)
    crash(tab)
    expect work(tab) == before
    if before.1 is none { wait_for_search(tab) }
  }
}

test "when steps that a crash took come back, the chart has the weather where they end" {
  tab = open_tab("/")
  store_plot(tab, [[:wait]])
  store_plot(tab, [[:wait], [:wait, :wait], [:wait, :wait, :wait]])
  expect work(tab).1 == "9 h" and tab.value("Hour") == "9"
}
