// Whose passage plan is showing.
import random
import test_tabs { BrowserTab, becomes_true, css, wait }
import ./known_plots { long_plot }
import ./page_steps {
  attribute, figures, open_planner, plan, plan_title, plan_totals, plot_at_full, save_corner,
}
import ./rules/order { Order }
import ./storage_steps { store_plot }

with test_tabs

fn expect_no_plan_for_plot(tab: BrowserTab) {
  expect plan_title(tab) == "Your plot" and plan(tab).is_empty()
  expect tab.has_text(css(".reference"), "The plot isn't in port, so it has no plan.")
}

test "under a plot the plan is the plot's, and has no stages until it's in port" {
  set_time_limit(120s)
  tab = open_planner()
  at_the_point = plan(tab)
  plot_at_full(tab, long_plot)
  expect figures(tab) == ["380.1 t", "82 h", "236.3 pts"]
  stages = plan(tab)
  expect stages.size == 6 and plan_title(tab) == "Your plot"
  expect stages[1] == "Mon 21:00 | 090° E | 20.0 | 12 | 240 | 3.3 | 50.7 | 3.4"
  expect stages[5] == "Wed 10:00 | 090° E | 20.0 | 24 | 480 | 4.5 | 104.7 | 49.0"

  tab.click("Take back")
  expect_no_plan_for_plot(tab)
  tab.click("Discard")
  expect plan_title(tab) == "Route 1" and plan(tab) == at_the_point and at_the_point.size == 5
}

test "a route that's opened over a plot has the plan until it closes" {
  set_time_limit(120s)
  tab = open_planner()
  save_corner(tab, "time")
  plot_at_full(tab, long_plot)
  plotted = plan(tab)
  tab.click("Open A")
  expect plan_title(tab) == "Saved route A"
  expect plan(tab)[3] == "Tue 07:00 | 090° E | 20.0 | 21 | 420 | 5.8 | 122.7 | 145.4"

  tab.click("Close")
  expect plan_title(tab) == "Your plot" and plan(tab) == plotted and plotted.size == 6
  tab.type("Wave limit", "3 m")
  expect_no_plan_for_plot(tab)
}

test "where there's no route, the plan has no heading and no stages" {
  set_time_limit(120s)
  tab = open_planner()
  tab.type("Voyage", "Two Sisters")
  tab.type("Wave limit", "2 m")
  no_route = "No route gets there this week within the ship's wave limit. Try a higher one."
  expect becomes_true(2s, () => tab.texts(css(".choice")) == [no_route])
  expect tab.count(css(".plan-title")) == 0 and plan(tab).is_empty()
  expect tab.has_text(css(".reference"), "There's no route to show yet.")
}

// Another tab plots north of the storm to port, in two steps.
fn store_finished_plot(tab: BrowserTab) {
  outward = List.filled(3, Order.steam(:ene, :full))
  onward = [Order.steam(:e, :full), :steam(:ene, :full)] + List.filled(14, Order.steam(:e, :full))
  store_plot(tab, [outward, outward + onward + [Order.steam(:ese, :full)]])
}

// Returns the kind of thing that's showing, and whether it has stages.
fn expect_plan_of_what_is_drawn(tab: BrowserTab) -> (Text, Bool) {
  is_plot = tab.count(css(".main-chart .plot")) == 1
  expect plan_title(tab)
    == (if is_plot { "Your plot" } else { tab.texts(css(".choice h2")).join("") })

  track = ".main-chart :is(.plot, .chosen) .track"
  is_in_port = tab.count(css(track)) == 1 and attribute(tab, track, "points").ends_with(" 1100,300")
  expect plan(tab).is_empty() != is_in_port
  if is_in_port { expect figures(tab) == plan_totals(tab) }
  (plan_title(tab).cut(' ').0, is_in_port)
}

const controls = [
  "All for time", "All for fuel", "Open A", "Close", "Plot your own", "Take back", "Discard",
]

test "after any steps, the plan names what the main chart shows, and adds up to the panel" {
  set_time_limit(240s)
  tab = open_planner()
  tab.click("Save this route")
  var rng = random.new(1), seen = Set<(Text, Bool)>()
  for _ in 0..60 {
    match rng.below(8) {
      0 => store_finished_plot(tab)
      1 => tab.type("Wave limit", ["2 m", "7 m", "7 m"][rng.below(3)])
      2 => wait(200ms)
      else => {
        offered = controls.filter(it => tab.count(it) == 1 and tab.is_enabled(it))
        tab.click(offered[rng.below(offered.size)])
      }
    }

    seen.add(expect_plan_of_what_is_drawn(tab))
  }

  for kind in ["Your", "Saved"] { expect seen.has((kind, true)) and seen.has((kind, false)) }
  expect seen.has(("Route", true))
}
