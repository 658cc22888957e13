// Whose passage plan is showing.
import test_tabs { BrowserTab, css }
import ./page_steps { figures, go_all_for, open_planner, plan, steer_through }

with test_tabs

fn heading(tab: BrowserTab) -> Text { tab.texts(css(".plan-title")).join(" / ") }

fn plot_to_port(tab: BrowserTab) {
  tab.click("Plot your own")
  steer_through(tab, "Full", [(8, 7), (12, 7), (16, 5), (17, 5), (19, 7), (27, 7)])
}

fn expect_no_plan_for_plot(tab: BrowserTab) {
  expect heading(tab) == "Your plot" and plan(tab).is_empty()
  expect tab.has_text(css(".reference"), "The plot isn't in port, so it has no plan.")
}

test "under a plot the plan is the plot's, and has no stages until it's in port" {
  set_time_limit(120s)
  tab = open_planner()
  at_the_point = plan(tab)
  plot_to_port(tab)
  expect figures(tab) == ["380.1 t", "82 h", "236.3 pts"]
  stages = plan(tab)
  expect stages.size == 6 and heading(tab) == "Your plot"
  expect stages[1] == "Mon 21:00 | 090° E | 20.0 | 12 | 240 | 3.3 | 50.7 | 3.4"
  expect stages[5] == "Wed 10:00 | 090° E | 20.0 | 24 | 480 | 4.5 | 104.7 | 49.0"

  tab.click("Take back")
  expect_no_plan_for_plot(tab)
  tab.click("Discard")
  expect heading(tab) == "Route 1" and plan(tab) == at_the_point and at_the_point.size == 5
}

test "a route that's opened over a plot has the plan until it closes" {
  set_time_limit(120s)
  tab = open_planner()
  go_all_for(tab, "time")
  tab.click("Save this route")
  plot_to_port(tab)
  plotted = plan(tab)
  tab.click("Open A")
  expect heading(tab) == "Saved route A"
  expect plan(tab)[3] == "Tue 07:00 | 090° E | 20.0 | 21 | 420 | 5.8 | 122.7 | 145.4"

  tab.click("Close")
  expect heading(tab) == "Your plot" and plan(tab) == plotted and plotted.size == 6
  tab.type("Wave limit", "3 m")
  expect_no_plan_for_plot(tab)
}
