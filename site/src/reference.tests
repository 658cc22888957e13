import test_tabs { css, role, wait }
import ./page_steps {
  chart_the_rest, column, figures, go_all_for, open_planner, plan_totals, wait_for_search,
}

with test_tabs

test "the passage plan gives each run of legs, and adds up to the route's figures" {
  tab = open_planner()
  go_all_for(tab, "time")
  expect column(tab, 1)
    == ["Mon 00:00", "Mon 21:00", "Tue 00:00", "Tue 07:00", "Wed 04:00", "Wed 11:00"]
  expect column(tab, 2) == ["063° ENE", "090° E", "063° ENE", "090° E", "117° ESE", "090° E"]
  expect column(tab, 3) == ["19.1", "20.0", "19.1", "20.0", "19.1", "20.0"]
  expect column(tab, 4) == ["21", "3", "7", "21", "7", "21"]
  expect column(tab, 5) == ["402", "60", "134", "420", "134", "420"]
  expect column(tab, 6).max() == "5.8"
  expect plan_totals(tab) == figures(tab) and figures(tab)[1] == "80 h"
}

test "a route's waits are noted on the chart, as the plan has them" {
  tab = open_planner()
  go_all_for(tab, "calm")
  (steers, hours) = (column(tab, 2), column(tab, 4))
  var waits = List<Text>()
  for i, steer in steers {
    if steer == "Wait" { waits.push("{hours[i]} h") }
  }

  expect not waits.is_empty() and tab.texts(css(".wait-mark")) == waits
}

test "each route in the list can be shown, and has the figures that the list gave" {
  set_time_limit(120s)
  tab = open_planner()
  wait(3s)
  tab.click(role(:tab, "Routes found"))
  (buttons, fuel, hours, roughness) =
    (column(tab, 1), column(tab, 2), column(tab, 3), column(tab, 4))
  expect hours[0] == "80" and hours.size > 8
  for i in 0..8 {
    tab.click(buttons[i])
    expect tab.texts(css(".choice h2")) == [buttons[i].replace("Show", "Route")]
    wait_for_search(tab)
    expect figures(tab) == ["{fuel[i]} t", "{hours[i]} h", "{roughness[i]} pts"]
  }
}

test "a route can be shown even if another ties with it wherever it's best" {
  set_time_limit(240s)
  tab = open_planner()
  tab.store(:local, "conditions", `{"voyage":"sisters","limit":3,"timing":"late","margin":6}`)
  wait_for_search(tab)
  chart_the_rest(tab)
  tab.click(role(:tab, "Routes found"))
  while not column(tab, 2).has("216.6") { tab.click("Next page") }
  for (fuel, roughness) in [("216.6", "11.3"), ("216.4", "11.9")] {
    button = column(tab, 1)[column(tab, 2).find(fuel) else panic("both are on this page")]
    tab.click(button)
    expect tab.texts(css(".choice h2")) == [button.replace("Show", "Route")]
    expect figures(tab) == ["{fuel} t", "115 h", "{roughness} pts"]
  }
}
