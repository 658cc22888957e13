// Saved routes that tie with another on some of the three measures, or on all of them.
import test_tabs { becomes_true, css }
import ./known_plots { twin_plots }
import ./page_steps { card, chart_the_rest, figures, numbers, open_planner, save_corner, save_plot }

with test_tabs

test "a route is marked by one that arrives at the same hour, on less fuel and in calmer seas" {
  set_time_limit(120s)
  tab = open_planner()
  save_plot(tab, [("Cruise", [(8, 14), (16, 15), (19, 9), (27, 7)])])
  expect card(tab, "A", "dd") == "220.2 t / 124 h / 66.9 pts"
  expect becomes_true(30s, () => tab.texts(css(".beaten .letter")) == ["A"])
  expect card(tab, "A", ".standing").contains(" which saves 37.6 t and 4.4 pts. Show route ")
  tab.click(css(".standing button"))
  expect figures(tab) == ["182.6 t", "124 h", "62.5 pts"]
}

test "a route with no rough seas is marked, and its card gives no points" {
  set_time_limit(120s)
  tab = open_planner()
  save_corner(tab, "calm")
  expect card(tab, "A", "dd") == "166.7 t / 154 h / 0.0 pts"
  tab.type("Storm", "18 hours early")
  expect card(tab, "A", "dd") == "168.2 t / 154 h / 0.0 pts"
  expect becomes_true(30s, () => tab.texts(css(".beaten .letter")) == ["A"])

  tab.click(css(".standing button"))
  winner = numbers(figures(tab))
  (fuel, hours) = ((168.2 - winner[0]).to_fixed(1), (154.0 - winner[1]).to_fixed(0))
  expect winner[2] == 0.0
  expect card(tab, "A", ".standing").contains(" which saves {fuel} t and {hours} h. Show route ")
}

test "of three routes that take as long, only the one that's worse on both the rest is marked" {
  set_time_limit(120s)
  tab = open_planner()
  save_corner(tab, "time")
  save_plot(tab, [("Full", [(8, 7), (9, 7), (11, 6), (25, 6), (27, 7)])])
  save_plot(tab, [("Full", [(8, 7), (9, 7), (11, 6), (17, 6), (19, 7), (27, 7)])])

  // No found route is ever dropped, so one that has no mark after this never had one.
  chart_the_rest(tab)
  expect card(tab, "A", "dd") == "358.9 t / 80 h / 230.3 pts"
  expect card(tab, "B", "dd") == "360.6 t / 80 h / 231.7 pts"
  expect card(tab, "C", "dd") == "358.1 t / 80 h / 234.1 pts"
  expect card(tab, "B", ".standing") == "Beaten by A which saves 1.7 t and 1.4 pts."
  expect tab.texts(css(".beaten .letter")) == ["B"]
}

test "two routes with the same three figures don't beat each other" {
  set_time_limit(120s)
  tab = open_planner()
  for plot in twin_plots { save_plot(tab, plot) }
  for letter in ["A", "B"] {
    expect card(tab, letter, "dd") == "177.1 t / 124 h / 77.6 pts"
  }

  chart_the_rest(tab)
  expect tab.count(css(".beaten")) == 0
}
