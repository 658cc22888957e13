// "Take back", on a plot that the conditions have cut short.
import test_tabs { BrowserTab, css }
import ./page_steps { figures, open_planner, steer_through }

with test_tabs

fn advice(tab: BrowserTab) -> Text { tab.texts(css(".advice")).join("") }

test "the advice counts the steps that can't be sailed, as each is taken back" {
  set_time_limit(120s)
  tab = open_planner()
  tab.click("Plot your own")
  steer_through(tab, "Full", [(8, 7), (12, 7), (16, 5), (17, 5), (19, 7)])
  expect figures(tab) == ["275.4 t", "58 h", "187.3 pts"]
  tab.hover("Wave limit")
  tab.type("Wave limit", "3 m")
  reason = "It would meet 3.2 m waves on Tue 07:00."
  for steps in ["4 steps", "3 steps", "2 steps", "step"] {
    expect figures(tab) == ["108.7 t", "30 h", "0.2 pts"]
    expect advice(tab) == "The plot was cut short, and its last {steps} can't be sailed. {reason}"
    tab.click("Take back")
  }

  expect figures(tab) == ["72.3 t", "21 h", "0.0 pts"]
    and advice(tab) == "It's Mon 21:00. Where to?"
}
