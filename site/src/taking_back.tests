// "Take back", on a plot that the conditions have cut short.
import random
import test_tabs { BrowserTab, css }
import ./known_plots { long_plot }
import ./page_steps { advice, figures, open_planner, plot_at_full, plot_line }

with test_tabs

test "the advice counts the steps that can't be sailed, as each is taken back" {
  set_time_limit(120s)
  tab = open_planner()
  plot_at_full(tab, long_plot[..5])
  expect figures(tab) == ["275.4 t", "58 h", "187.3 pts"]
  tab.hover("Wave limit")
  tab.type("Wave limit", "3 m")
  reason = "It would meet 3.2 m waves on Tue 07:00."
  for steps in ["4 steps", "3 steps", "2 steps", "step"] {
    expect figures(tab) == ["108.7 t", "30 h", "0.2 pts"]
    expect advice(tab) == "The plot was cut short, and its last {steps} can't be sailed. {reason}"
    tab.click("Take back")
  }

  expect figures(tab) == ["72.3 t", "21 h", "0.0 pts"]
    and advice(tab) == "It's Mon 21:00. Where to?"
}

fn shown(tab: BrowserTab) -> List<Text> { figures(tab) + [advice(tab), plot_line(tab)] }

// How many steps the advice says can't be sailed.
fn steps_said(tab: BrowserTab) -> Int {
  (_, some(rest)) = advice(tab).cut_text("and its last ") else return 0
  if rest.starts_with("step ") { 1 } else { rest.cut(' ').0.to_int() else panic("not a number") }
}

test "however a plot was made, every press changes the page, and the advice counts them rightly" {
  set_time_limit(240s)
  tab = open_planner()
  tab.click("Plot your own")
  var rng = random.new(each(0..3))

  // A plot goes on from where it's cut short, so an earlier step may be cut short when a later
  // isn't.
  for limit in ["7 m", "3 m", "5 m", "2 m"] {
    tab.type("Wave limit", limit)
    for _ in 0..5 {
      for _ in 0..2 {
        tab.press_in(css(".plot-chart"), ["right", "right", "up"][rng.below(3)])
      }

      tab.press("enter")
      tab.click(["Cruise", "Full", "Wait 3 hours"][rng.below(3)])
    }
  }

  var most = 0
  while tab.is_enabled("Take back") {
    (before, count) = (shown(tab), steps_said(tab))
    tab.click("Take back")
    expect shown(tab) != before
    if count > 0 { expect steps_said(tab) == count - 1 }
    if count == 1 { expect not advice(tab).contains("cut short") }
    most = max(most, count)
  }

  expect most > 1
}
