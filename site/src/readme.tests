// The example in README.md, step by step.
import test_tabs { becomes_true, css }
import ./page_steps { card, letters, open_planner, plan, plan_title, save_corner }

with test_tabs

test "the README's example runs as it's shown" {
  set_time_limit(120s)
  tab = open_planner()
  tab.click("Save this route")
  for measure in ["time", "fuel"] { save_corner(tab, measure) }
  expect letters(tab) == ["A", "B", "C"] and tab.is_visible("Play side by side")
  expect card(tab, "A", "dd") == "338.6 t / 84 h / 53.4 pts"
  expect card(tab, "B", "dd") == "358.9 t / 80 h / 230.3 pts"
  expect card(tab, "C", "dd") == "123.7 t / 159 h / 128.8 pts"

  tab.type("Storm", "18 hours early")
  expect card(tab, "A", "dd") == "383.0 t / 84 h / 313.7 pts"
  expect card(tab, "B", ".standing") == "Can't be sailed It would meet 7.5 m waves on Tue 14:00."
  expect card(tab, "C", "dd") == "121.8 t / 159 h / 2.7 pts"
  expect becomes_true(30s, () => tab.texts(css(".beaten .letter")) == ["A", "C"])

  tab.click("Open A")
  expect plan_title(tab) == "Saved route A" and plan(tab).size == 5
  expect plan(tab)[0] == "Mon 00:00 | 063° ENE | 19.1 | 21 | 402 | 1.9 | 73.7 | 0.0"
}
