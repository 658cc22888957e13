import test_tabs { css, open_tab, wait }

import ./page_steps { open_planner }

with test_tabs

test "the weather follows the hour" {
  tab = open_tab("/")
  expect tab.attribute(css(".storm"), "transform") == "translate(620,620)"
  monday = tab.attribute(css(".closed"), "d")

  // Half way along its curve, the storm's eye is at (16.25, 4.5) in cells.
  tab.type("Hour", "84")
  expect tab.texts(css(".now")) == ["Thu 12:00"]
  expect tab.attribute(css(".storm"), "transform") == "translate(670,200)"
  expect tab.attribute(css(".closed"), "d") != monday
  expect (tab.attribute(css(".closed"), "d") else "").contains("M640,160h40v40h-40z")
}

test "playing runs to the end of the week, and then starts again from Monday" {
  tab = open_tab("/")
  tab.set_frame_rate(5)
  tab.type("Hour", "150")
  tab.click("Play")
  wait(3s)
  expect tab.texts(css(".now")) == ["Sun 24:00"]
  tab.click("Play")
  wait(1s)
  expect tab.has_text(css(".now"), "Mon")
}

test "moving the slider, or pausing, stops the clock" {
  tab = open_tab("/")
  tab.set_frame_rate(5)
  tab.click("Play")
  tab.type("Hour", "30")
  wait(1s)
  expect tab.texts(css(".now")) == ["Tue 06:00"]
  tab.click("Play")
  wait(1s)
  tab.click("Pause")
  paused_at = tab.value("Hour")
  wait(1s)
  expect paused_at != "30" and tab.value("Hour") == paused_at
}

test "on a phone nothing spills out, and the chart and the triangle are in view together" {
  set_time_limit(120s)
  tab = open_planner()
  tab.resize(390, 800)
  (chart, triangle) = (tab.bounding_box(css(".main-chart")), tab.bounding_box(css(".balances")))
  expect chart.y + chart.height < triangle.y and triangle.y + triangle.height < 800.0
  for control in ["Save this route", "Routes found", "How it works", "Plot your own"] {
    tab.click(control)
    expect not tab.overflows_horizontally(css("html"))
  }
}

test "no run of clicks, keys and reloads makes the page panic" {
  set_time_limit(5m)
  open_planner().run_random_steps(60)
}
