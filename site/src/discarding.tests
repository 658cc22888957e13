import test_tabs { BrowserTab, css, wait }
import ./page_steps { attribute, figures, open_planner, steer_through }

with test_tabs

fn hours(tab: BrowserTab) -> Text? { tab.texts(css(".plotting dd")).get(1) }

fn plot_waits(tab: BrowserTab, count: Int) {
  tab.click("Plot your own")
  for _ in 0..count { tab.click("Wait 3 hours") }
}

test "Undo puts a discarded plot back with its steps, but never over another plot" {
  set_time_limit(120s)
  tab = open_planner()
  tab.click("Plot your own")
  steer_through(tab, "Cruise", [(8, 14), (16, 15)])
  tab.click("Discard")
  expect tab.is_visible("Undo")
  tab.click("Undo")
  expect figures(tab) == ["111.4 t", "63 h", "56.2 pts"] and tab.value("Hour") == "63"
  tab.click("Take back")
  expect attribute(tab, ".plot .track", "points").ends_with(" 340,580")
  at_first_mark = figures(tab)

  tab.click("Discard")
  plot_waits(tab, 1)
  tab.click("Undo")
  expect hours(tab) == "3 h" and tab.has_text(css(".toast"), "has another plot")
  tab.click("Take back")
  tab.click("Put it back")
  expect figures(tab) == at_first_mark and "{tab.value("Hour")} h" == hours(tab)
  expect tab.count(css(".toast")) == 0
}

test "Undo puts a plot back in its own voyage" {
  tab = open_planner()
  plot_waits(tab, 2)
  tab.click("Discard")
  tab.type("Voyage", "Two Sisters")
  plot_waits(tab, 1)
  tab.click("Undo")
  expect hours(tab) == "3 h" and tab.count(css(".toast")) == 0
  tab.type("Voyage", "The Long Crossing")
  tab.reload()
  expect hours(tab) == "6 h"
}

test "a plot that another is in the way of stays on offer, until it's dismissed or a reload" {
  tab = open_planner()
  plot_waits(tab, 2)
  tab.click("Discard")

  // This begins as the old plot did, and is in another tab.
  plot_waits(open_planner(), 1)
  tab.click("Undo")
  wait(1m)
  tab.click("Put it back")
  expect hours(tab) == "3 h" and tab.is_visible("Put it back")
  if each(true, false) { tab.click("Dismiss") } else { tab.reload() }
  tab.click("Take back")
  expect hours(tab) == "0 h" and tab.count(css(".toast")) == 0
}

test "discarding a plot that has no steps offers nothing" {
  tab = open_planner()
  plot_waits(tab, 0)
  tab.click("Discard")
  expect hours(tab) is none and tab.count(css(".toast")) == 0
}
