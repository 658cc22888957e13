import test_tabs { BrowserTab, becomes_true, css, wait }
import ./page_steps {
  attribute, figures, figures_for, go_all_for, go_off_center, off_center, open_planner, place_of,
  wait_for_search,
}
import ./rules/network { Network }
import ./rules/search { best_route }
import ./world/conditions { Conditions }

with test_tabs

// Whether the ship is drawn in one of the hatched squares.
fn is_ship_in_closed_cell(tab: BrowserTab) -> Bool {
  ship = place_of(tab, ".chosen .ship")
  (left, top) = ((ship.x / 40.0).floor() * 40.0, (ship.y / 40.0).floor() * 40.0)
  attribute(tab, ".main-chart .closed", "d").contains("M{left},{top}h")
}

test "even with all the weight on time, the ship is never drawn in waves over its limit" {
  set_time_limit(120s)
  tab = open_planner()
  tab.type("Voyage", each("The Long Crossing", "Three Straits", "Two Sisters"))
  tab.type("Wave limit", "5 m")
  go_all_for(tab, "time")
  for hour in 0..100 by 2 {
    tab.type("Hour", "{hour}")
    expect attribute(tab, ".main-chart .closed", "d") != "" and not is_ship_in_closed_cell(tab)
  }
}

test "a lower limit takes the old routes off the chart at once, and raising it brings them back" {
  tab = open_planner()
  go_all_for(tab, "time")
  bold = figures(tab)
  tab.type("Wave limit", "3 m")
  expect tab.count(css(".track, .thread, .region")) == 0
  expect tab.is_visible("Reading the forecast…") and tab.is_visible("Over the 3 m limit")
  wait_for_search(tab)
  expect figures(tab)[1] != bold[1]
  tab.type("Wave limit", "7 m")
  expect figures(tab) == bold
}

fn best_figures(conditions: Conditions) -> List<Text>? {
  best_route(Network(conditions.sea()), off_center).map(route => figures_for(route.score))
}

test "a change of conditions in the middle of a search leaves each sea with its own best route" {
  set_time_limit(120s)
  (control, before, after, changed) = each(
    ("Storm", "As forecast", "18 hours early", Conditions { timing: :early }),
    ("Wave limit", "7 m", "3 m", Conditions { limit: 3 }),
    ("Voyage", "The Long Crossing", "Three Straits", Conditions { voyage: :straits }),
  )
  tab = open_planner()
  go_off_center(tab)
  expect tab.is_visible("Searching…")
  tab.type(control, after)
  wait_for_search(tab)
  shown = figures(tab)
  expect shown == best_figures(changed)
  tab.type(control, before)
  wait_for_search(tab)
  expect figures(tab) == best_figures(Conditions {}) and figures(tab) != shown
}

test "a limit that leaves no route says so" {
  tab = open_planner()
  tab.type("Voyage", "Two Sisters")
  tab.type("Wave limit", "2 m")
  expect becomes_true(2s, () => tab.has_text(css(".choice"), "No route gets there"))
  expect tab.count(css(".track")) == 0 and tab.is_disabled("Chart the rest")
  tab.type("Wave limit", "6 m")
  wait_for_search(tab)
}

test "a late storm is where it would have been 18 hours before" {
  tab = open_planner()
  tab.type("Hour", "84")
  on_time = (attribute(tab, ".storm", "transform"), attribute(tab, ".main-chart .closed", "d"))
  tab.type("Storm", "18 hours late")
  tab.type("Hour", "102")
  expect (attribute(tab, ".storm", "transform"), attribute(tab, ".main-chart .closed", "d"))
    == on_time
}

test "charting the rest can be stopped, and in the end lights every region" {
  set_time_limit(120s)
  tab = open_planner()
  tab.type("Wave limit", "3 m")
  wait_for_search(tab)
  tab.click("Chart the rest")
  wait(1s)
  tab.click("Stop charting")
  wait(1s)
  stopped_at = tab.texts(css(".progress span"))
  wait(1s)
  expect tab.texts(css(".progress span")) == stopped_at
  expect tab.count(css(".region.settled")) < tab.count(css(".region"))

  tab.click("Chart the rest")
  wait(20s)
  regions = tab.count(css(".region"))
  expect tab.count(css(".region.settled")) == regions and tab.is_disabled("Chart the rest")
  expect tab.texts(css(".progress span")) == ["{regions} routes found · 100% charted"]
}

test "the conditions outlast a reload, and a limit that the ship can't have is ignored" {
  set_time_limit(120s)
  tab = open_planner()
  tab.type("Voyage", "Three Straits")
  tab.type("Wave limit", "4 m")
  tab.reload()
  expect tab.is_visible("Wrackham") and tab.value("Wave limit") == "4"
  tab.store(:local, "conditions", `{"limit": 40}`)
  expect tab.value("Wave limit") == "4"
  tab.reload()
  expect tab.value("Wave limit") == "7"
}
