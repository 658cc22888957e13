// Opening a saved route on the main chart.
import random
import test_tabs { BrowserTab, becomes_true, css, open_tab, role, wait }
import ./known_plots { fastest_plot, long_plot, twin_plots }
import ./page_steps {
  attribute, card, column, figures, go_all_for, letters, open_planner, percents, plan, plan_title,
  plan_totals, plot_line, save_corner, save_plot, steer_through, wait_for_search,
}
import ./rules/order { Order, Pace }
import ./rules/plot { orders_toward }
import ./rules/score { only_time }
import ./rules/sea { Cell }
import ./storage_steps { open_with_routes }
import ./stored/logbook { Entry }

with test_tabs

const southern_plot: List<(Int, Int)> = [(10, 14), (14, 14), (19, 9), (23, 9), (27, 7)]

const at_the_point: List<Text> = ["338.6 t", "84 h", "53.4 pts"]

fn orders_through(pace: Pace, marks: [(Int, Int)]) -> List<Order> {
  var orders = List<Order>(), here = Cell { x: 2, y: 10 }
  for (x, y) in marks {
    orders += orders_toward(here, Cell { x, y }, pace)
    here = Cell { x, y }
  }

  orders
}

fn planner_with_three() -> BrowserTab {
  tab = open_with_routes([
    Entry { orders: orders_through(:full, fastest_plot), balance: only_time },
    Entry { orders: orders_through(:full, long_plot) },
    Entry { orders: [Order.wait, :wait] + orders_through(:cruise, southern_plot) },
  ])
  wait_for_search(tab)
  tab
}

fn panel(tab: BrowserTab, part: Str) -> Text { tab.texts(css(".choice {part}")).join(" / ") }

fn marked_open(tab: BrowserTab) -> List<Text> {
  current = tab.texts(css(".saved[aria-current='true'] .letter"))
  expect tab.count(css(".open-mark")) == current.size
  for letter in current {
    expect card(tab, letter, ".open-mark") == "Open on the main chart"
  }

  current
}

fn expect_none_open(tab: BrowserTab) {
  expect marked_open(tab).is_empty() and not tab.is_visible("Close")
  expect not tab.screen().contains("Saved route ")
}

const plan_of_b: List<Text> = [
  "Mon 00:00 | 063° ENE | 19.1 | 21 | 402 | 1.5 | 72.3 | 0.0",
  "Mon 21:00 | 090° E | 20.0 | 12 | 240 | 3.3 | 50.7 | 3.4",
  "Tue 09:00 | 063° ENE | 19.1 | 14 | 268 | 5.3 | 72.0 | 81.3",
  "Tue 23:00 | 090° E | 20.0 | 3 | 60 | 4.5 | 17.5 | 17.8",
  "Wed 02:00 | 135° SE | 21.2 | 8 | 170 | 5.9 | 62.9 | 84.8",
  "Wed 10:00 | 090° E | 20.0 | 24 | 480 | 4.5 | 104.7 | 49.0",
]

test "a plotted route opens with its figures and its plan, and the point stays where it is" {
  set_time_limit(240s)
  tab = open_planner()
  save_corner(tab, "time")
  save_plot(tab, [("Full", long_plot)])
  tab.reload()
  wait_for_search(tab)
  point = attribute(tab, ".marker", "transform")

  tab.click("Open B")
  expect panel(tab, "h2") == "Saved route B" and panel(tab, ".verdict") == "Beaten by A"
  expect figures(tab) == ["380.1 t", "82 h", "236.3 pts"]
  expect panel(tab, ".summary") == "1,620 miles · waves to 5.9 m · arrives Thu 10:00"
  expect panel(tab, ".safe-range") == "Safe from 7 h early to 18 h late."
  expect panel(tab, "button") == "Close" and marked_open(tab) == ["B"]
  expect attribute(tab, ".marker", "transform") == point
  expect percents(tab) == ["Time 55%", "Fuel 20%", "Calm 25%"]
  expect plan_title(tab) == "Saved route B" and plan(tab) == plan_of_b
}

test "a route stays open when the conditions change, with the figures of the timing that's showing" {
  set_time_limit(120s)
  tab = planner_with_three()
  tab.click("Open B")
  tab.type("Storm", "18 hours late")
  expect marked_open(tab) == ["B"] and figures(tab) == ["350.2 t", "82 h", "87.8 pts"]
  expect plan(tab)[4] == "Wed 02:00 | 135° SE | 21.2 | 8 | 170 | 4.6 | 54.0 | 38.1"

  tab.type("Storm", "As forecast")
  tab.type("Storm margin", "6 hours")
  expect marked_open(tab) == ["B"] and plan(tab) == plan_of_b
  expect panel(tab, ".worst") == "At worst 397.1 t, 370.1 pts and 6.7 m waves."

  // The margin rules A out, so a route from the triangle is named.
  expect becomes_true(30s, () => card(tab, "B", ".badge").starts_with("Beaten by route "))
  expect panel(tab, ".verdict") == card(tab, "B", ".badge")
  tab.type("Wave limit", "9 m")
  expect marked_open(tab) == ["B"] and plan(tab) == plan_of_b
}

test "an open route that the conditions rule out stays open, but has no ship, figures or plan" {
  set_time_limit(120s)
  (control, ruling_out, as_it_was, reason) = each(
    ("Storm margin", "6 hours", "None", "If the storm is 6 hours early, it would meet 7.1 m"),
    ("Storm", "18 hours early", "As forecast", "It would meet 7."),
    ("Wave limit", "2 m", "7 m", "It would meet 2."),
  )
  tab = planner_with_three()
  tab.click("Open A")
  (stages, line) = (plan(tab), attribute(tab, ".chosen .track", "points"))
  tab.type(control, ruling_out)

  // The point's own route, which has been found by now, mustn't take its place.
  wait(1s)
  expect marked_open(tab) == ["A"] and panel(tab, "header") == "Saved route A"
  expect panel(tab, ".standing").starts_with("Can't be sailed {reason}")
  expect panel(tab, ".standing") == card(tab, "A", ".standing")
  expect panel(tab, ".safe-range")
    == (if ruling_out == "2 m" {
      "Not safe as forecast."
    } else {
      "Safe from 5 h early to 18 h late."
    })

  expect tab.count(css(".chosen, .choice dd, .summary, .worst:not(.saved *), .moment .report")) == 0
  expect plan(tab).is_empty() and plan_title(tab) == "Saved route A"
  expect tab.has_text(css(".reference"), "It can't be sailed in these conditions")
  stopped = attribute(tab, ".main-chart .stopped", "points")
  expect stopped == attribute(tab, "[aria-label='Route A'] .stopped", "points")
  expect stopped != line and line.starts_with(stopped)

  // It can be opened in that state too.
  for button in ["Close", "Open A"] { tab.click(button) }
  expect marked_open(tab) == ["A"] and tab.count(css(".main-chart .stop")) == 1
  tab.type(control, as_it_was)
  expect plan(tab) == stages and tab.count(css(".main-chart .stop")) == 0
}

test "opening another route replaces the first, and the main chart draws and sails it" {
  set_time_limit(120s)
  tab = planner_with_three()
  for control in ["Open B", "Open C"] { tab.click(control) }
  expect marked_open(tab) == ["C"] and figures(tab) == ["204.6 t", "122 h", "84.4 pts"]
  expect plan_title(tab) == "Saved route C"
  stages = plan(tab)
  expect stages.size == 6 and stages[0] == "Mon 00:00 | Wait | 0.0 | 6 | 0 | 1.2 | 2.2 | 0.0"
  expect stages[5] == "Fri 08:00 | 063° ENE | 14.9 | 18 | 268 | 2.6 | 32.2 | 1.8"
  expect tab.texts(css(".wait-mark")) == ["6 h"]
  expect attribute(tab, ".wait-mark", "transform") == "translate(100,420)"
  expect tab.texts(css(".day-mark")) == ["Tue", "Wed", "Thu", "Fri", "Sat"]

  tab.type("Hour", "42")
  expect attribute(tab, ".chosen .ship", "transform").starts_with("translate(420,580)")
  tab.type("Hour", "121")
  expect tab.texts(css(".moment .report"))[0].starts_with("14.9 kn")
  tab.type("Hour", "122")
  expect tab.texts(css(".moment span")) == ["Sat 02:00", "In port"]

  tab.type("Hour", "110")
  tab.set_frame_rate(5)
  tab.click("Play")
  wait(2s)
  expect attribute(tab, ".chosen .ship", "transform").starts_with("translate(1100,300)")
  expect marked_open(tab) == ["C"]
}

test "an open route is never called the best, and Close goes back to the point's" {
  set_time_limit(120s)
  tab = planner_with_three()
  go_all_for(tab, "time")
  expect tab.is_visible("Saved as A")
  tab.reload()
  wait_for_search(tab)
  tab.click("Open A")
  expect panel(tab, "header") == "Saved route A" and not tab.has_text(css(".helm"), "Best at")
  expect plan(tab).size == 6
  expect plan(tab)[3] == "Tue 07:00 | 090° E | 20.0 | 21 | 420 | 5.8 | 122.7 | 145.4"
  tab.click("Close")
  expect_none_open(tab)
  expect figures(tab) == at_the_point and panel(tab, ".verdict") == "Best at this balance"
}

test "of two routes with the same three figures, the one that's opened keeps its own orders" {
  set_time_limit(120s)
  tab = open_planner()
  for plot in twin_plots { save_plot(tab, plot) }
  for (letter, steers, second_place) in [
    ("A", "090° E, 117° ESE", "140,420"),
    ("B", "117° ESE, 090° E", "180,460"),
  ] {
    tab.click("Open {letter}")
    expect marked_open(tab) == [letter] and figures(tab) == ["177.1 t", "124 h", "77.6 pts"]
    expect column(tab, 2).join(", ").starts_with(steers)
    expect attribute(tab, ".chosen .track", "points").starts_with("100,420 {second_place} ")
  }
}

// The panel says what the route's card does, and the plan adds up to that.
fn expect_open(tab: BrowserTab, letter: Text) {
  expect marked_open(tab) == [letter] and panel(tab, "h2") == "Saved route {letter}"
  for part in ["dd", ".badge", ".safe-range", ".worst"] {
    expect panel(tab, part) == card(tab, letter, part)
  }

  if card(tab, letter, ".badge") == "Can't be sailed" {
    expect plan(tab).is_empty() and tab.count(css(".chosen")) == 0
    return
  }

  expect figures(tab) == plan_totals(tab)
  expect attribute(tab, ".chosen .track", "points")
    == attribute(tab, "[aria-label='Route {letter}'] .track", "points")
}

test "a plan of many stages lists them all, and they add up to the card's figures" {
  set_time_limit(120s)

  // It changes pace at every leg, and waits after every other one.
  var orders = List<Order>()
  for i, order in orders_through(:full, [(8, 10), (8, 7), (27, 7)]) {
    :steam(heading, _) = order else panic("a line has no waits")
    orders += if i % 2 == 0 { [order, :wait] } else { [Order.steam(heading, :cruise)] }
  }

  tab = open_with_routes([Entry { orders }])
  wait_for_search(tab)
  tab.click("Open A")
  expect orders.size == 42 and plan(tab).size == 42
  expect_open(tab, "A")
}

test "moving the point closes the route, and so does a change of voyage" {
  set_time_limit(120s)
  tab = planner_with_three()
  tab.click("Open B")
  go_all_for(tab, "fuel")
  expect_none_open(tab)
  expect figures(tab) == ["123.7 t", "159 h", "128.8 pts"]

  tab.click("Open B")
  for voyage in ["Three Straits", "The Long Crossing"] {
    tab.type("Voyage", voyage)
    expect_none_open(tab)
  }
}

test "a Show button closes the route, and so does starting a plot" {
  set_time_limit(120s)
  tab = planner_with_three()
  tab.click(role(:tab, "Routes found"))
  tab.click("Open B")
  tab.click("Show 1")
  expect_none_open(tab)
  expect panel(tab, "h2") == "Route 1"

  tab.click("Open B")
  tab.click("Plot your own")
  expect_none_open(tab)
  tab.click("Discard")
  expect_none_open(tab)
}

// Begins a plot of two steps and 63 hours, and returns its line.
fn begin_plot(tab: BrowserTab) -> Text {
  tab.click("Plot your own")
  steer_through(tab, "Cruise", [(8, 14), (16, 15)])
  plot_line(tab)
}

test "a route opens in place of a plot, which is all there again however the route closes" {
  set_time_limit(240s)
  tab = planner_with_three()
  line = begin_plot(tab)
  for control in ["Close", "Plot your own", "All for fuel", "Remove B"] {
    tab.click("Open B")
    expect tab.count(css(".plot, .plotting")) == 0 and panel(tab, "h2") == "Saved route B"
    expect attribute(tab, ".chosen .track", "points")
      == attribute(tab, "[aria-label='Route B'] .track", "points")
    expect plan(tab) == plan_of_b and tab.has_text(css(".choice"), "Your plot is kept")
    tab.type("Hour", "5")
    expect tab.texts(css(".moment .report"))[0].starts_with("19.1 kn")

    tab.click(control)
    expect_none_open(tab)
    expect plot_line(tab) == line and tab.value("Hour") == "63"
  }

  tab.click("Take back")
  expect plot_line(tab).ends_with(" 340,580")
}

test "a click or a drag in the triangle moves the point, and brings back a waiting plot" {
  set_time_limit(120s)
  tab = planner_with_three()
  for control in ["Plot your own", "Wait 3 hours", "Open B"] { tab.click(control) }
  is_drag = each(false, true)
  tab.point_at(css(".balances"), if is_drag { 190.0 } else { 200.0 }, 175.0)
  tab.pointer_down()
  if is_drag { tab.point_at(css(".balances"), 200.0, 175.0) }
  tab.pointer_up()
  expect_none_open(tab)
  expect figures(tab)[1] == "3 h"
  tab.click("Discard")
  expect percents(tab) == ["Time 50%", "Fuel 25%", "Calm 25%"]
}

test "the Show buttons stay off while a plot waits behind an open route" {
  set_time_limit(120s)
  tab = planner_with_three()
  tab.click(role(:tab, "Routes found"))
  for control in ["Plot your own", "Open B"] { tab.click(control) }
  expect tab.is_disabled("Show 1")
}

test "a plot that another tab makes doesn't close an open route, or move its clock" {
  set_time_limit(120s)
  first = planner_with_three()
  first.click("Open B")
  first.type("Hour", "30")
  second = open_tab("/")
  for control in ["Plot your own", "Wait 3 hours"] { second.click(control) }
  first.type("Storm", "18 hours late")
  expect marked_open(first) == ["B"] and first.value("Hour") == "30"
  first.click("Close")
  expect figures(first)[1] == "3 h" and first.value("Hour") == "3"
}

test "undoing a discard shows the plot, but closes no route of another voyage" {
  set_time_limit(120s)
  tab = planner_with_three()
  for control in ["Plot your own", "Wait 3 hours", "Discard", "Open B", "Undo"] {
    tab.click(control)
  }

  expect_none_open(tab)
  expect figures(tab)[1] == "3 h"

  tab.type("Voyage", "Two Sisters")
  for control in ["Plot your own", "Wait 3 hours", "Discard"] { tab.click(control) }
  tab.type("Voyage", "The Long Crossing")
  for control in ["Open B", "Undo"] { tab.click(control) }
  expect marked_open(tab) == ["B"]
}

test "only its own removal closes a route, and what's saved next doesn't open" {
  set_time_limit(120s)
  tab = planner_with_three()
  for control in ["Open B", "Remove A"] { tab.click(control) }
  expect marked_open(tab) == ["B"] and plan(tab) == plan_of_b
  tab.click("Remove B")
  expect figures(tab) == at_the_point
  tab.click("Save this route")
  expect_none_open(tab)
  expect panel(tab, "h2").strip_prefix("Route ")?.to_int() is not none

  // The old A comes back under the letter B, and then the old B under D.
  for (letter, shown) in [
    ("B", "358.9 t / 80 h / 230.3 pts"),
    ("D", "380.1 t / 82 h / 236.3 pts"),
  ] {
    tab.click(css(".toast:last-of-type button", text: "Undo"))
    expect card(tab, letter, "dd") == shown
    expect_none_open(tab)
  }
}

test "each tab has its own open route, and has none after a reload" {
  set_time_limit(120s)
  first = planner_with_three()
  first.click("Open C")
  second = open_planner()
  expect_none_open(second)
  second.click("Open B")
  expect marked_open(first) == ["C"] and marked_open(second) == ["B"]

  before = first.texts(css(".saved :is(.letter, .origin, dd)"))
  first.reload()
  expect_none_open(first)
  expect first.texts(css(".saved :is(.letter, .origin, dd)")) == before
  expect letters(first) == ["A", "B", "C"] and marked_open(second) == ["B"]
}

test "a route stays closed once another tab has removed it or changed the voyage" {
  set_time_limit(120s)
  (first, second) = (planner_with_three(), open_tab("/"))
  first.click("Open B")
  first.hide()
  if each(true, false) {
    for control in ["Remove B", "Undo"] { second.click(control) }
  } else {
    for voyage in ["Two Sisters", "The Long Crossing"] { second.type("Voyage", voyage) }
  }

  first.show()
  expect letters(first) == ["A", "B", "C"]
  expect_none_open(first)
}

test "the keys open a route and close it, and the focus is never lost" {
  set_time_limit(120s)
  tab = planner_with_three()
  tab.press_in("Open B", "enter")
  expect marked_open(tab) == ["B"] and tab.is_focused(css(".choice"))
  tab.press("tab")
  expect tab.is_focused("Close")
  tab.press("enter")
  expect_none_open(tab)
  expect tab.is_focused(css(".choice"))

  // With a plot under way, the keys go back to steering it.
  tab.click("Plot your own")
  tab.press_in("Open C", "space")
  expect marked_open(tab) == ["C"] and tab.is_focused(css(".choice"))
  for key in ["tab", "enter", "right", "enter"] { tab.press(key) }
  expect plot_line(tab) == "100,420 140,420"
}

test "on any screen, Open brings the whole chart into view, and nothing spills out" {
  set_time_limit(240s)
  tab = planner_with_three()
  tab.type("Storm margin", "6 hours")
  expect becomes_true(30s, () => card(tab, "B", ".badge").starts_with("Beaten by route "))
  for (width, height) in [(320, 568), (390, 800), (1366, 700)] {
    tab.resize(width, height)
    for letter in ["A", "B"] {
      tab.click("Open {letter}")
      chart = tab.bounding_box(css(".main-chart"))
      expect chart.y > -1.0 and chart.y + chart.height <= F64(height)
      expect not tab.overflows_horizontally(css("html"))
      expect not tab.overflows_horizontally(css(".helm"))
    }
  }
}

test "after any steps in two tabs, each has just the route open that it should, as on its card" {
  set_time_limit(480s)
  tabs = [planner_with_three(), open_tab("/")]
  var rng = random.new(each(0..2)), open: List<Text?> = [none, none]
  for _ in 0..40 {
    (at, letter) = (rng.below(2), ["A", "B", "C"][rng.below(3)])
    tab = tabs[at]
    match rng.below(12) {
      0..=3 => {
        tab.click("Open {letter}")
        open[at] = letter
      }
      4 => tab.type("Storm", ["18 hours early", "As forecast", "18 hours late"][rng.below(3)])
      5 => tab.type("Storm margin", ["None", "6 hours"][rng.below(2)])
      6 => tab.type("Wave limit", ["5 m", "7 m"][rng.below(2)])
      7 | 8 => {
        controls = ["Close", "All for fuel", "Plot your own", "Discard"]
        offered = controls.filter(it => tab.count(it) == 1)
        tab.click(offered[rng.below(offered.size)])
        open[at] = none
      }
      9 => {
        for control in ["Remove {letter}", "Undo"] { tab.click(control) }
        for edit it in open {
          if it == letter { it = none }
        }
      }
      10 => {
        for voyage in ["Two Sisters", "The Long Crossing"] { tab.type("Voyage", voyage) }
        open = [none, none]
      }
      else => {
        tab.reload()
        open[at] = none
      }
    }

    for i, shown in tabs {
      if open[i] is some(own) { expect_open(shown, own) } else { expect_none_open(shown) }
    }
  }
}
