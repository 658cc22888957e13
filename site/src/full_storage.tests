// An adviser's routes and plots, while the browser's storage is full and once it has room again.
import json
import random
import test_tabs { BrowserTab, css, role, wait }
import ./page_steps {
  dismiss_any_notice, figures, letters, open_planner, plot_at_full, plot_hours, plot_waits,
  save_corner, steer_through,
}
import ./rules/score { only_calm, only_fuel, only_time }
import ./storage_steps { filler_routes, store_routes }
import ./stored/logbook { Logbooks }
import ./stored/unfinished_plots { Plots }
import ./world/voyages { Voyage }

with test_tabs

const time = "358.9 t / 80 h / 230.3 pts"
const fuel = "123.7 t / 159 h / 128.8 pts"
const calm = "166.7 t / 154 h / 0.0 pts"

// Each card's letter and figures.
fn shelf(tab: BrowserTab) -> List<Text> {
  tab.texts(css(".saved :is(.letter, dd)")).chunks(4).map(it => "{it[0]}: {it[1..].join(" / ")}")
}

fn marked(tab: BrowserTab) -> List<Text> {
  letters(tab).filter(letter => tab.has_text(css("[aria-label='Route {letter}']"), "Not stored"))
}

fn says_plot_is_unstored(tab: BrowserTab) -> Bool {
  tab.has_text(css(".helm"), "The plot isn't stored")
}

test "a route that isn't stored stays on the shelf, and says so until it is" {
  set_time_limit(120s)
  tab = open_planner()
  tab.set_storage_full(true)
  for measure in ["time", "fuel"] {
    save_corner(tab, measure)
    dismiss_any_notice(tab)
  }

  expect shelf(tab) == ["A: {time}", "B: {fuel}"] and marked(tab) == ["A", "B"]
  expect tab.texts(css(".choice button")) == ["Not stored"]

  tab.set_storage_full(false)
  save_corner(tab, "calm")
  expect marked(tab).is_empty() and tab.texts(css(".choice button")) == ["Saved as C"]
  tab.reload()
  expect shelf(tab) == ["A: {time}", "B: {fuel}", "C: {calm}"]
}

test "a plot that isn't stored says so until it is" {
  set_time_limit(120s)
  tab = open_planner()
  tab.set_storage_full(true)
  plot_at_full(tab, [(8, 7)])
  dismiss_any_notice(tab)
  expect figures(tab) == ["72.3 t", "21 h", "0.0 pts"] and says_plot_is_unstored(tab)

  tab.set_storage_full(false)
  steer_through(tab, "Full", [(12, 7)])
  expect not says_plot_is_unstored(tab)
  tab.reload()
  expect figures(tab) == ["123.0 t", "33 h", "3.4 pts"]
}

test "the top of the page names another voyage's work that isn't stored" {
  set_time_limit(120s)
  tab = open_planner()
  tab.set_storage_full(true)
  for measure in ["time", "fuel"] { save_corner(tab, measure) }
  plot_waits(tab, 1)
  tab.type("Voyage", "Two Sisters")
  dismiss_any_notice(tab)
  expect tab.texts(css("main > .alert")) == [
    "The Long Crossing has work that isn't stored, which a reload would lose: route A, route B, the plot.",
  ]
}

// Each route is a corner's, and each plot is a number of waits.
data Work { routes: Set<(Voyage, Text)> = Set(), plots: Map<Voyage, Int> = Map() }

const corners = [("time", only_time), ("fuel", only_fuel), ("calm", only_calm)]

// What a reload would give.
fn in_storage(tab: BrowserTab) -> Work {
  var work = Work {}
  for voyage, logbook in json.decode<Logbooks>(
    tab.stored(:unsent, "logbooks") else "\{}"
  ).by_voyage {
    for (measure, corner) in corners {
      if logbook.entries.any(it => it.balance == corner) { work.routes.add((voyage, measure)) }
    }
  }

  for voyage, steps in json.decode<Plots>(tab.stored(:unsent, "plots") else "\{}").by_voyage {
    work.plots[voyage] = steps.size
  }

  work
}

fn voyage_of(tab: BrowserTab) -> Voyage {
  Voyage.from_name(tab.value("Voyage")) else panic("a voyage is always chosen")
}

fn letter_for(tab: BrowserTab, measure: Str) -> Text? {
  letters(tab).first_where(it => tab.has_text(css("[aria-label='Route {it}']"), "100% {measure}"))
}

// The tab has this work, and says of just the parts that a reload would lose that they aren't
// stored.
fn expect_work(tab: BrowserTab, work: Work) {
  (stored, showing, alerts) = (in_storage(tab), voyage_of(tab), tab.texts(role(:alert)))
  for voyage in Voyage.all {
    is_plot_unstored = work.plots.has(voyage) and work.plots.get(voyage) != stored.plots.get(voyage)
    var unstored = List<Text>()
    for (measure, _) in corners {
      is_kept = work.routes.has((voyage, measure))
      if is_kept and not stored.routes.has((voyage, measure)) { unstored.push(measure) }
      if voyage == showing { expect (letter_for(tab, measure) is not none) == is_kept }
    }

    if voyage == showing {
      expect marked(tab) == unstored.filter_map(measure => letter_for(tab, measure)).sorted()
      expect says_plot_is_unstored(tab) == is_plot_unstored
      if tab.count("Close") == 0 {
        expect plot_hours(tab) == work.plots.get(voyage).map(n => "{n * 3} h")
      }
    } else {
      alert = alerts.first_where(it => it.starts_with("{voyage.label} has work that isn't stored"))
      expect (alert else "").words().list().count(word => word == "route") == unstored.size
      expect (alert else "").contains("the plot") == is_plot_unstored
    }
  }
}

// Removes a corner's route, or else saves it if no plot is in the way.
fn save_or_remove(tab: BrowserTab, edit work: Work, measure: Text) {
  route = (voyage_of(tab), measure)
  if letter_for(tab, measure) is some(letter) {
    tab.click("Remove {letter}")
    _ = work.routes.swap_remove(route)
  } else if not work.plots.has(route.0) {
    save_corner(tab, measure)
    work.routes.add(route)
  }
}

fn change_plot(tab: BrowserTab, edit work: Work, choice: Int) {
  voyage = voyage_of(tab)
  if tab.count("Plot your own") == 1 { tab.click("Plot your own") }
  edit waits = work.plots.get_or_insert(voyage, 0)
  if choice == 0 {
    tab.click("Discard")
    _ = work.plots.swap_remove(voyage)
  } else if choice == 1 and waits > 0 {
    tab.click("Take back")
    waits -= 1
  } else {
    tab.click("Wait 3 hours")
    waits += 1
  }
}

test "after any steps, each route and plot is stored, or else the page says that it isn't" {
  set_time_limit(480s)
  tab = open_planner()
  var rng = random.new(each(0..2)), work = Work {}
  for _ in 0..50 {
    match rng.below(14) {
      0..=3 => save_or_remove(tab, edit work, corners[rng.below(3)].0)
      4..=6 => change_plot(tab, edit work, rng.below(3))
      7..=9 => tab.set_storage_full(rng.below(3) > 0)
      10 | 11 => tab.type("Voyage", Voyage.all[rng.below(2)].label)
      12 => if letters(tab).first() is some(letter) { tab.click("Open {letter}") }
      else => {
        tab.reload()
        work = in_storage(tab)
      }
    }

    dismiss_any_notice(tab)
    expect_work(tab, work)
  }
}

fn set_full(tabs: [BrowserTab], is_full: Bool) {
  for tab in tabs { tab.set_storage_full(is_full) }
}

// The first tab's save of each of these corners has failed, and there's room again.
fn two_tabs_after_failing(measures: [Str]) -> (BrowserTab, BrowserTab) {
  (first, second) = (open_planner(), open_planner())
  set_full([first, second], true)
  for measure in measures { save_corner(first, measure) }
  dismiss_any_notice(first)
  set_full([first, second], false)
  (first, second)
}

test "once there's room, a tab's next save stores its earlier route, and keeps another tab's" {
  set_time_limit(120s)
  (first, second) = two_tabs_after_failing(["time"])
  save_corner(second, "fuel")
  save_corner(first, "calm")
  for tab in [first, second] {
    for _ in 0..2 {
      expect shelf(tab) == ["A: {fuel}", "B: {time}", "C: {calm}"] and marked(tab).is_empty()
      tab.reload()
    }
  }
}

test "only a route whose letter has been taken gets another, and its button can store it" {
  set_time_limit(120s)
  (first, second) = two_tabs_after_failing(["time", "calm"])
  save_corner(second, "fuel")
  expect shelf(first) == ["A: {fuel}", "B: {calm}", "C: {time}"] and marked(first) == ["B", "C"]
  first.click(css(".choice button", text: "Not stored"))
  expect first.is_visible("Saved as B") and shelf(second) == shelf(first)
}

test "a route that isn't stored stays on offer if the shelf fills, even unheard" {
  set_time_limit(120s)
  (tab, _) = two_tabs_after_failing(["time"])
  store_routes(tab, filler_routes(8), is_heard: each(true, false))
  save_corner(tab, "calm")
  wait(1m)
  tab.click("Put it back")
  expect tab.has_text(css(".toasts"), "no room for the old route A, which isn't stored")
  expect letters(tab).size == 8 and letter_for(tab, "time") is none

  for control in ["Remove C", "Put it back"] { tab.click(control) }
  expect tab.count("Put it back") == 0
  tab.reload()
  expect letters(tab).size == 8 and letter_for(tab, "time") == "C"
}

test "a plot that isn't stored gives way to another tab's, and can be put back" {
  set_time_limit(120s)
  (first, second) = (open_planner(), open_planner())
  set_full([first, second], true)
  plot_waits(first, 2)
  set_full([first, second], false)
  second.click("Plot your own")
  expect figures(first)[1] == "6 h" and says_plot_is_unstored(first)

  for key in ["right", "enter"] { second.press(key) }
  first.click("Put it back")
  expect figures(first)[1] == "4 h" and not says_plot_is_unstored(first)
  expect first.has_text(css(".toasts"), "your plot of 2 steps isn't stored")
  for control in ["Discard", "Put it back"] { first.click(control) }
  expect figures(first)[1] == "6 h" and figures(second)[1] == "6 h"
}

// What a tab should have, once another has changed the storage from `before` to `after`. Returns
// whether it has lost steps of its plot, which then have to be on offer.
fn Work.hear(edit self, before: Work, after: Work) -> Bool {
  for route in after.routes {
    if not before.routes.has(route) { @routes.add(route) }
  }

  for route in before.routes {
    if not after.routes.has(route) { _ = @routes.swap_remove(route) }
  }

  (own, was, is_now) = (@waits(), before.waits(), after.waits())
  has_own_change = @plots != before.plots
  if has_own_change and was == is_now { return false }
  @plots = after.plots
  has_own_change and own > is_now
}

fn Work.waits(self) -> Int { @plots.get(:crossing) else 0 }

test "after any steps in two tabs, a save with room stores all of its tab's, and undoes nothing" {
  set_time_limit(480s)
  tabs = [open_planner(), open_planner()]
  (is_about_plots, seed) = (each(false, true), each(0..2))
  var rng = random.new(seed), works = [Work {}, Work {}], stored = Work {}, is_full = false
  for _ in 0..50 {
    (at, before) = (rng.below(2), copy stored)
    if rng.below(3) == 0 {
      is_full = not is_full
      set_full(tabs, is_full)
    } else {
      if is_about_plots {
        change_plot(tabs[at], edit works[at], rng.below(4))
      } else {
        save_or_remove(tabs[at], edit works[at], corners[rng.below(3)].0)
      }

      if not is_full { stored = works[at] }
    }

    is_on_offer = works[1 - at].hear(before, stored)
    expect (tabs[1 - at].count("Put it back") == 1) == is_on_offer
    expect in_storage(tabs[at]) == stored
    for i, tab in tabs {
      dismiss_any_notice(tab)
      expect_work(tab, works[i])
    }
  }
}

test "once there's room, the conditions are the same in every tab again, and are stored" {
  set_time_limit(120s)
  (first, second) = (open_planner(), open_planner())
  set_full([first, second], true)
  first.type("Wave limit", "6 m")
  set_full([first, second], false)
  second.type("Storm", "18 hours late")
  first.type("Wave limit", "5 m")
  first.reload()
  for tab in [first, second] {
    expect (tab.value("Storm"), tab.value("Wave limit")) == ("late", "5")
  }
}
