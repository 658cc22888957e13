import random
import test_tabs { BrowserTab, css, open_tab, wait }
import ./known_plots { fastest_plot, long_plot }
import ./page_steps {
  advice, attribute, card, figures, letters, notices, open_planner, plot_at_full, plot_hours,
  plot_line, plot_waits, point_at_cell, save_corner, steer_for, steer_through,
}
import ./storage_steps { filler_routes, open_with_routes }
import ./world/voyages { Voyage }

with test_tabs

const chart = ".plot-chart"

fn start_plotting() -> BrowserTab {
  tab = open_planner()
  tab.click("Plot your own")
  tab
}

fn graph(tab: BrowserTab) -> Text { attribute(tab, ".chart-panel .profile", "aria-label") }

test "pointing at a place shows the weather for when the ship would be there" {
  tab = start_plotting()
  point_at_cell(tab, 5, 10)
  expect advice(tab) == "Clear. The ship would be there on Mon 12:00."
  expect tab.value("Hour") == "12" and plot_line(tab) == ""
  tab.click("Slow")
  expect advice(tab) == "It's Mon 00:00. Where to?"
  steer_for(tab, 5, 10)
  expect tab.value("Hour") == "18" and figures(tab)[1] == "18 h"
  expect plot_line(tab) == "100,420 140,420 180,420 220,420"
}

test "a line over land or into the storm is refused whole, with the reason" {
  tab = start_plotting()
  steer_for(tab, 0, 10)
  expect advice(tab) == "It would come too close to land." and plot_line(tab) == ""
  steer_for(tab, 20, 10)
  expect advice(tab).contains(" m waves on Tue ") and plot_line(tab) == ""
  expect tab.is_disabled("Take back") and tab.is_disabled("Save and compare")
}

test "a finished plot is saved, and is marked if the search has beaten it" {
  set_time_limit(120s)
  tab = start_plotting()
  tab.click("Full")
  for (x, y) in [(12, 15), (17, 15), (19, 7), (27, 7)] { steer_for(tab, x, y) }
  expect advice(tab).starts_with("In Saltholm on ") and tab.is_disabled("Wait 3 hours")
  (plotted, drawn) = (figures(tab), plot_line(tab))
  steer_for(tab, 25, 7)
  expect plot_line(tab) == drawn

  tab.click("Save and compare")
  wait(1s)
  expect tab.texts(css(".saved .origin")) == ["Plotted by hand"]
  expect tab.texts(css(".saved dd")) == plotted
    and attribute(tab, ".saved .track", "points") == drawn
  expect tab.has_text(css(".standing"), "Beaten by route") and tab.is_visible("Plot your own")
}

test "the keys plot too, and each step can be taken back" {
  tab = start_plotting()
  for key in ["right", "right", "up", "enter", "enter"] { tab.press(key) }
  expect plot_line(tab) == "100,420 180,380" and figures(tab)[1] == "9 h"
  tab.click("Wait 3 hours")
  expect figures(tab)[1] == "12 h"
  tab.click("Take back")
  expect figures(tab)[1] == "9 h" and tab.value("Hour") == "9"
  tab.click("Take back")
  expect plot_line(tab) == "" and tab.is_disabled("Take back")
}

test "a lower limit cuts the plot short, and it goes on from there" {
  tab = start_plotting()
  steer_for(tab, 10, 10)
  whole = plot_line(tab)
  tab.hover("Wave limit")
  tab.type("Wave limit", "3 m")
  expect advice(tab)
    .starts_with("The plot was cut short, and its last step can't be sailed. It would meet 3.")
  kept = plot_line(tab)
  expect kept != whole and whole.starts_with(kept)
  steer_for(tab, 3, 9)
  expect plot_line(tab).starts_with(kept) and plot_line(tab).ends_with(" 140,380")
}

test "a plot waits while another voyage is shown, and is gone once it's discarded" {
  tab = start_plotting()
  for key in ["right", "enter"] { tab.press(key) }
  tab.type("Voyage", "Two Sisters")
  expect tab.count(css(chart)) == 0
  tab.type("Voyage", "The Long Crossing")
  expect plot_line(tab) == "100,420 140,420"
  tab.click("Discard")
  expect tab.is_focused("Plot your own")
  tab.click("Plot your own")
  expect plot_line(tab) == ""
}

test "beginning a plot on another voyage leaves the first one as it was" {
  set_time_limit(120s)
  tab = start_plotting()
  for key in ["right", "enter"] { tab.press(key) }
  tab.type("Voyage", "Two Sisters")
  tab.click("Plot your own")
  expect plot_line(tab) == ""
  tab.type("Voyage", "The Long Crossing")
  expect tab.count(css(chart)) == 1 and plot_line(tab) == "100,420 140,420"
}

test "a plot outlasts a reload, and its steps can still be taken back" {
  tab = start_plotting()
  for key in ["right", "enter", "up", "enter"] { tab.press(key) }
  tab.reload()
  expect tab.count(css(chart)) == 1 and plot_line(tab) == "100,420 140,420 140,380"
  tab.click("Take back")
  expect plot_line(tab) == "100,420 140,420"
}

test "a line that ends in port doesn't say that the ship would get to the land beyond" {
  tab = start_plotting()
  tab.click("Full")
  for (x, y) in [(12, 15), (17, 15), (19, 7), (26, 7)] { steer_for(tab, x, y) }
  point_at_cell(tab, 29, 7)
  expect advice(tab) == "Clear. The ship would be in Saltholm on Fri 04:00."
}

test "a place that the keys chose doesn't hide that the plot was cut short" {
  tab = start_plotting()
  for _ in 0..8 { tab.press("right") }
  tab.press("enter")
  for _ in 0..7 { tab.press("left") }
  tab.type("Wave limit", "3 m")
  expect advice(tab).starts_with("The plot was cut short, and its last step can't be sailed.")
  expect advice(tab).ends_with("{tab.texts(css(".now"))[0]}.")
}

test "a plot can wait until the forecast ends, and no longer" {
  set_time_limit(120s)
  tab = open_planner()
  plot_waits(tab, 56)
  expect figures(tab) == ["61.6 t", "168 h", "1.4 pts"]
    and advice(tab) == "It's Sun 24:00. Where to?"
  tab.click("Wait 3 hours")
  expect figures(tab) == ["61.6 t", "168 h", "1.4 pts"]
  expect advice(tab) == "It would still be at sea when the forecast ends."
  tab.click("Take back")
  expect figures(tab) == ["60.5 t", "165 h", "1.3 pts"]
    and advice(tab) == "It's Sun 21:00. Where to?"
}

test "saving a plot whose route is on the shelf ends the plot, and leaves that card as it was" {
  set_time_limit(120s)
  tab = open_planner()
  save_corner(tab, "time")
  plot_at_full(tab, fastest_plot)
  expect figures(tab) == ["358.9 t", "80 h", "230.3 pts"]
  tab.click("Save and compare")
  expect tab.count(css(chart)) == 0 and notices(tab).is_empty()
  expect letters(tab) == ["A"] and card(tab, "A", ".origin") == "0% fuel, 100% time, 0% calm"
}

test "a finished plot waits for room on the shelf, and can take a removed route's place" {
  set_time_limit(120s)
  tab = open_with_routes(filler_routes(8))
  plot_at_full(tab, long_plot)
  tab.click("Save and compare")
  expect notices(tab) == ["Eight routes are saved already. Remove one to make room."]
  expect tab.count(css(chart)) == 1 and figures(tab) == ["380.1 t", "82 h", "236.3 pts"]

  tab.click("Remove C")
  expect notices(tab).has("Removed route C.")
  tab.click("Save and compare")
  expect tab.count(css(chart)) == 0 and card(tab, "C", "dd") == "380.1 t / 82 h / 236.3 pts"
  tab.click("Undo")
  expect notices(tab).has("The Long Crossing has no room for the old route C. Remove one first.")
}

test "the graph is of a plot as far as it goes, and only a route has a report under the time" {
  set_time_limit(120s)
  tab = open_planner()
  save_corner(tab, "time")
  tab.click("Plot your own")
  for (cells, meters) in [(long_plot[..2], "3.3"), (long_plot[2..], "5.9")] {
    steer_through(tab, "Full", cells)
    expect graph(tab) == "The waves that the ship meets, up to {meters} meters"
    expect tab.count(css(".moment .report")) == 0
    tab.type("Hour", "22")
    expect tab.texts(css(".moment span")) == ["Mon 22:00"]
  }

  tab.click("Open A")
  tab.type("Hour", "22")
  expect graph(tab) == "The waves that the ship meets, up to 5.8 meters"
  expect tab.texts(css(".moment .report")) == ["20.0 kn in 1.4 m waves"]
}

type PlotStep = steer | pause | take_back | discard | reload | choose(Voyage) | change_tabs

fn drawn_steps(seed: Int) -> List<PlotStep> {
  var kinds: List<PlotStep> = [:steer, :steer, :pause, :take_back, :discard, :reload, :change_tabs]
  for voyage in Voyage.all { kinds.push(:choose(voyage)) }
  var rng = random.new(seed)
  List.filled_by(60, _ => kinds[rng.below(kinds.size)])
}

test "each voyage's plot changes only by what's done to it, in any tab" {
  set_time_limit(480s)
  tabs = [open_tab("/"), open_tab("/")]

  // How many hours each step of each voyage's plot takes.
  var plots = Map<Voyage, List<Int>>(), voyage = Voyage.crossing, in_use = 0
  for step in drawn_steps(each(0..4)) {
    tab = tabs[in_use]
    if step is :steer | :pause and not plots.has(voyage) { tab.click("Plot your own") }
    match step {
      :steer => {
        // Out of port and back again, which keeps the ship clear of the storms.
        edit hours = plots.get_or_insert(voyage, [])
        is_outward = hours.count(it => it == 4) % 2 == 0
        tab.press_in(css(chart), if is_outward == (voyage is :straits) { "left" } else { "right" })
        tab.press("enter")
        hours.push(4)
      }
      :pause => {
        tab.click("Wait 3 hours")
        plots.get_or_insert(voyage, []).push(3)
      }
      :take_back => if edit plots.get(voyage) is some(hours) and hours.pop() is not none {
        tab.click("Take back")
      }
      :discard => if plots.swap_remove(voyage) is not none { tab.click("Discard") }
      :reload => tab.reload()
      :choose(other) => {
        tab.type("Voyage", other.label)
        voyage = other
      }
      :change_tabs => in_use = 1 - in_use
    }

    expect plot_hours(tabs[in_use]) == plots.get(voyage).map(hours => "{hours.sum()} h")
  }
}

test "after any step, the chart has the weather of the hour that the advice names" {
  set_time_limit(480s)
  tab = start_plotting()
  var rng = random.new(each(0..2))
  for _ in 0..40 {
    match rng.below(11) {
      0..=2 => tab.press_in(css(chart), ["right", "right", "up", "down"][rng.below(4)])
      3 => tab.press_in(css(chart), "enter")
      4 | 5 => tab.click(["Slow", "Cruise", "Full", "Wait 3 hours"][rng.below(4)])
      6 => tab.type("Wave limit", ["2 m", "7 m"][rng.below(2)])
      7 => tab.type("Storm", ["18 hours early", "18 hours late"][rng.below(2)])
      8 => tab.type("Voyage", Voyage.all[rng.below(2)].label)
      9 => tab.type("Storm margin", ["None", "18 hours"][rng.below(2)])
      else => tab.reload()
    }

    if tab.count(css(chart)) == 0 { tab.click("Plot your own") }
    says = advice(tab)
    if says.ends_with(":00.") { expect says.ends_with("{tab.texts(css(".now"))[0]}.") }
  }
}

test "a finished plot is kept for as long as its route can't be stored" {
  set_time_limit(120s)
  tab = start_plotting()
  steer_through(tab, "Full", [(12, 15), (17, 15), (19, 7), (27, 7)])
  tab.set_storage_full(true)
  for _ in 0..2 {
    tab.click("Save and compare")
    expect tab.count(css(chart)) == 1
  }

  tab.set_storage_full(false)
  tab.click("Save and compare")
  tab.reload()
  expect tab.texts(css(".saved .origin")) == ["Plotted by hand"] and tab.count(css(chart)) == 0
}
