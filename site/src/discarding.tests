import random
import test_tabs { css, wait }
import ./page_steps {
  figures, notices, open_planner, plot_hours, plot_line, plot_waits, steer_through,
}
import ./world/voyages { Voyage }

with test_tabs

test "Undo puts a discarded plot back with its steps, but never over another plot" {
  set_time_limit(120s)
  tab = open_planner()
  tab.click("Plot your own")
  steer_through(tab, "Cruise", [(8, 14), (16, 15)])
  tab.click("Discard")
  expect tab.is_visible("Undo")
  tab.click("Undo")
  expect figures(tab) == ["111.4 t", "63 h", "56.2 pts"] and tab.value("Hour") == "63"
  tab.click("Take back")
  expect plot_line(tab).ends_with(" 340,580")
  at_first_mark = figures(tab)

  tab.click("Discard")
  plot_waits(tab, 1)
  tab.click("Undo")
  expect plot_hours(tab) == "3 h" and tab.has_text(css(".toast"), "has another plot")
  tab.click("Take back")
  tab.click("Put it back")
  expect figures(tab) == at_first_mark and "{tab.value("Hour")} h" == plot_hours(tab)
  expect tab.count(css(".toast")) == 0
}

test "each notice counts the steps of its own plot" {
  set_time_limit(120s)
  tab = open_planner()
  plot_waits(tab, 2)
  tab.click("Discard")
  expect notices(tab) == ["Discarded a plot of 2 steps."]
  plot_waits(tab, 1)
  tab.click("Undo")
  offer = "The Long Crossing has another plot. Save or discard it to make room for the old plot of 2 steps."
  expect notices(tab) == [offer]
  tab.click("Discard")
  expect notices(tab) == ["Discarded a plot of 1 step.", offer]
  tab.click("Put it back")
  expect figures(tab) == ["2.2 t", "6 h", "0.0 pts"]
}

test "Undo puts a plot back in its own voyage" {
  set_time_limit(120s)
  tab = open_planner()
  plot_waits(tab, 2)
  tab.click("Discard")
  tab.type("Voyage", "Two Sisters")
  plot_waits(tab, 1)
  tab.click("Undo")
  expect plot_hours(tab) == "3 h" and tab.count(css(".toast")) == 0
  tab.type("Voyage", "The Long Crossing")
  tab.reload()
  expect plot_hours(tab) == "6 h"
}

test "a plot that another is in the way of stays on offer, until it's dismissed or a reload" {
  set_time_limit(120s)
  tab = open_planner()
  plot_waits(tab, 2)
  tab.click("Discard")

  // This begins as the old plot did, and is in another tab.
  plot_waits(open_planner(), 1)
  tab.click("Undo")
  wait(1m)
  tab.click("Put it back")
  expect plot_hours(tab) == "3 h" and tab.is_visible("Put it back")
  if each(true, false) { tab.click("Dismiss") } else { tab.reload() }
  tab.click("Take back")
  expect plot_hours(tab) == "0 h" and tab.count(css(".toast")) == 0
}

test "an offer doesn't hide the buttons that would make room for it" {
  set_time_limit(120s)
  tab = open_planner()
  plot_waits(tab, 1)
  tab.click("Discard")
  plot_waits(tab, 1)
  tab.click("Undo")
  for width in [900, 1280, 1920] {
    tab.resize(width, 800)
    expect not tab.bounding_box(css(".toast")).overlaps(tab.bounding_box(css(".plotting")))
  }
}

test "on a wide screen, an offer is clear of the hour sliders and every other control" {
  set_time_limit(120s)
  tab = open_planner()
  tab.click("Save this route")
  plot_waits(tab, 1)
  tab.click("Discard")
  plot_waits(tab, 1)
  tab.click("Undo")
  tab.click("Take back")
  tab.click("Discard")
  for margin in ["None", "18 hours"] {
    tab.type("Storm margin", margin)
    for (width, height) in [(1366, 850), (1200, 700), (1920, 1080)] {
      tab.resize(width, height)
      offer = tab.bounding_box(css(".toast"))
      for controls in [".timeline", ".shelf > header", ".settings", ".plot-button", ".helm"] {
        expect not offer.overlaps(tab.bounding_box(css(controls)))
      }
    }
  }
}

test "discarding a plot that has no steps offers nothing" {
  tab = open_planner()
  plot_waits(tab, 0)
  tab.click("Discard")
  expect plot_hours(tab) is none and tab.count(css(".toast")) == 0
}

test "every plot that has steps is in its voyage, or on offer" {
  set_time_limit(120s)
  tab = open_planner()

  // Each plot is a number of waits. The oldest offer is first here, and its toast is last.
  var plots = Map<Voyage, Int>(), offers = List<(Voyage, Int)>(), voyage = Voyage.crossing
  var rng = random.new(each(0..3))
  for _ in 0..40 {
    match rng.below(9) {
      0..=2 => {
        if not plots.has(voyage) { tab.click("Plot your own") }
        tab.click("Wait 3 hours")
        plots.get_or_insert(voyage, 0) += 1
      }
      3 => if edit plots.get(voyage) is some(waits) and waits > 0 {
        tab.click("Take back")
        waits -= 1
      }
      4 | 5 => if plots.swap_remove(voyage) is some(waits) {
        tab.click("Discard")
        if waits > 0 { offers.push((voyage, waits)) }
      }
      6 | 7 => if not offers.is_empty() {
        at = rng.below(offers.size)
        tab.click(css(".toast:nth-last-of-type({at + 1}) button:not([aria-label])"))
        (its_voyage, waits) = offers.remove(at)
        if (plots.get(its_voyage) else 0) == 0 {
          plots[its_voyage] = waits
        } else {
          offers.push((its_voyage, waits))
        }
      }
      else => {
        voyage = Voyage.all[rng.below(2)]
        tab.type("Voyage", voyage.label)
      }
    }

    expect plot_hours(tab) == plots.get(voyage).map(waits => "{waits * 3} h")
    expect tab.count(css(".toast")) == offers.size
  }
}
