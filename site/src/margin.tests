// Planning for a storm that may come early or late.
import test_tabs { BrowserTab, becomes_true, css, open_tab, role }
import ./known_plots { long_plot }
import ./page_steps {
  advice, attribute, card, figures, go_all_for, open_planner, plot_at_full, plot_line, save_corner,
  save_plot, steer_for, wait_for_search,
}

with test_tabs

fn corner(tab: BrowserTab, measure: Str) -> Text {
  go_all_for(tab, measure)
  figures(tab).join(" / ")
}

test "a corner gives the best of the routes that are safe in every timing that counts" {
  set_time_limit(120s)
  (margin, storm, measure, best) = each(
    ("None", "As forecast", "time", "358.9 t / 80 h / 230.3 pts"),
    ("None", "As forecast", "fuel", "123.7 t / 159 h / 128.8 pts"),
    ("None", "18 hours late", "time", "331.2 t / 78 h / 86.1 pts"),
    ("6 hours", "As forecast", "time", "348.2 t / 82 h / 123.3 pts"),
    ("12 hours", "As forecast", "time", "348.2 t / 82 h / 123.3 pts"),
    ("18 hours", "As forecast", "time", "338.6 t / 84 h / 53.4 pts"),
    ("18 hours", "As forecast", "fuel", "124.7 t / 165 h / 54.5 pts"),
    ("6 hours", "18 hours early", "time", "388.4 t / 84 h / 281.4 pts"),
  )
  tab = open_tab("/")
  tab.type("Storm margin", margin)
  tab.type("Storm", storm)
  expect corner(tab, measure) == best
}

test "with no margin, the chosen route and its card say how far the storm may be off" {
  (storm, measure, range) = each(
    ("As forecast", "time", "Safe from 5 h early to 18 h late."),
    ("As forecast", "fuel", "Safe from 18 h early to 10 h late."),
    ("18 hours late", "time", "Not safe as forecast."),
  )
  tab = open_tab("/")
  tab.type("Storm", storm)
  save_corner(tab, measure)
  expect tab.texts(css(".safe-range")) == [range, range] and tab.count(css(".worst")) == 0
}

test "with a margin, the chosen route and its card give its worst too" {
  set_time_limit(120s)
  (margin, range, worst) = each(
    ("6 hours", "13 h early to 18 h late", "362.4 t, 199.6 pts and 5.5 m"),
    ("12 hours", "13 h early to 18 h late", "378.3 t, 322.2 pts and 6.7 m"),
    ("18 hours", "18 h early to 18 h late", "383.0 t, 313.7 pts and 6.0 m"),
  )
  tab = open_tab("/")
  tab.type("Storm margin", margin)
  save_corner(tab, "time")
  expect tab.texts(css(".safe-range")) == ["Safe from {range}.", "Safe from {range}."]
  expect tab.texts(css(".worst")) == ["At worst {worst} waves.", "At worst {worst} waves."]
}

test "a route's worst waves may be exactly at the limit" {
  tab = open_tab("/")
  tab.type("Storm margin", "18 hours")
  go_all_for(tab, "fuel")
  expect tab.has_text(css(".worst"), " and 7.0 m waves.")
}

test "raising the margin takes the routes that were found without it off the chart at once" {
  tab = open_planner()
  go_all_for(tab, "time")
  tab.type("Storm margin", "18 hours")
  expect tab.count(css(".track, .thread, .region")) == 0
  wait_for_search(tab)
  expect figures(tab) == ["338.6 t", "84 h", "53.4 pts"]
  tab.type("Storm margin", "None")
  expect figures(tab) == ["358.9 t", "80 h", "230.3 pts"]
}

test "a saved route that the margin rules out is kept, but isn't played and beats nothing" {
  set_time_limit(120s)
  tab = open_planner()
  save_corner(tab, "time")
  save_plot(tab, [("Full", long_plot)])
  expect card(tab, "B", "dd") == "380.1 t / 82 h / 236.3 pts"
  expect card(tab, "B", ".badge") == "Beaten by A"
  expect card(tab, "B", ".safe-range") == "Safe from 7 h early to 18 h late."
  (cards, line) =
    (tab.texts(css(".saved")), attribute(tab, "[aria-label='Route A'] .track", "points"))

  tab.type("Storm margin", "6 hours")
  expect card(tab, "A", ".standing")
    == "Can't be sailed If the storm is 6 hours early, it would meet 7.1 m waves on Tue 23:00."
  expect card(tab, "A", ".safe-range") == "Safe from 5 h early to 18 h late."
  expect card(tab, "A", ".worst") == "" and card(tab, "B", ".worst") != ""
  stopped = attribute(tab, ".stopped", "points")
  expect stopped != "" and stopped != line and line.starts_with(stopped)
  expect tab.texts(css(".token")) == ["B"] and tab.count(css(".saved .ship")) == 1
  expect card(tab, "B", "dd") == "380.1 t / 82 h / 236.3 pts"
  expect becomes_true(30s, () => card(tab, "B", ".badge").starts_with("Beaten by route "))

  tab.type("Storm margin", "18 hours")
  expect card(tab, "A", ".standing")
    == "Can't be sailed If the storm is 16 hours early, it would meet 7.2 m waves on Tue 14:00."
  tab.type("Storm margin", "None")
  expect tab.texts(css(".saved")) == cards
}

const through_the_straits: List<(Int, Int)> = [(16, 9), (14, 8), (2, 8)]
const five_hours_early = "If the storm is 5 hours early, it would meet 9.1 m waves on Tue 17:00."

fn open_straits() -> BrowserTab {
  tab = open_tab("/")
  tab.type("Voyage", "Three Straits")
  tab.type("Wave limit", "9 m")
  tab
}

test "a margin catches what lies between the three Storm settings" {
  set_time_limit(120s)
  tab = open_straits()
  save_plot(tab, [("Full", through_the_straits)])
  for storm in ["18 hours early", "18 hours late", "As forecast"] {
    tab.type("Storm", storm)
    expect tab.count(css(".saved .ship")) == 1
    expect card(tab, "A", ".safe-range") == "Safe from 1 h early to 18 h late."
  }

  expect card(tab, "A", "dd") == "401.3 t / 76 h / 433.9 pts"
  for margin in ["6 hours", "12 hours", "18 hours"] {
    tab.type("Storm margin", margin)
    expect card(tab, "A", ".standing") == "Can't be sailed {five_hours_early}"
  }

  expect corner(tab, "time") == "341.0 t / 86 h / 55.7 pts"
}

test "a plot refuses a step that the margin rules out, and is cut short when it's raised" {
  set_time_limit(120s)
  tab = open_straits()
  tab.type("Storm margin", "6 hours")
  plot_at_full(tab, through_the_straits)
  expect advice(tab) == five_hours_early and tab.is_disabled("Save and compare")
  expect plot_line(tab).ends_with(" 580,340")
  expect tab.texts(css(".now")) == ["Tue 17:00"]

  tab.type("Storm margin", "None")
  steer_for(tab, 2, 8)
  expect tab.is_enabled("Save and compare")
  tab.hover("Storm margin")
  tab.type("Storm margin", "12 hours")
  expect advice(tab)
    == "The plot was cut short, and its last step can't be sailed. {five_hours_early}"
  expect tab.texts(css(".now")) == ["Tue 17:00"] and tab.is_disabled("Save and compare")
}

test "with a margin, the measures still come from the timing that's showing" {
  set_time_limit(120s)
  tab = open_tab("/")
  tab.type("Storm margin", "18 hours")
  save_corner(tab, "time")
  for (storm, measures) in [
    ("18 hours early", "383.0 t / 84 h / 313.7 pts"),
    ("18 hours late", "318.2 t / 84 h / 9.4 pts"),
  ] {
    tab.type("Storm", storm)
    expect card(tab, "A", "dd") == measures
    expect card(tab, "A", ".worst") == "At worst 383.0 t, 313.7 pts and 6.0 m waves."
  }
}

fn squares(tab: BrowserTab, selector: Str) -> Int {
  attribute(tab, selector, "d").bytes.count(byte => byte == 'M')
}

test "every chart marks the cells that only the margin closes, and the page explains the mark" {
  set_time_limit(120s)
  tab = open_planner()
  tab.click("Save this route")
  tab.type("Hour", "52")
  for (margin, marked) in [("6 hours", 6), ("12 hours", 12), ("18 hours", 19), ("None", 0)] {
    tab.type("Storm margin", margin)
    for chart in [".main-chart", ".small-chart"] {
      expect squares(tab, "{chart} .closed") == 16
      expect squares(tab, "{chart} .margin-closed") == marked
    }

    expect tab.has_text(css(".legend"), "Closed only by the") == (marked > 0)
  }

  tab.click(role(:tab, "How it works"))
  expect tab.is_visible("The storm margin")
}

test "a margin that leaves no route suggests a smaller one, or a higher limit" {
  set_time_limit(120s)
  tab = open_tab("/")
  tab.type("Wave limit", "2 m")
  tab.type("Storm margin", "12 hours")

  // This is the middle of the triangle.
  tab.point_at(css(".balances"), 200.0, 228.67)
  tab.pointer_down()
  tab.pointer_up()
  wait_for_search(tab)
  expect tab.texts(css(".corner")) == ["Time 33%", "Fuel 34%", "Calm 33%"]
  expect figures(tab) == ["171.6 t", "168 h", "0.0 pts"]

  tab.type("Storm margin", "18 hours")
  expect becomes_true(2s, () => tab.has_text(css(".choice"), "a smaller margin or a higher limit"))
  expect tab.count(css(".track")) == 0
}

test "with a margin, nothing spills out of a phone's screen" {
  set_time_limit(120s)
  tab = open_planner()
  save_corner(tab, "time")
  tab.type("Storm margin", "18 hours")
  wait_for_search(tab)
  tab.click("Save this route")
  tab.click(role(:tab, "How it works"))
  for width in [320, 390, 620] {
    tab.resize(width, 800)
    expect not tab.overflows_horizontally(css("html"))
  }
}
