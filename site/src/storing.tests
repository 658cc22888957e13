// An adviser's routes and plots, while the browser's storage is full and once it has room again.
import test_tabs { BrowserTab, css }
import ./page_steps { figures, go_all_for, open_planner, steer_through }

with test_tabs

const time = "358.9 t / 80 h / 230.3 pts"
const fuel = "123.7 t / 159 h / 128.8 pts"
const calm = "166.7 t / 154 h / 0.0 pts"

fn dismiss_any_notice(tab: BrowserTab) {
  while tab.count("Dismiss") > 0 { tab.click("Dismiss") }
}

fn save_corner(tab: BrowserTab, measure: Str) {
  go_all_for(tab, measure)
  tab.click("Save this route")
}

// Each card's letter and figures.
fn shelf(tab: BrowserTab) -> List<Text> {
  tab.texts(css(".saved :is(.letter, dd)")).chunks(4).map(it => "{it[0]}: {it[1..].join(" / ")}")
}

fn marked(tab: BrowserTab) -> List<Text> {
  tab.texts(css(".saved .letter"))
    .filter(letter => tab.has_text(css("[aria-label='Route {letter}']"), "Not stored"))
}

fn says_plot_is_unstored(tab: BrowserTab) -> Bool {
  tab.has_text(css(".helm"), "The plot isn't stored")
}

test "a route that isn't stored stays on the shelf, and says so until it is" {
  set_time_limit(120s)
  tab = open_planner()
  tab.set_storage_full(true)
  for measure in ["time", "fuel"] {
    save_corner(tab, measure)
    dismiss_any_notice(tab)
  }

  expect shelf(tab) == ["A: {time}", "B: {fuel}"] and marked(tab) == ["A", "B"]
  expect tab.texts(css(".choice button")) == ["Not stored"]

  tab.set_storage_full(false)
  save_corner(tab, "calm")
  expect marked(tab).is_empty() and tab.texts(css(".choice button")) == ["Saved as C"]
  tab.reload()
  expect shelf(tab) == ["A: {time}", "B: {fuel}", "C: {calm}"]
}

test "a plot that isn't stored says so until it is" {
  set_time_limit(120s)
  tab = open_planner()
  tab.set_storage_full(true)
  tab.click("Plot your own")
  steer_through(tab, "Full", [(8, 7)])
  dismiss_any_notice(tab)
  expect figures(tab) == ["72.3 t", "21 h", "0.0 pts"] and says_plot_is_unstored(tab)

  tab.set_storage_full(false)
  steer_through(tab, "Full", [(12, 7)])
  expect not says_plot_is_unstored(tab)
  tab.reload()
  expect figures(tab) == ["123.0 t", "33 h", "3.4 pts"]
}
