// Steps and questions that the page's tests share.
import test_tabs { BrowserTab, becomes_true, css, open_tab }
import ./drawing/shapes { Point }
import ./rules/score { Balance, Score }

pub fn open_planner() -> BrowserTab {
  tab = open_tab("/")
  wait_for_search(tab)
  tab
}

pub fn wait_for_search(tab: BrowserTab) {
  expect becomes_true(5s, () => tab.texts(css(".verdict")) == ["Best at this balance"])
}

pub fn go_all_for(tab: BrowserTab, measure: Str) {
  tab.click("All for {measure}")
  wait_for_search(tab)
}

pub fn save_corner(tab: BrowserTab, measure: Str) {
  go_all_for(tab, measure)
  tab.click("Save this route")
}

pub fn chart_the_rest(tab: BrowserTab) {
  tab.click("Chart the rest")
  expect becomes_true(40s, () => tab.has_text(css(".progress"), "100% charted"))
}

pub fn dismiss_any_notice(tab: BrowserTab) {
  while tab.count(css(".toast")) > 0 {
    tab.click(css(".toast:last-of-type [aria-label='Dismiss']"))
  }

  if tab.count("Dismiss") > 0 { tab.click("Dismiss") }
}

// The words of each toast, without its buttons.
pub fn notices(tab: BrowserTab) -> List<Text> { tab.texts(css(".toast > span")) }

pub fn figures(tab: BrowserTab) -> List<Text> { tab.texts(css(".choice dd")) }

// The number that each text begins with, such as the 358.9 of "358.9 t".
pub fn numbers(texts: [Text]) -> List<F64> {
  texts.map(text => text.cut(' ').0.to_float() else panic("{text} doesn't begin with a number"))
}

// How `figures` should read for a route with these measures.
pub fn figures_for(score: Score) -> List<Text> {
  (fuel, roughness) = (F64(score.fuel) / 10.0, F64(score.roughness) / 10.0)
  ["{fuel.to_fixed(1)} t", "{score.hours} h", "{roughness.to_fixed(1)} pts"]
}

// Moves the point to 40% fuel, 40% time and 20% calm, where no search goes by itself.
pub fn go_off_center(tab: BrowserTab) {
  tab.point_at(css(".balances"), 162.8, 207.2)
  tab.pointer_down()
  tab.pointer_up()
}

pub const off_center = Balance { fuel: 2, time: 2, calm: 1 }

pub fn percents(tab: BrowserTab) -> List<Text> { tab.texts(css(".corner")) }

pub fn attribute(tab: BrowserTab, selector: Str, name: Str) -> Text {
  tab.attribute(css(selector), name) else panic("{selector} has no {name}")
}

// Reads a point that's written as "x,y".
pub fn point_in(text: Str) -> Point {
  (x, y) = text.cut(',')
  Point { x: x.to_float() else panic("no x"), y: y?.to_float() else panic("no y") }
}

// Where an element's `translate` puts it.
pub fn place_of(tab: BrowserTab, selector: Str) -> Point {
  point_in(attribute(tab, selector, "transform").replace("translate(", "").cut(')').0)
}

pub fn letters(tab: BrowserTab) -> List<Text> { tab.texts(css(".saved .letter")) }

pub fn point_at_cell(tab: BrowserTab, x: Int, y: Int) {
  tab.point_at(css(".plot-chart"), F64(x * 40 + 20), F64(y * 40 + 20))
}

pub fn steer_for(tab: BrowserTab, x: Int, y: Int) {
  point_at_cell(tab, x, y)
  tab.pointer_down()
  tab.pointer_up()
}

pub fn steer_through(tab: BrowserTab, pace: Str, cells: [(Int, Int)]) {
  tab.click(pace)
  for (x, y) in cells { steer_for(tab, x, y) }
}

pub fn plot_waits(tab: BrowserTab, count: Int) {
  tab.click("Plot your own")
  for _ in 0..count { tab.click("Wait 3 hours") }
}

pub fn plot_at_full(tab: BrowserTab, cells: [(Int, Int)]) {
  tab.click("Plot your own")
  steer_through(tab, "Full", cells)
}

pub fn save_plot(tab: BrowserTab, stretches: [(Str, List<(Int, Int)>)]) {
  tab.click("Plot your own")
  for (pace, cells) in stretches { steer_through(tab, pace, cells) }
  tab.click("Save and compare")
}

pub fn advice(tab: BrowserTab) -> Text { tab.texts(css(".advice")).join("") }

pub fn plot_line(tab: BrowserTab) -> Text { attribute(tab, ".plot .track", "points") }

// This is none unless a plot is showing.
pub fn plot_hours(tab: BrowserTab) -> Text? { tab.texts(css(".plotting dd")).get(1) }

pub fn card(tab: BrowserTab, letter: Str, part: Str) -> Text {
  tab.texts(css("[aria-label='Route {letter}'] {part}")).join(" / ")
}

// A column of the table at the foot of the page, counted from 1.
pub fn column(tab: BrowserTab, number: Int) -> List<Text> {
  tab.texts(css(".reference tbody td:nth-child({number})"))
}

pub fn plan(tab: BrowserTab) -> List<Text> {
  tab.texts(css(".reference tbody td")).chunks(8).map(cells => cells.join(" | "))
}

pub fn plan_title(tab: BrowserTab) -> Text { tab.texts(css(".plan-title")).join(" / ") }

// What the plan's stages add up to, written as `figures` has it.
pub fn plan_totals(tab: BrowserTab) -> List<Text> {
  hours = total(tab, 4).replace(".0", "")
  ["{total(tab, 7)} t", "{hours} h", "{total(tab, 8)} pts"]
}

fn total(tab: BrowserTab, number: Int) -> Text {
  var sum = 0.0
  for part in numbers(column(tab, number)) { sum += part }
  sum.to_fixed(1)
}
