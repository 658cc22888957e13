// The "Show" buttons, while most of the triangle is still to be charted.
import test_tabs { BrowserTab, becomes_true, css, role, wait }
import ./page_steps { card, figures, open_planner, save_plot }

with test_tabs

fn let_searches_stop() { wait(20s) }

fn heading_and_verdict(tab: BrowserTab) -> List<Text> { tab.texts(css(".choice header > *"))[1..] }

test "a card's Show button gives the route that beats it, and charting never changes that" {
  set_time_limit(240s)
  tab = open_planner()
  let_searches_stop()
  save_plot(tab, [("Full", [(10, 14), (16, 14), (19, 9), (27, 7)])])
  expect card(tab, "A", "dd") == "338.1 t / 90 h / 174.5 pts"
  tab.click("Show route 25")
  let_searches_stop()
  expect figures(tab) == ["320.5 t", "90 h", "25.7 pts"]
  expect heading_and_verdict(tab) == ["Route 25", "Best at this balance"]

  tab.click("Chart the rest")
  expect becomes_true(40s, () => {
    expect heading_and_verdict(tab) == ["Route 25", "Best at this balance"]
    tab.has_text(css(".progress"), "100% charted")
  })

  expect figures(tab) == ["320.5 t", "90 h", "25.7 pts"]
}

test "a Show button in the list gives its own route, though that route's patch is dim" {
  set_time_limit(240s)
  (number, shown) = each(
    (4, "266.3 t / 93 h / 420.1 pts"),
    (7, "361.4 t / 84 h / 41.9 pts"),
    (51, "368.8 t / 92 h / 4.9 pts"),
  )
  tab = open_planner()
  let_searches_stop()
  tab.click(role(:tab, "Routes found"))
  tab.click("Show {number}")
  let_searches_stop()
  expect heading_and_verdict(tab) == ["Route {number}", "Best at this balance"]
  expect figures(tab).join(" / ") == shown
}
