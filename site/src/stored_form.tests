// The text that today's page stores. It's written by hand, so that it can't follow a change to the
// page's types.
import json
import test_tabs { open_tab }
import ./page_steps { card, figures, letters, open_planner, plot_line }
import ./rules/order { Heading, Pace }
import ./stored/logbook { Letter }

with test_tabs

fn legs_at_full(headings: Str) -> Text {
  headings.words().map(heading => `{"steam":["` + heading + `","full"]}`).list().join(",")
}

// The route at the point of a new page.
fn routes_text(letter: Str) -> Text {
  `{"by_voyage":[["crossing",{"entries":[{"letter":"`
    + letter
    + `","orders":[`
    + legs_at_full("ene ene ene e ene ene ene e e e e e e ese ese ese")
    + `],"balance":{"fuel":20,"time":55,"calm":25}}]}]]}`
}

// A leg due east, and then a wait.
const plots_text =
  `{"by_voyage":[["crossing",[[{"steam":["e","cruise"]}],[{"steam":["e","cruise"]},"wait"]]]]}`

const conditions_text = `{"voyage":"crossing","limit":5,"timing":"on_time","margin":6}`

test "the page stores its routes, plots and conditions as this text" {
  set_time_limit(120s)
  tab = open_planner()
  for control in ["Save this route", "Plot your own"] { tab.click(control) }
  for key in ["right", "enter"] { tab.press(key) }
  tab.click("Wait 3 hours")
  tab.type("Wave limit", "5 m")
  tab.type("Storm margin", "6 hours")
  expect tab.stored(:unsent, "logbooks") == routes_text("a")
  expect tab.stored(:unsent, "plots") == plots_text
  expect tab.stored(:local, "conditions") == conditions_text
}

test "the page opens its routes, plots and conditions from this text" {
  tab = open_tab("/")
  tab.store(:unsent, "logbooks", routes_text("f"))
  tab.store(:unsent, "plots", plots_text)
  tab.store(:local, "conditions", conditions_text)
  tab.reload()
  expect letters(tab) == ["F"] and card(tab, "F", ".origin") == "20% fuel, 55% time, 25% calm"
  expect card(tab, "F", "dd") == "338.6 t / 84 h / 53.4 pts"
  expect plot_line(tab) == "100,420 140,420 140,420" and figures(tab)[1] == "7 h"
  expect (tab.value("Wave limit"), tab.value("Storm margin")) == ("5", "6")
}

test "every heading, pace and letter keeps its stored name" {
  expect Heading.all.map(it => json.encode(it)).join(",")
    == `"n","nne","ne","ene","e","ese","se","sse","s","ssw","sw","wsw","w","wnw","nw","nnw"`
  expect Pace.all.map(it => json.encode(it)).join(",") == `"slow","cruise","full"`
  expect Letter.all.map(it => json.encode(it)).join(",") == `"a","b","c","d","e","f","g","h"`
}
