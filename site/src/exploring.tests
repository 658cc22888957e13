import test_tabs { becomes_true, css, open_tab, wait }
import ./page_steps {
  attribute, figures, figures_for, go_all_for, go_off_center, numbers, off_center, open_planner,
  percents, point_in, wait_for_search,
}
import ./rules/sea { Cell }
import ./rules/network { Network }
import ./rules/search { best_route }
import ./world/conditions { Conditions }

with test_tabs

const triangle = ".balances"

test "the page shows the figures and the line of the best route at the point" {
  set_time_limit(120s)
  tab = open_planner()
  go_off_center(tab)
  wait_for_search(tab)
  expect percents(tab) == ["Time 40%", "Fuel 40%", "Calm 20%"]

  best = best_route(Network(Conditions {}.sea()), off_center) else panic("the ocean can be crossed")
  expect figures(tab) == figures_for(best.score)
  ends = best.legs.map(leg => "{leg.course.end().x * 40 + 20},{leg.course.end().y * 40 + 20}")
  expect attribute(tab, ".chosen .track", "points") == "100,420 {ends.join(" ")}"
}

test "each corner gives the least of its own measure" {
  tab = open_planner()
  var by_corner = List<List<F64>>()
  for measure in ["fuel", "time", "calm"] {
    go_all_for(tab, measure)
    by_corner.push(numbers(figures(tab)))
  }

  for own in 0..3 {
    for other in 0..3 {
      expect own == other or by_corner[own][own] < by_corner[other][own]
    }
  }
}

test "the point follows a drag, stops at the edge, and stays put once it's let go" {
  tab = open_planner()
  tab.point_at(css(triangle), 200.0, 175.0)
  expect percents(tab) == ["Time 55%", "Fuel 20%", "Calm 25%"]
  tab.pointer_down()
  expect percents(tab) == ["Time 50%", "Fuel 25%", "Calm 25%"]
  tab.point_at(css(triangle), 107.0, 380.0)
  expect percents(tab) == ["Time 0%", "Fuel 75%", "Calm 25%"]
  expect attribute(tab, ".marker", "transform") == "translate(107,336)"
  tab.pointer_up()
  tab.point_at(css(triangle), 200.0, 175.0)
  expect percents(tab) == ["Time 0%", "Fuel 75%", "Calm 25%"]
}

test "a touch that's interrupted lets go of the point" {
  tab = open_planner()
  tab.finger_down(css(triangle), 200.0, 175.0)
  tab.cancel_touch()
  tab.point_at(css(triangle), 107.0, 330.0)
  expect percents(tab) == ["Time 50%", "Fuel 25%", "Calm 25%"]
}

test "the arrow keys move the point" {
  tab = open_planner()
  tab.click("All for fuel")
  for _ in 0..5 { tab.press_in(css(triangle), "right") }
  expect percents(tab) == ["Time 0%", "Fuel 92%", "Calm 8%"]
  tab.press_in(css(triangle), "up")
  expect percents(tab) == ["Time 2%", "Fuel 91%", "Calm 7%"]
}

test "a place that the point only passed through lights up too" {
  set_time_limit(120s)
  tab = open_planner()
  wait(4s)
  lit = tab.count(css(".region.settled"))
  tab.point_at(css(triangle), 160.0, 310.0)
  tab.pointer_down()
  tab.point_at(css(triangle), 200.0, 14.0)
  tab.pointer_up()
  wait(2s)
  expect lit >= 4 and tab.count(css(".region.settled")) > lit
  expect tab.count(css(".thread")) == tab.count(css(".region.settled"))

  // Coming back needs no search.
  tab.point_at(css(triangle), 160.0, 310.0)
  tab.pointer_down()
  expect tab.count(css(".chosen-region")) == 1 and tab.is_visible("Best at this balance")
}

test "a route isn't called best, or outlined, until the searches have shown that it is" {
  set_time_limit(120s)
  tab = open_planner()
  go_off_center(tab)
  expect tab.texts(css(".verdict")) == ["Searching…"] and tab.count(css(".marker.searching")) == 1
  expect tab.count(css(".chosen-region")) == 0
  expect becomes_true(5s, () => tab.count(css(".chosen-region")) == 1)
  expect tab.is_visible("Best at this balance") and tab.count(css(".marker.searching")) == 0
}

test "a point that's moved while the forecast is being read is searched for" {
  tab = open_tab("/")
  tab.click("All for time")
  wait_for_search(tab)
  patient = open_planner()
  expect figures(tab) != figures(patient)
  go_all_for(patient, "time")
  expect figures(tab) == figures(patient)
}

test "the ship is where its route has it at that hour" {
  tab = open_planner()
  go_all_for(tab, "time")
  expect attribute(tab, ".chosen .track", "points").starts_with("100,420 180,380 260,340 ")

  // Each of those legs takes 7 hours at full speed, and heads 27 degrees north of east.
  tab.type("Hour", "10")
  expect attribute(tab, ".chosen .ship", "transform") == "translate(214.3,362.9) rotate(-27)"
  expect attribute(tab, ".chosen .wake", "points") == "100,420 180,380 214.3,362.9"
  expect tab.texts(css(".day-mark")) == ["Tue", "Wed", "Thu"]
  expect tab.attribute(css(".day-mark", text: "Tue"), "transform") == "translate(380,300)"
  tab.type("Hour", "100")
  expect attribute(tab, ".chosen .ship", "transform").starts_with("translate(1100,300)")
}

test "the graph and the report give the waves where the ship is at that hour" {
  tab = open_planner()
  go_all_for(tab, "time")

  // The fastest route's third day finds it heading due east, in the middle of a cell at this hour.
  tab.type("Hour", "49")
  expect attribute(tab, ".chosen .ship", "transform") == "translate(700,260) rotate(0)"
  waves = Conditions {}.sea().weather(Cell { x: 17, y: 6 }, 49).waves
  expect tab.texts(css(".chart-panel .report")) == ["20.0 kn in {waves / 10}.{waves % 10} m waves"]

  steps = attribute(tab, ".chart-panel .profile .waves", "d").split('V').list()
  expect steps.size == 80 + 2 and steps[49 + 1] == "{100 - waves}h1"
  expect attribute(tab, ".chart-panel .profile .limit", "y1") == "30"

  // It has 5 long legs of 134 miles, and 15 short ones of 60.
  expect tab.texts(css(".summary")) == ["1,570 miles · waves to 5.8 m · arrives Thu 08:00"]
  tab.type("Hour", "80")
  expect tab.texts(css(".chart-panel .report")) == ["In port"]
}

fn area_of(points: Str) -> F64 {
  corners = points.words().list().map(pair => point_in(pair))
  var twice = 0.0
  for i, here in corners {
    next = corners[(i + 1) % corners.size]
    twice += here.x * next.y - here.y * next.x
  }

  twice.abs() / 2.0
}

test "the patches tile the triangle, and those that are lit cover as much as the page says" {
  set_time_limit(120s)
  tab = open_planner()
  wait(4s)
  whole = area_of(attribute(tab, ".uncharted", "points"))
  found = tab.count(css(".region"))
  var covered = 0.0, lit = 0.0
  for index in 0..found {
    patch = ".region:nth-of-type({index + 2})"
    share = area_of(attribute(tab, patch, "points")) / whole
    covered += share
    if attribute(tab, patch, "class").contains("settled") { lit += share }
  }

  // Corners are drawn to a tenth of a unit.
  expect covered.is_near(1.0, 0.002)
  expect tab.texts(css(".progress span"))
    == ["{found} routes found · {(lit * 100.0).floor()}% charted"]
}
