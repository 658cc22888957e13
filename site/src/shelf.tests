// Saved routes on the shelf: playing them, what beats them, and removing them.
import random
import test_tabs { BrowserTab, becomes_true, css, wait }
import ./page_steps {
  attribute, figures, go_all_for, letters, numbers, off_center, open_planner, place_of, save_corner,
  wait_for_search,
}
import ./rules/network { Network }
import ./rules/order { Heading, Order }
import ./rules/score { Balance }
import ./rules/search { best_route }
import ./storage_steps { filler_routes, open_with_routes }
import ./stored/logbook { Entry, Letter, Logbook }
import ./world/conditions { Conditions }

with test_tabs

// The fastest route on the first voyage, but for its last two legs, which are both due east.
const most_of_the_way = "ene ene ene e ene e e e e e e e ese e e e e e"

fn entry(letter: Letter, headings: Str) -> Entry {
  orders = headings.words().list().map(name => {
    Order.steam(Heading.from_name(name) else panic("{name} isn't a heading"), :full)
  })

  Entry { letter, orders }
}

fn entry_found_at(balance: Balance) -> Entry {
  best = best_route(Network(Conditions {}.sea()), balance) else panic("the ocean can be crossed")
  Entry { orders: best.orders(), balance }
}

fn measures(tab: BrowserTab, letter: Str) -> List<F64> {
  numbers(tab.texts(css("[aria-label='Route {letter}'] dd")))
}

fn expect_clocks(tab: BrowserTab, hour: Text, time: Text) {
  expect tab.texts(css(".now, .shelf-time")) == [time, time]
  for slider in ["Hour", "Hour for the saved routes"] {
    expect tab.value(slider) == hour and tab.attribute(slider, "aria-valuetext") == time
  }
}

test "a saved route keeps its figures and its line, once, and after a reload" {
  tab = open_planner()
  expect tab.count(css(".empty-shelf")) == 1
  (shown, line) = (figures(tab), attribute(tab, ".chosen .track", "points"))
  tab.double_click("Save this route")
  expect tab.is_visible("Saved as A") and letters(tab) == ["A"]
  go_all_for(tab, "fuel")
  expect tab.is_visible("Save this route")
  tab.reload()
  expect tab.count(css(".empty-shelf")) == 0
  expect tab.texts(css(".saved .origin")) == ["20% fuel, 55% time, 25% calm"]
  expect tab.texts(css(".saved dd")) == shown
  expect attribute(tab, ".saved .track", "points") == line
  expect attribute(tab, ".saved-line", "points") == line
}

test "saved routes play side by side, each at its own speed" {
  tab = open_planner()
  for measure in ["time", "fuel"] { save_corner(tab, measure) }
  tab.type("Hour for the saved routes", "7")
  expect attribute(tab, "[aria-label='Route A'] .ship", "transform")
    .starts_with("translate(180,380)")
  expect numbers(tab.texts(css(".saved .report"))).map(knots => knots > 15.0) == [true, false]
  tab.set_frame_rate(5)
  tab.click("Play side by side")
  wait(7s)
  tab.click("Pause them")
  expect attribute(tab, "[aria-label='Route A'] .ship", "transform")
    .starts_with("translate(1100,300)")
  expect tab.texts(css(".saved .report")).map(text => text == "In port") == [true, false]
  expect tab.attribute(css(".token", text: "A"), "transform") == "translate(1100,300)"
}

test "the shelf's slider and button work the same clock as the main chart's" {
  set_time_limit(120s)
  tab = open_planner()
  save_corner(tab, "time")
  tab.type("Hour for the saved routes", "57")
  expect_clocks(tab, "57", "Wed 09:00")
  tab.set_frame_rate(5)
  tab.click("Play side by side")
  expect tab.is_visible("Pause") and tab.is_visible("Pause them")
  tab.type("Hour", "10")
  expect_clocks(tab, "10", "Mon 10:00")
  expect tab.is_visible("Play") and tab.is_visible("Play side by side")
}

test "a route that another beats is marked, with what the other saves" {
  tab = open_with_routes([entry(:a, "{most_of_the_way} ne se"), entry(:b, "{most_of_the_way} e e")])
  (detour, direct) = (measures(tab, "A"), measures(tab, "B"))
  (fuel, roughness) = ((detour[0] - direct[0]).to_fixed(1), (detour[2] - direct[2]).to_fixed(1))
  go_all_for(tab, "time")
  expect tab.texts(css(".standing")) == [
    "Beaten by B which saves {fuel} t, 2 h and {roughness} pts.",
    "It's the best at some balance, so nothing beats it.",
  ]
  expect tab.texts(css(".pin")) == ["B"]
  expect tab.texts(css(".beaten .letter")) == ["A"]
}

test "the winner is named by its own letter, whatever order the routes were saved in" {
  tab = open_with_routes([
    entry(:f, "{most_of_the_way} e e"),
    entry(:a, "w"),
    entry(:c, "{most_of_the_way} ne se"),
  ])
  expect letters(tab) == ["A", "C", "F"] and tab.texts(css(".beaten .letter")) == ["C"]
  expect tab.texts(css(".beaten .badge")) == ["Beaten by F"]
  tab.click("Remove F")
  expect not tab.has_text(css(".shelf"), "Beaten by F")
}

test "a saved route is marked once a later search finds a route that beats it" {
  set_time_limit(120s)
  best = best_route(Network(Conditions {}.sea()), off_center) else panic("the ocean can be crossed")
  var dawdling = best.orders()
  dawdling.insert(dawdling.size - 1, :wait)
  tab = open_with_routes([Entry { orders: dawdling }])
  expect letters(tab) == ["A"] and tab.count(css(".beaten")) == 0
  expect becomes_true(4s, () => tab.texts(css(".beaten .letter")) == ["A"])

  // None of the first few routes that the page finds beats it.
  rival = tab.texts(css(".beaten .badge"))[0].replace("Beaten by route ", "").to_int()
    else panic("not a number")
  expect rival > 4
}

test "a route that was marked as beaten is marked again after a reload" {
  set_time_limit(120s)
  tab = open_with_routes([entry_found_at(Balance { fuel: 2, time: 1, calm: 7 })])
  tab.type("Storm", "18 hours late")
  wait_for_search(tab)
  tab.click("Chart the rest")
  expect becomes_true(20s, () => tab.texts(css(".beaten .letter")) == ["A"])
  tab.reload()
  expect becomes_true(20s, () => tab.texts(css(".beaten .letter")) == ["A"])
}

test "a route that's saved after the searches have stopped sets them off again" {
  set_time_limit(120s)
  tab = open_planner()
  tab.type("Storm", "18 hours late")
  wait(10s)
  _ = open_with_routes([entry_found_at(Balance { fuel: 2, time: 1, calm: 7 })])
  expect becomes_true(20s, () => tab.texts(css(".beaten .letter")) == ["A"])
}

test "left alone, the page marks and pins the same saved routes as charting everything does" {
  set_time_limit(120s)
  network = Network(Conditions { limit: 3 }.sea())
  var logbook = Logbook(), rng = random.new(1)
  while logbook.entries.size < 8 {
    balance = Balance { fuel: rng.below(100), time: rng.below(100), calm: 1 + rng.below(100) }
    best = best_route(network, balance) else panic("the ocean can be crossed")
    _ = logbook.add(Entry { orders: best.orders(), balance })
  }

  tab = open_with_routes(logbook.entries)
  tab.type("Wave limit", "4 m")
  tab.type("Storm", each("18 hours early", "As forecast", "18 hours late"))
  wait(30s)
  (marked, pinned) = (tab.texts(css(".beaten .letter")), tab.texts(css(".pin")))
  if not tab.is_disabled("Chart the rest") { tab.click("Chart the rest") }
  wait(30s)
  expect tab.has_text(css(".progress"), "100% charted")
  expect marked == tab.texts(css(".beaten .letter")) and pinned == tab.texts(css(".pin"))
}

test "a route from the triangle can beat a saved one, and can be shown" {
  tab = open_with_routes([entry(:a, "{most_of_the_way} ne se")])
  go_all_for(tab, "time")
  go_all_for(tab, "calm")
  expect tab.has_text(css(".standing"), "Beaten by route")
  tab.click(css(".standing button"))
  rival = numbers(figures(tab))
  for i, own in measures(tab, "A") { expect rival[i] < own }
}

test "a saved route that a lower limit rules out isn't sailed until the limit is raised" {
  set_time_limit(120s)
  tab = open_with_routes([entry(:a, "{most_of_the_way} e e")])
  tab.type("Wave limit", "5 m")
  expect tab.has_text(css(".standing"), "Can't be sailed It would meet 5.")
  expect tab.count(css(".saved .track, .saved .ship, .saved dd, .saved-line, .token")) == 0
  tab.type("Wave limit", "6 m")
  expect tab.texts(css(".saved dd")) == ["358.9 t", "80 h", "230.3 pts"]
}

test "a saved route is judged again when the storm's timing changes" {
  tab = open_with_routes([entry(:a, "{most_of_the_way} e e")])
  on_time = measures(tab, "A")
  tab.type("Storm", "18 hours late")
  expect measures(tab, "A")[1] == on_time[1] and measures(tab, "A")[2] < on_time[2]
}

test "stored orders that cross land, or stop short, are never sailed" {
  tab = open_with_routes([entry(:a, "w w"), entry(:b, "e"), entry(:c, "")])
  expect tab.texts(css(".standing")) == [
    "Can't be sailed It would come too close to land.",
    "Can't be sailed It doesn't end in port.",
    "Can't be sailed It doesn't end in port.",
  ]
}

test "Undo puts a route back in its own voyage, under its own letter" {
  set_time_limit(120s)
  tab = open_with_routes([entry(:c, "{most_of_the_way} e e")])
  tab.click("Remove C")
  expect letters(tab).is_empty()
  tab.type("Voyage", "Two Sisters")
  tab.click("Undo")
  expect letters(tab).is_empty()
  tab.type("Voyage", "The Long Crossing")
  expect letters(tab) == ["C"]
}

fn open_with_many(count: Int) -> BrowserTab {
  tab = open_with_routes(filler_routes(count))
  wait_for_search(tab)
  tab
}

test "a route that Undo has no room for can be put back once there is some" {
  tab = open_with_many(8)
  line = attribute(tab, "[aria-label='Route C'] .stopped", "points")
  tab.click("Remove C")
  tab.click("Save this route")
  tab.click("Undo")
  wait(1m)
  expect tab.is_visible("Put it back")
  tab.click("Remove C")
  tab.click("Put it back")
  expect attribute(tab, "[aria-label='Route C'] .stopped", "points") == line
}

test "every route that Undo was pressed for is on the shelf, or still on offer" {
  (count, removed, added) = (each(7, 8), each(1, 2), each(0..3))
  tab = open_with_many(count)
  for letter in Letter.all[..removed] { tab.click("Remove {letter.text}") }
  for measure in ["time", "fuel"][..added] { save_corner(tab, measure) }
  wanted = letters(tab).size + removed
  for _ in 0..removed { tab.click(css(".toast:last-of-type button", text: "Undo")) }
  expect letters(tab).size == min(wanted, 8)
  expect letters(tab).size + tab.count(css("button", text: "Put it back")) == wanted
}

test "a ninth route is refused, with the reason" {
  tab = open_with_many(8)
  tab.click("Save this route")
  expect tab.has_text(css(".toast"), "Eight routes are saved already") and letters(tab).size == 8
}

test "two tabs save into the same list" {
  (first, second) = (open_planner(), open_planner())
  go_all_for(second, "time")
  first.click("Save this route")
  second.click("Save this route")
  expect letters(first) == ["A", "B"] and second.is_visible("Saved as B")
}

test "a route that ties on time is beaten on the other two measures" {
  // This takes the same legs as the fastest route in another order, and so as many hours.
  tab = open_with_routes([entry(:a, "ene ene ene e ene e e e e e e e e e e e e e e ese")])
  go_all_for(tab, "time")
  expect measures(tab, "A")[1] == 80.0 and tab.texts(css(".beaten .letter")) == ["A"]
}

test "for a route that's neither beaten nor the best at some balance, the page looks further" {
  set_time_limit(120s)

  // This is the fastest route, but with its last leg at Cruise.
  var eased = entry(:a, "{most_of_the_way} e")
  eased.orders.push(:steam(:e, :cruise))
  tab = open_with_routes([eased])
  go_all_for(tab, "time")
  expect measures(tab, "A")[1] == 81.0 and tab.count(css(".beaten, .pin")) == 0
  expect tab.texts(css(".standing")) == ["No route found so far beats it. Looking…"]
  wait(30s)
  expect tab.texts(css(".standing")) == ["No route in the triangle beats it."]
}

test "a saved route's letter is in the region that gives that route" {
  set_time_limit(120s)
  tab = open_planner()
  wait(1s)
  tab.click("Save this route")
  go_all_for(tab, "fuel")
  pin = place_of(tab, ".pin")
  tab.point_at(css(".balances"), pin.x, pin.y)
  tab.pointer_down()
  expect tab.is_visible("Saved as A")
}
