import ./test_seas { add_land, flat_sea }

test "the orders end at the cell that was asked for" (from: (i8, i8), to: (i8, i8), pace: Pace) {
  var here = Cell { x: from.0, y: from.1 }
  target = Cell { x: to.0, y: to.1 }
  for order in orders_toward(here, target, pace) { here = order.end_from(here) }
  expect here == target
}

test "a line that fits a heading keeps to it" {
  orders = orders_toward(Cell { x: 0, y: 3 }, Cell { x: 6, y: 0 }, :slow)
  expect orders == List.filled(3, Order.steam(:ene, :slow))
}

test "an attempt stops at an obstacle, or with none at the goal" {
  var sea = flat_sea()
  orders = orders_toward(sea.start, Cell { x: 9, y: 5 }, :full)
  add_land(edit sea, 7, 5)
  expect attempt(sea, orders).legs.size == 4 and attempt(sea, orders).obstacle is none
  add_land(edit sea, 4, 5)
  expect attempt(sea, orders).legs.size == 1 and attempt(sea, orders).obstacle == :land
}
