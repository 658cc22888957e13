fn waits(count: Int) -> Entry { Entry { orders: List.filled(count, Order.wait) } }

test "each route gets the first free letter, until there are none" {
  var logbook = Logbook()
  for i, letter in Letter.all { expect logbook.add(waits(i)) == :added(letter) }
  expect logbook.add(waits(99)) == :full
  expect logbook.add(waits(2)) == :already_there(:c)
  logbook.remove(waits(2).orders)
  expect logbook.add(waits(99)) == :added(:c)
}

test "an entry that's put back has its old letter, unless another has taken it" {
  var logbook = Logbook()
  expect logbook.add(Entry { ..waits(1), letter: :d }) == :added(:d)
  expect logbook.add(Entry { ..waits(2), letter: :d }) == :added(:a)
}
