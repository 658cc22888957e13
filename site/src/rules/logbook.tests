fn waits(count: Int) -> Entry { Entry { orders: List.filled(count, Order.wait) } }

test "each route gets the first free letter, until there are none" {
  var book = Logbook()
  for i, letter in Letter.all { expect book.add(waits(i)) == :added(letter) }
  expect book.add(waits(99)) == :full
  expect book.add(waits(2)) == :already_there(:c)
  book.remove(waits(2).orders)
  expect book.add(waits(99)) == :added(:c)
}

test "an entry that's put back has its old letter, unless another has taken it" {
  var book = Logbook()
  expect book.add(Entry { ..waits(1), letter: :d }) == :added(:d)
  expect book.add(Entry { ..waits(2), letter: :d }) == :added(:a)
}
