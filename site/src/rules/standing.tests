import ./order { Order }
import ./region { Region }
import ./route { sail }
import ./score { even }
import ./test_seas { add_waves, flat_sea }

const slow = Order.steam(:e, :slow)
const full = Order.steam(:e, :full)

fn sailed(orders: [Order]) -> Route {
  var sea = flat_sea()
  add_waves(edit sea, 2, 5, 40)
  sail(sea, orders) else panic("the way is clear")
}

test "dawdling in rough water is beaten by leaving at once, but not by hurrying" {
  (dawdling, prompt) = (sailed([:wait, slow, slow, slow, slow]), sailed([slow, slow, slow, slow]))
  hurried = sailed([full, full, full, full])
  found = [
    Finding { route: hurried, found_at: even, region: Region() },
    Finding { route: prompt, found_at: even, region: Region() },
  ]
  expect beaten_by(dawdling.score, [some(dawdling), none, some(hurried)], []) is none
  expect beaten_by(dawdling.score, [some(dawdling), none, some(prompt)], found) == :saved(2)
  expect beaten_by(dawdling.score, [some(dawdling)], found) == :found(1)
  expect beaten_by(prompt.score, [some(dawdling), some(prompt)], found) is none
}
