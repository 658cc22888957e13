import ../rules/network { Network }
import ../rules/score { only_calm, only_fuel, only_time }
import ../rules/search { best_route }
import ../world/conditions { Conditions }
import ../world/land { inland }
import ../world/voyages { Voyage }
import ./chart { cell_at }

test "the ship is never drawn ashore, or in waves over its limit" {
  set_time_limit(120s)
  voyage = Voyage.all[each(0..Voyage.all.size)]
  network = Network(Conditions { voyage, limit: 5 }.sea())
  for balance in [only_fuel, only_time, only_calm] {
    route = best_route(network, balance) else panic("each voyage has a route at this limit")
    for quarter in 0..route.score.hours * 4 {
      place = ship_place(route, F64(quarter) / 4.0)
      expect inland(voyage.ocean(), place.x / cell_size - 0.5, place.y / cell_size - 0.5) < 0.0
      expect network.sea.weather(cell_at(place), quarter / 4).waves <= 50
    }
  }
}
