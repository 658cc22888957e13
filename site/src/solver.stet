// The heavy work, which runs as Wasm in a worker.
import ./rules/network { Network }
import ./rules/order { Order }
import ./rules/route { sail }
import ./rules/score { Balance }
import ./rules/sea { Sea }
import ./rules/search { best_route, is_best_of_all }

export fn prepare(take sea: Sea) -> Network {
  claim result.sea == sea

  Network(sea)
}

export fn best_orders(network: Network, balance: Balance) -> List<Order>? {
  // Only the orders leave the worker, and sailing them on the same sea gives the best route again.
  claim match result {
    some(orders) => is_best_of_all(network.sea, balance, sail(network.sea, orders))
    none => is_best_of_all(network.sea, balance, none)
  }

  best = try best_route(network, balance)
  best.orders()
}
