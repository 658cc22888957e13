// The heavy work, which runs as Wasm in a worker.
import ./rules/network { Network }
import ./rules/order { Order }
import ./rules/score { Balance }
import ./rules/sea { Sea }
import ./rules/search { best_route }

export fn prepare(take sea: Sea) -> Network { Network(sea) }

export fn best_orders(network: Network, balance: Balance) -> List<Order>? {
  best_route(network, balance).map(route => route.orders())
}
