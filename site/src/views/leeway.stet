// How a route fares if the storm is early or late.
import ../rules/leeway { leeway }
import ../rules/order { Order }
import ../state/voyage
import ../wording { leeway_text }

pub view SafeRange(orders: [Order]) {
  live range = leeway(voyage.sea, orders)

  <p class="safe-range" class.unsafe={@range is none}>{leeway_text(@range)}</p>
}
