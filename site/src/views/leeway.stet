// How a route fares if the storm is early or late.
import ../rules/leeway { leeway, worst }
import ../rules/order { Order }
import ../rules/route { Route }
import ../state/settings
import ../wording { leeway_text, worst_text }

pub view SafeRange(orders: [Order]) {
  live range = leeway(settings.sea, orders)

  <p class="safe-range" class.unsafe={@range is none}>{leeway_text(@range)}</p>
}

pub view AtWorst(route: Route) {
  if settings.margin > 0 {
    <p class="worst">{worst_text(worst(settings.sea, route))}</p>
  }
}
