// Why no route costs less than the search's note at the starting port. Each note is no more than
// any link from its stop plus the note where that link ends, and every leg of every passage is a
// link. So, going back from the goal, each note along a passage is a floor for the rest of it.
part of search

spec fn is_at_most(note: Cost?, weighted_cost: Int, plain_cost: Int) -> Bool {
  note is some(cost)
    and (cost.weighted < weighted_cost
      or (cost.weighted == weighted_cost and cost.plain <= plain_cost))
}

spec fn is_no_shortcut(note: Cost?, link: Link, balance: Balance, next: Cost?) -> Bool {
  if next is some(rest) {
    is_at_most(
      note,
      weighted(balance, link.fuel, link.hours, link.roughness) + rest.weighted,
      plain(link.fuel, link.hours, link.roughness) + rest.plain,
    )
  }
}

spec fn is_settled(network: Network, balance: Balance, to_go: [Cost?], stop: Size) -> Bool {
  require to_go.size == stop_count and stop < stop_count

  if cell_of(stop) == network.sea.goal { return is_at_most(to_go[stop], 0, 0) }
  every link in network.links[stop] { is_no_shortcut(to_go[stop], link, balance, to_go[link.to]) }
}

spec fn is_floor(note: Cost?, balance: Balance, legs: [Leg]) -> Bool {
  fuel = legs.sum(leg => leg.fuel)
  hours = legs.sum(leg => leg.course.order.hours())
  roughness = legs.sum(leg => leg.roughness)
  is_at_most(note, weighted(balance, fuel, hours, roughness), plain(fuel, hours, roughness))
}

proof fn could_have_got_there(sea: Sea, legs: [Leg], at: Int) {
  require is_passage(sea, legs) and 0 <= at < legs.size
  claim least_hours(sea.start, legs[at].course.from) <= legs[at].course.hour

  if at > 0 { could_have_got_there(sea, legs, at - 1) }
}

proof fn can_still_make_port(sea: Sea, legs: [Leg], at: Int) {
  require is_passage(sea, legs) and 0 <= at < legs.size
  claim legs[at].course.hour + least_hours(legs[at].course.from, sea.goal) <= forecast_hours
  decreases legs.size - at

  if at + 1 < legs.size { can_still_make_port(sea, legs, at + 1) }
}

proof fn leg_is_a_link(network: Network, leg: Leg, stop: Int) {
  require is_by_the_rules(network.sea, leg)
  require is_in_play(network.sea, leg.course.from, leg.course.hour)
  require stop == stop_at(leg.course.from, leg.course.hour)
  claim cell_of(stop) == leg.course.from
  claim any link in network.links[stop] { stands_for(link, leg) }
}

proof fn floor_goes_back(note: Cost?, next: Cost?, balance: Balance, link: Link, legs: [Leg]) {
  require legs.size > 0 and is_floor(next, balance, legs[1..])
  require link.fuel == legs[0].fuel and link.roughness == legs[0].roughness
  require link.hours == legs[0].course.order.hours()
  require is_no_shortcut(note, link, balance, next)
  claim is_floor(note, balance, legs)
}

proof fn no_passage_costs_less(
  network: Network,
  balance: Balance,
  to_go: [Cost?],
  legs: [Leg],
  at: Int,
) {
  require to_go.size == stop_count
  require every stop in 0..stop_count { is_settled(network, balance, to_go, stop) }
  require is_passage(network.sea, legs) and 0 <= at < legs.size
  claim is_floor(to_go[stop_at(legs[at].course.from, legs[at].course.hour)], balance, legs[at..])
  decreases legs.size - at

  could_have_got_there(network.sea, legs, at)
  can_still_make_port(network.sea, legs, at)
  course = legs[at].course
  (here, next) = (stop_at(course.from, course.hour), stop_at(course.end(), course.end_hour()))
  leg_is_a_link(network, legs[at], here)
  if at + 1 < legs.size {
    no_passage_costs_less(network, balance, to_go, legs, at + 1)
  } else {
    prove cell_of(next) == network.sea.goal
    prove is_settled(network, balance, to_go, next)
  }

  prove legs[at..][1..] == legs[at + 1..]
  prove is_floor(to_go[next], balance, legs[at + 1..])
  prove is_settled(network, balance, to_go, here)
  if network.links[here].first_where(link => stands_for(link, legs[at])) is some(link) {
    floor_goes_back(to_go[here], to_go[next], balance, link, legs[at..])
  }
}
