import ./land { inland, land_cells }

test "each town is on land, and each port's roads are open water" {
  ocean = Voyage.all[each(0..Voyage.all.size)].ocean()
  land = land_cells(ocean)
  for port in [ocean.start, ocean.goal] {
    expect inland(ocean, port.town.0, port.town.1) > 0.0
    expect not land[port.roads.index()]
  }
}
