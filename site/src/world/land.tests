import ../rules/sea { columns, rows }
import ./voyages { Voyage }

test "the cells that count as land are just those that have some of it inside or on an edge" {
  ocean = Voyage.all[each(0..Voyage.all.size)].ocean()
  var touched = List.filled(cell_count, false)

  // Places are in sixths of a cell here, so a cell reaches 3 to each side of its middle.
  for y in -3..=6 * rows - 3 {
    for x in -3..=6 * columns - 3 {
      if inland(ocean, F64(x) / 6.0, F64(y) / 6.0) <= 0.0 { continue }
      for row in max((y - 3).ceil_div(6), 0)..=min((y + 3) / 6, rows - 1) {
        for column in max((x - 3).ceil_div(6), 0)..=min((x + 3) / 6, columns - 1) {
          touched[row * columns + column] = true
        }
      }
    }
  }

  expect land_cells(ocean) == touched
}
