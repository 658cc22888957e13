// The shape of the land.
import extra/perlin
import ../rules/sea { Cell, cell_count }
import ./voyages { Ocean }

// The coast is drawn from this many samples across each cell.
pub const samples_a_cell = 6

// Roughly how many cells inland a place is. It's negative at sea.
pub fn inland(ocean: Ocean, x: F64, y: F64) -> F64 {
  var furthest = -9.0
  for isle in ocean.isles {
    (east, south) = (x - isle.x, y - isle.y)
    furthest = max(furthest, isle.radius - (east * east + south * south).sqrt())
  }

  // Far out, noise would only be wasted on deep water.
  if furthest < -2.0 { return furthest }
  furthest + 0.7 * perlin.Noise { grid_spacing: 2.2, seed: ocean.seed, octaves: 4 }.sample(x, y)
}

// A cell is land if any sample in it or on its edge is. So the coast that's drawn from those
// samples lies wholly inside cells that no route enters.
pub fn land_cells(ocean: Ocean) -> List<Bool> {
  List.filled_by(cell_count, index => has_land(ocean, Cell.from_index(index)))
}

fn has_land(ocean: Ocean, cell: Cell) -> Bool {
  for row in 0..=samples_a_cell {
    for column in 0..=samples_a_cell {
      if inland(
        ocean,
        sample_place(cell.x * samples_a_cell + column),
        sample_place(cell.y * samples_a_cell + row),
      ) > 0.0 {
        return true
      }
    }
  }

  false
}

// Where a sample is along either axis. Sample 0 is on the edge of the chart.
pub fn sample_place(sample: Int) -> F64 { F64(sample) / F64(samples_a_cell) - 0.5 }
