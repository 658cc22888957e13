// The made-up oceans. Places are in cells, and a cell's middle is at its whole coordinates.
import ../rules/sea { Cell }

// A round lump of land, before noise roughens its coast.
pub data Isle { x: F64, y: F64, radius: F64 }

// A ship leaves from `roads`, the open water just off the town.
pub data Port { name: Text, roads: Cell, town: (F64, F64) }

// A storm's eye follows a curve from `from` to `to` over the week, and is pulled toward `by` on the
// way. Its waves are highest at `peak_hour`, when they add `meters` to the swell.
pub data Storm {
  name: Text,
  from: (F64, F64),
  by: (F64, F64),
  to: (F64, F64),
  radius: F64,
  meters: F64,
  peak_hour: F64,
}

pub data Ocean { seed: u64, start: Port, goal: Port, isles: List<Isle>, storms: List<Storm> }

pub table Voyage | label: Str {
  crossing       | "The Long Crossing"
}

pub fn Voyage.ocean(self) -> Ocean {
  match self {
    :crossing => crossing()
  }
}

fn isle(x: F64, y: F64, radius: F64) -> Isle { Isle { x, y, radius } }

// One great storm, which crosses the straight track just as the ship would.
fn crossing() -> Ocean {
  Ocean {
    seed: 11,
    start: Port { name: "Port Maren", roads: Cell { x: 2, y: 10 }, town: (0.7, 10.0) },
    goal: Port { name: "Saltholm", roads: Cell { x: 27, y: 7 }, town: (28.3, 7.0) },
    isles: [
      isle(-2.0, 10.0, 3.1),
      isle(-1.5, 14.5, 3.4),
      isle(1.5, 18.5, 3.2),
      isle(-2.0, 5.5, 2.6),
      isle(31.0, 7.0, 3.1),
      isle(30.0, 2.0, 3.4),
      isle(26.5, -1.5, 2.8),
      isle(31.5, 12.0, 2.8),
      isle(9.0, 4.0, 1.3),
      isle(10.5, 3.0, 0.9),
      isle(21.0, 12.0, 1.3),
      isle(22.6, 13.2, 0.8),
    ],
    storms: [
      Storm {
        name: "Ingrid",
        from: (15.0, 15.0),
        by: (12.5, 2.0),
        to: (25.0, -1.0),
        radius: 4.0,
        meters: 8.5,
        peak_hour: 50.0,
      },
    ],
  }
}
