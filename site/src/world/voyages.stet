// The made-up oceans. Places are in cells, and a cell's middle is at its whole coordinates.
import json { Json }
import ../rules/sea { Cell }

// A round lump of land, before noise roughens its coast.
pub data Isle { x: F64, y: F64, radius: F64 }

// A ship leaves from `roads`, the open water just off the town.
pub data Port { name: Text, roads: Cell, town: (F64, F64) }

// A storm's eye follows a curve from `from` to `to` over the week, and is pulled toward `by` on the
// way. Its waves are highest at `peak_hour`, when they add `meters` to the swell.
pub data Storm {
  name: Text,
  from: (F64, F64),
  by: (F64, F64),
  to: (F64, F64),
  radius: F64,
  meters: F64,
  peak_hour: F64,
}

pub data Ocean { seed: u64, start: Port, goal: Port, isles: List<Isle>, storms: List<Storm> }

pub table Voyage | label: Str {
  crossing       | "The Long Crossing"
  straits        | "Three Straits"
  sisters        | "Two Sisters"
}

pub Voyage is Json

pub fn Voyage.ocean(self) -> Ocean {
  match self {
    :crossing => crossing()
    :straits => straits()
    :sisters => sisters()
  }
}

fn isle(x: F64, y: F64, radius: F64) -> Isle { Isle { x, y, radius } }

// One great storm, which crosses the straight track just as the ship would.
fn crossing() -> Ocean {
  Ocean {
    seed: 11,
    start: Port { name: "Port Maren", roads: Cell { x: 2, y: 10 }, town: (0.7, 10.0) },
    goal: Port { name: "Saltholm", roads: Cell { x: 27, y: 7 }, town: (28.3, 7.0) },
    isles: [
      isle(-2.0, 10.0, 3.1),
      isle(-1.5, 14.5, 3.4),
      isle(1.5, 18.5, 3.2),
      isle(-2.0, 5.5, 2.6),
      isle(31.0, 7.0, 3.1),
      isle(30.0, 2.0, 3.4),
      isle(26.5, -1.5, 2.8),
      isle(31.5, 12.0, 2.8),
      isle(9.0, 4.0, 1.3),
      isle(10.5, 3.0, 0.9),
      isle(21.0, 12.0, 1.3),
      isle(22.6, 13.2, 0.8),
    ],
    storms: [
      Storm {
        name: "Ingrid",
        from: (15.0, 15.0),
        by: (12.5, 2.0),
        to: (25.0, -1.0),
        radius: 4.0,
        meters: 8.5,
        peak_hour: 50.0,
      },
    ],
  }
}

// A chain of islands with three ways through, and a storm that shuts them one after another.
fn straits() -> Ocean {
  Ocean {
    seed: 5,
    start: Port { name: "Cape Oriel", roads: Cell { x: 27, y: 9 }, town: (28.4, 9.0) },
    goal: Port { name: "Wrackham", roads: Cell { x: 2, y: 8 }, town: (0.7, 8.0) },
    isles: [
      isle(31.0, 9.0, 3.1), isle(31.0, 14.0, 3.2), isle(28.0, 19.0, 3.0), isle(-2.0, 8.0, 3.1),
      isle(-1.0, 3.0, 3.0), isle(2.5, -1.5, 3.0), isle(12.0, -1.5, 2.2), isle(13.6, 5.4, 1.1),
      isle(15.2, 5.9, 1.1), isle(15.6, 11.2, 1.1), isle(17.2, 11.6, 1.0), isle(19.0, 18.5, 2.3),
    ],
    storms: [
      Storm {
        name: "Bruno",
        from: (9.0, 1.0),
        by: (16.0, 14.0),
        to: (23.0, 19.0),
        radius: 3.7,
        meters: 8.0,
        peak_hour: 55.0,
      },
    ],
  }
}

// Two smaller storms, with a gap between them that won't stay open.
fn sisters() -> Ocean {
  Ocean {
    seed: 23,
    start: Port { name: "Tamar Bay", roads: Cell { x: 3, y: 14 }, town: (1.8, 14.9) },
    goal: Port { name: "Nordvik", roads: Cell { x: 26, y: 3 }, town: (27.4, 2.3) },
    isles: [
      isle(-0.5, 17.0, 3.5), isle(-2.5, 11.5, 3.0), isle(5.0, 19.5, 2.8), isle(30.0, 0.5, 3.5),
      isle(32.0, 6.0, 3.2), isle(24.0, -2.8, 2.9), isle(4.0, 2.5, 1.4), isle(6.0, 1.6, 0.9),
      isle(25.0, 14.5, 1.4), isle(27.0, 13.4, 0.8),
    ],
    storms: [
      Storm {
        name: "Alma",
        from: (6.0, 5.0),
        by: (16.0, 10.0),
        to: (19.0, 20.0),
        radius: 3.0,
        meters: 7.5,
        peak_hour: 35.0,
      },
      Storm {
        name: "Britt",
        from: (23.0, 13.0),
        by: (20.0, 2.0),
        to: (9.0, 1.0),
        radius: 3.0,
        meters: 7.5,
        peak_hour: 85.0,
      },
    ],
  }
}
