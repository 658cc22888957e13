// Plots of The Long Crossing that several files' tests make. Each is the cells that it steers for.

// At Full, this is the Time corner's route, at 358.9 t, 80 h and 230.3 pts.
pub const fastest_plot: List<(Int, Int)> = [(8, 7), (9, 7), (11, 6), (18, 6), (20, 7), (27, 7)]

// At Full, this is 380.1 t, 82 h and 236.3 pts, so the fastest plot beats it.
pub const long_plot: List<(Int, Int)> = [(8, 7), (12, 7), (16, 5), (17, 5), (19, 7), (27, 7)]

const after_parting: List<(Int, Int)> = [(14, 13), (16, 12), (17, 11), (21, 9), (23, 9), (27, 7)]

// Two plots, with their paces, that begin differently and are both 177.1 t, 124 h and 77.6 pts.
pub const twin_plots: List<List<(Str, List<(Int, Int)>)>> = [
  [("Slow", [(3, 10), (9, 13)]), ("Cruise", after_parting)],
  [("Slow", [(4, 11), (5, 11), (9, 13)]), ("Cruise", after_parting)],
]
