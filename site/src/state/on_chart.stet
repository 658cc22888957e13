// What the main chart shows. The panel beside it and the passage plan are about the same thing.
import ../stored/logbook { Entry }
import ./explorer
import ./opened
import ./plotter

pub type Subject = plot | open_route(Entry) | point_route

pub live subject: Subject = if plotter.is_plotting {
  :plot
} else if opened.entry is some(entry) {
  :open_route(entry)
} else {
  :point_route
}

pub live is_plot = @subject is :plot

// This is none for a plot that isn't in port, an open route that can't be sailed, or a point at
// which no route has been found.
pub live route = match @subject {
  :plot => plotter.route
  :open_route(_) => opened.route
  :point_route => explorer.route_here
}

// A plot has legs before it's in port. An open route that can't be sailed has none.
pub live legs = if @is_plot { plotter.plot.legs } else { @route?.legs else [] }
