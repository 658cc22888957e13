// Why a leg can't be sailed.
import ./leg { Course }
import ./sea { Cell, Sea, forecast_hours }

pub type Obstacle = land | edge_of_chart | end_of_forecast | waves(height: Int, hour: Int)

// The first thing that's in the way, or none if nothing is.
pub fn obstacle(sea: Sea, course: Course) -> Obstacle? {
  for step in 0..course.order.hours() {
    (first, last) = course.berth(step)
    for y in first.y..=last.y {
      for x in first.x..=last.x {
        if obstacle_in(sea, Cell { x, y }, course.hour + step) is some(found) { return found }
      }
    }
  }

  none
}

fn obstacle_in(sea: Sea, cell: Cell, hour: Int) -> Obstacle? {
  if sea.is_clear(cell, hour) { return none }
  if not cell.is_on_grid() { return :edge_of_chart }
  if sea.is_land(cell) { return :land }
  if hour >= forecast_hours { return :end_of_forecast }
  :waves(sea.weather(cell, hour).waves, hour)
}
