// What the planner can choose about a voyage, and the sea that comes of it.
import json { Json }
import ../rules/sea { Forecast, Sea, most_hours_off }
import ./forecast { forecast }
import ./land { land_cells }
import ./voyages { Voyage }

pub const lowest_limit = 2
pub const highest_limit = 9
pub const margin_step = 6

pub type LimitMeters = Int where lowest_limit <= it <= highest_limit

// How many hours early or late the storm may be. With 0, only the timing that's showing counts.
pub type MarginHours = Int where 0 <= it <= most_hours_off and it % margin_step == 0

pub table Timing | label: Str       | hours_late: Int {
  early          | "18 hours early" | -18
  on_time        | "As forecast"    | 0
  late           | "18 hours late"  | 18
}

pub data Conditions {
  voyage: Voyage = :crossing,
  limit: LimitMeters = 7,
  timing: Timing = :on_time,
  margin: MarginHours = 0,
}

pub Timing is Json
pub Conditions is Json

pub fn Conditions.sea(self) -> Sea {
  ocean = @voyage.ocean()
  Sea {
    start: ocean.start.roads,
    goal: ocean.goal.roads,
    land: land_cells(ocean),
    forecast: Forecast(forecast(ocean), margin: @margin),
    hours_late: @timing.hours_late,
    limit: @limit * 10,
  }
}
