// The voyage that's being planned.
import ../world/conditions { Conditions }

pub var conditions = Conditions {}

pub live ocean = @conditions.voyage.ocean()
pub live sea = @conditions.sea()
