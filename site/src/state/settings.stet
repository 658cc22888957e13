// The four conditions that are showing, and the sea that comes of them.
import storage
import ../world/conditions { Conditions, LimitMeters, MarginHours, Timing }
import ../world/voyages { Voyage }
import ./keeper { keeper }

live slot = storage.slot("conditions", Conditions {})
live kept = keeper(@slot, "conditions", Conditions {}, :local)

pub live conditions = @kept.value
pub live voyage = @conditions.voyage
pub live limit = @conditions.limit
pub live timing = @conditions.timing
pub live margin = @conditions.margin

pub live ocean = @voyage.ocean()
pub live sea = @conditions.sea()

pub fn set_voyage(voyage: Voyage) { @kept.change(it => it.voyage = voyage) }

pub fn set_limit(limit: LimitMeters) { @kept.change(it => it.limit = limit) }

pub fn set_timing(timing: Timing) { @kept.change(it => it.timing = timing) }

pub fn set_margin(margin: MarginHours) { @kept.change(it => it.margin = margin) }
