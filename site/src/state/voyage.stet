// The voyage that's being planned.
import storage
import ../world/conditions { Conditions, LimitMeters, MarginHours, Timing }
import ../world/voyages { Voyage }

live stored = storage.slot("conditions", Conditions {})

pub live conditions = @stored.value
pub live ocean = @conditions.voyage.ocean()
pub live sea = @conditions.sea()

pub fn choose(voyage: Voyage) { @stored.change(it => it.voyage = voyage) }

pub fn set_limit(limit: LimitMeters) { @stored.change(it => it.limit = limit) }

pub fn set_timing(timing: Timing) { @stored.change(it => it.timing = timing) }

pub fn set_margin(margin: MarginHours) { @stored.change(it => it.margin = margin) }
