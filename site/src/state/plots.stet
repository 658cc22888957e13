// Every voyage's unfinished plot, as it's stored, and the changes that could lose one.
import json { Json }
import ../rules/order { Order }
import ../world/voyages { Voyage }

// A plot is its orders as they stood after each step, so that steps can be taken back.
pub type Steps = List<List<Order>>

pub data Plots { by_voyage: Map<Voyage, Steps> = Map() }
pub Plots is Json

pub fn Plots.steps_of(self, voyage: Voyage) -> Steps { @by_voyage.get(voyage) else [] }

// Adds the steps that the voyage's plot lacks. Returns false, and changes nothing, if the two plots
// part ways.
pub fn Plots.take_in(edit self, voyage: Voyage, steps: Steps) -> Bool {
  claim result == @steps_of(voyage).starts_with(steps)
  claim result or not steps.starts_with((old self).steps_of(voyage))

  // No voyage loses a step.
  claim every each: Voyage { @steps_of(each).starts_with((old self).steps_of(each)) }

  if steps.starts_with(@steps_of(voyage)) { @by_voyage[voyage] = steps }
  @steps_of(voyage).starts_with(steps)
}
