// Every voyage's unfinished plot, as it's stored, and the changes that could lose one.
import json { Json }
import ../rules/order { Order }
import ../world/voyages { Voyage }

// A plot is its orders as they stood after each step, so that steps can be taken back.
pub type Steps = List<List<Order>>

pub data Plots { by_voyage: Map<Voyage, Steps> = Map() }
pub Plots is Json

pub fn Plots.steps_of(self, voyage: Voyage) -> Steps { @by_voyage.get(voyage) else [] }

// Adds the steps that the voyage's plot lacks. Returns false, and changes nothing, if the two plots
// part ways.
pub fn Plots.take_in(edit self, voyage: Voyage, steps: Steps) -> Bool {
  claim result == @steps_of(voyage).starts_with(steps)
  claim result or not steps.starts_with((old self).steps_of(voyage))

  // No voyage loses a step.
  claim every other: Voyage { @steps_of(other).starts_with((old self).steps_of(other)) }

  if steps.starts_with(@steps_of(voyage)) { @by_voyage[voyage] = steps }
  @steps_of(voyage).starts_with(steps)
}

// Returns false, and changes nothing, if the voyage has a plot with steps.
pub fn Plots.put_back(edit self, voyage: Voyage, steps: Steps) -> Bool {
  claim result == (old self).steps_of(voyage).is_empty()
  claim if result { @by_voyage.get(voyage) == steps } else { identical(self, old self) }

  // No plot that has steps is replaced, in this voyage or any other.
  claim every other: Voyage {
    before = (old self).steps_of(other)
    before.is_empty() or @steps_of(other) == before
  }

  if not @steps_of(voyage).is_empty() { return false }
  @by_voyage[voyage] = steps
  true
}

// Changes the voyage's plot from `before` to `after`, unless another tab has changed its steps
// since. Returns false if that leaves out steps that this tab has plotted.
pub fn Plots.merge(edit self, voyage: Voyage, before: read Steps?, after: read Steps?) -> Bool {
  claim result == (before == after or @steps_of(voyage).starts_with(after else []))
  claim if before != after and (old self).steps_of(voyage) == (before else []) {
    @by_voyage.get(voyage) == after
  }

  // No step that another tab has added or taken back is undone, in this voyage or any other.
  claim every other: Voyage {
    was = (old self).steps_of(other)
    @steps_of(other) == was or (other == voyage and was == (before else []))
  }

  if before == after { return true }
  if @steps_of(voyage) == (before else []) {
    if after is some(steps) {
      @by_voyage[voyage] = steps
    } else {
      _ = @by_voyage.swap_remove(voyage)
    }
  }

  @steps_of(voyage).starts_with(after else [])
}
