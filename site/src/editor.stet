// The show that's being edited, and all that follows from it.
import storage
import ./rules/load
import ./rules/plan { Plan }
import ./rules/sample
import ./rules/wetness

live store = storage.slot("show", sample.show())

pub live show = @store.value
pub live plan = Plan(@show)
pub live stretches = load.stretches(@plan.fountain)
pub live peak_demand = @stretches.map(stretch => stretch.demand).max() else 0
pub live arcs = wetness.arcs(@plan.fountain)
pub live wet_paths = wetness.wet_paths(@arcs, @show.breeze)
