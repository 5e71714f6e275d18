// The show that's being edited, and all that follows from it.
import ./rules/plan { Plan }
import ./rules/sample
import ./rules/wetness

pub var show = sample.show()

pub live plan = Plan(@show)
pub live arcs = wetness.arcs(@plan.fountain)
pub live wet_paths = wetness.wet_paths(@arcs, @show.breeze)
