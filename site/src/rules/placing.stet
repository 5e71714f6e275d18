// How a cue is made, moved and stretched, so that it always stays on the tracks.
import ./beat
import ./cue { Cue, Kind, Length, Shape, max_length }
import ./nozzles { Nozzle }

const last_nozzle = nozzles.count - 1

// A new plume is held for two beats, and a new sweep runs to the far end, a nozzle to each step.
pub fn usual_shape(kind: Kind, nozzle: Nozzle) -> Shape {
  far_end = if nozzle <= last_nozzle / 2 { last_nozzle } else { 0 }
  match kind {
    :burst => :burst
    :sweep => :sweep(far_end, (far_end - nozzle).abs())
    :plume => :plume(2 * beat.steps_per_beat)
  }
}

// Moves a cue later by `steps`, and east by `lanes`, or as far as it can go.
pub fn moved(cue: Cue, steps: Int, lanes: Int) -> Cue {
  // A cue that's pushed against an edge isn't squashed.
  claim result.length() == cue.length()
  claim result.last_nozzle() - result.nozzle == cue.last_nozzle() - cue.nozzle

  (west, east) = (min(cue.nozzle, cue.last_nozzle()), max(cue.nozzle, cue.last_nozzle()))
  shift = lanes.clamp(-west, last_nozzle - east)
  shape: Shape = match cue.shape {
    :sweep(last, length) => :sweep(last + shift, length)
    else => cue.shape
  }

  Cue { ..cue, shape, nozzle: cue.nozzle + shift, step: beat.within_show(cue.step + steps) }
}

// Moves just the end of a sweep or a plume. A burst is its own end.
pub fn stretched(cue: Cue, steps: Int, lanes: Int) -> Cue {
  length: Length = (cue.length() + steps).clamp(1, max_length)
  match cue.shape {
    :burst => moved(cue, steps, lanes)
    :sweep(last, _) => Cue { ..cue, shape: :sweep((last + lanes).clamp(0, last_nozzle), length) }
    :plume(_) => Cue { ..cue, shape: :plume(length) }
  }
}

// Stretches a cue so that it ends here, or as near as it can.
pub fn ending_at(cue: Cue, step: Int, nozzle: Nozzle) -> Cue {
  claim result.kind() == cue.kind()
  claim result.last_nozzle() == if cue.kind() == :plume { cue.nozzle } else { nozzle }
  claim if cue.kind() == :burst {
    result.step == beat.within_show(step)
  } else {
    result.nozzle == cue.nozzle
      and result.step == cue.step
      and result.last_step() == step.clamp(cue.step + 1, cue.step + max_length)
  }

  stretched(cue, step - cue.last_step(), nozzle - cue.last_nozzle())
}

// The same cue on the same beat of the first bar that's clear of it, unless the tracks end first.
pub fn repeated(cue: Cue) -> Cue? {
  bars = cue.length() / beat.steps_per_bar + 1
  Cue { ..cue, step: try beat.Step.of(cue.step + bars * beat.steps_per_bar) }
}
