// What the next cue will be like.
import ./rules/beat { Step }
import ./rules/cue { Cue, Kind, Light }
import ./rules/nozzles { Nozzle }
import ./rules/placing
import ./rules/water { Height }

pub var kind = Kind.burst
pub var height: Height = 70
pub var light = Light.ice

pub fn choose_kind(chosen: Kind) { @kind = chosen }
pub fn choose_height(chosen: Height) { @height = chosen }
pub fn choose_light(chosen: Light) { @light = chosen }

pub fn cue_at(nozzle: Nozzle, step: Step) -> Cue {
  Cue { shape: placing.usual_shape(@kind, nozzle), nozzle, step, height: @height, light: @light }
}
