// The show that a first visit opens with. Its climax asks too much of the pump on purpose, so that
// there's a sag to see and to mend.
import ./beat { Step }
import ./breeze { Breeze }
import ./cue { Cue, Light, Shape }
import ./nozzles { Nozzle }
import ./show { Show }
import ./water { Height }

const arch = 0
const spire = 1
const fan = 2
const lily = 3
const crown = 4
const east_arch = 8

pub fn show() -> Show {
  Show { name: "Evening overture", breeze: Breeze { speed: 10 }, cues: opening() + finale() }
}

fn opening() -> List<Cue> {
  one(0, :burst, crown, 80, :ice)
    + pair(2, :burst, lily, 50, :aqua)
    + pair(4, :burst, fan, 70, :aqua)
    + pair(6, :burst, spire, 90, :violet)
    + one(8, :sweep(east_arch, 8), arch, 60, :jade)
    + pair(18, :plume(12), arch, 70, :aqua)
    + one(22, :plume(8), crown, 110, :gold)
    + pair(22, :plume(6), fan, 50, :rose)
    + pair(32, :burst, spire, 90, :violet)
    + one(36, :sweep(arch, 8), east_arch, 80, :rose)
}

fn finale() -> List<Cue> {
  pair(48, :sweep(arch, 6), lily, 50, :jade)
    + one(56, :plume(16), crown, 120, :ice)
    + pair(60, :burst, lily, 80, :gold)
    + pair(64, :burst, fan, 100, :rose)
    + pair(64, :plume(4), arch, 100, :violet)
    + pair(64, :burst, spire, 100, :gold)
    + pair(76, :plume(10), arch, 60, :aqua)
    + pair(78, :plume(8), fan, 40, :jade)
    + pair(80, :plume(6), lily, 70, :violet)
    + one(88, :burst, crown, 120, :gold)
}

fn one(step: Step, shape: Shape, nozzle: Nozzle, height: Height, light: Light) -> List<Cue> {
  [Cue { shape, nozzle, step, height, light }]
}

fn pair(step: Step, shape: Shape, nozzle: Nozzle, height: Height, light: Light) -> List<Cue> {
  west = Cue { shape, nozzle, step, height, light }
  [west, west.mirrored()]
}
