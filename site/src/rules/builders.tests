// Short ways to write the cues, pins and shows that tests spell out by hand.
import ./cue { Cue, Length }
import ./nozzles { Nozzle }
import ./pinning { Pins }
import ./show { Show }
import ./water { Height }

pub fn burst(nozzle: Nozzle, step: Int, height: Height) -> Cue {
  Cue { shape: :burst, nozzle, step, height }
}

pub fn plume(nozzle: Nozzle, step: Int, height: Height, length: Length) -> Cue {
  Cue { shape: :plume(length), nozzle, step, height }
}

pub fn sweep(nozzle: Nozzle, step: Int, height: Height, last: Nozzle, length: Length) -> Cue {
  Cue { shape: :sweep(last, length), nozzle, step, height }
}

// Pins each bar at its time, in turn.
pub fn pinned(times: [(Int, Int)]) -> Pins {
  var pins = pinning.at_first
  for (bar, time) in times {
    pins = pinning.with_pin(pins, bar, time) else panic("that time isn't allowed")
  }

  pins
}

// Bursts that are due together, with heights in meters from west to east.
pub fn chord(step: Int, meters: [Int]) -> List<Cue> {
  List.filled_by(meters.size, nozzle => burst(nozzle, step, 10 * meters[nozzle]))
}

// Six crowded bars, from bar 17, in which trimming one late jet's delay makes another late.
pub fn tangle() -> Show {
  cues: List<Cue> = [
    plume(6, 130, 100, length: 46),
    sweep(4, 139, 75, last: 5, length: 5),
    sweep(4, 143, 45, last: 3, length: 7),
    burst(0, 146, 50),
    burst(4, 147, 45),
    burst(2, 149, 10),
    burst(8, 149, 70),
    burst(0, 150, 25),
    burst(1, 151, 20),
    sweep(4, 153, 35, last: 1, length: 5),
    burst(8, 156, 20),
    sweep(6, 157, 25, last: 2, length: 4),
  ]

  Show { tempo: 200, capacity: 2000, cues }
}
