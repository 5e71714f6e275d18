// Short ways to write the cues, pins and shows that tests spell out by hand.
import ./cue { Cue }
import ./nozzles { Nozzle }
import ./pinning { Pins }
import ./show { Show }
import ./water { Height }

pub fn burst(nozzle: Nozzle, step: Int, height: Height) -> Cue {
  Cue { shape: :burst, nozzle, step, height }
}

// Pins each bar at its time, in turn.
pub fn pinned(times: [(Int, Int)]) -> Pins {
  var pins = pinning.at_first
  for (bar, time) in times {
    pins = pinning.with_pin(pins, bar, time) else panic("that time isn't allowed")
  }

  pins
}

// Bursts that are due together, with heights in meters from west to east.
pub fn chord(step: Int, meters: [Int]) -> List<Cue> {
  List.filled_by(meters.size, nozzle => burst(nozzle, step, 10 * meters[nozzle]))
}

// Six crowded bars, from bar 17, in which trimming one late jet's delay makes another late.
pub fn tangle() -> Show {
  cues: List<Cue> = [
    Cue { shape: :plume(46), nozzle: 6, step: 130, height: 100 },
    Cue { shape: :sweep(5, 5), nozzle: 4, step: 139, height: 75 },
    Cue { shape: :sweep(3, 7), nozzle: 4, step: 143, height: 45 },
    burst(0, 146, 50),
    burst(4, 147, 45),
    burst(2, 149, 10),
    burst(8, 149, 70),
    burst(0, 150, 25),
    burst(1, 151, 20),
    Cue { shape: :sweep(1, 5), nozzle: 4, step: 153, height: 35 },
    burst(8, 156, 20),
    Cue { shape: :sweep(2, 4), nozzle: 6, step: 157, height: 25 },
  ]

  Show { tempo: 200, capacity: 2000, cues }
}
