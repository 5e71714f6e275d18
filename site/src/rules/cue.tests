import ./beat { Tempo }
import ./builders { pinned, plume, sweep }
import ./generators { RandomPins }

// At 120 beats a minute, this peaks at 3 s, and each step is 250 ms.
fn on_crown(shape: Shape) -> Cue { Cue { shape, nozzle: 4, step: 4, height: 50 } }

fn outline(shape: Shape) -> List<(Int, Int, Int)> {
  on_crown(shape).jets(0, Grid { tempo: 120 }).map(jet => (jet.nozzle, jet.peak, jet.duration))
}

test "a burst is one short jet" {
  expect on_crown(:burst).jets(7, Grid { tempo: 120 })
    == [Jet { cue: 7, nozzle: 4, flow: 991, peak: 3000, duration: 300 }]
}

test "a plume runs for as long as it's held" { expect outline(:plume(6)) == [(4, 3000, 1500)] }

test "a sweep spreads its peaks evenly, in either direction" {
  expect outline(:sweep(6, 4)) == [(4, 3000, 300), (5, 3500, 300), (6, 4000, 300)]
  expect outline(:sweep(1, 4)) == [(4, 3000, 300), (3, 3333, 300), (2, 3666, 300), (1, 4000, 300)]
  expect outline(:sweep(4, 4)) == [(4, 3000, 300)]
}

test "across a pin, a sweep is evenly spaced in beats, and a plume keeps its length in beats" {
  grid = Grid { tempo: 120, pins: pinned([(2, 6000)]) }
  across = sweep(0, 4, 80, last: 8, length: 8)
  expect across.jets(0, grid).map(jet => jet.peak)
    == [4000, 4500, 5000, 5500, 6000, 6250, 6500, 6750, 7000]
  expect sweep(0, 4, 80, last: 3, length: 8).jets(0, grid).map(jet => jet.peak)
    == [4000, 5333, 6333, 7000]
  held = jet.Opening { jet: plume(0, 4, 80, length: 8).jets(0, grid)[0] }
  expect (held.opens(), held.closes()) == (2643, 5643)
}

test "a cue is named by where it is" {
  expect on_crown(:plume(2)).name() == "Plume on Crown at bar 1, beat 3"
  expect on_crown(:sweep(8, 2)).name() == "Sweep from Crown to East arch at bar 1, beat 3"
}

test "every jet of any cue asks for its height, and has time to rise" (
  cue: Cue,
  tempo: Tempo,
  drawn: RandomPins,
) {
  for one in cue.jets(0, Grid { tempo }) + cue.jets(0, Grid { tempo, pins: drawn.pins() }) {
    expect water.reach(one.flow) == cue.height
    expect one.launch() >= jet.lag_ms
  }
}

test "a mirrored sweep runs the other way" {
  expect Cue { ..on_crown(:sweep(3, 4)), nozzle: 1 }.mirrored()
    == Cue { ..on_crown(:sweep(5, 4)), nozzle: 7 }
}
