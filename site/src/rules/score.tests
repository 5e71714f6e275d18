import ./builders { burst, pinned }

test "a chime sounds at the peak and not at the valve's opening, and a bar's first tick is higher" {
  heard = notes(Show { tempo: 120, cues: [burst(4, 1, 50)] })
  expect heard[..3].map(note => (note.time, note.hertz))
    == [(2000, 1568.0), (2250, 523.3), (2500, 1046.5)]
}

test "the ticks follow the pins" {
  heard = notes(Show { tempo: 120, pins: pinned([(1, 3000), (2, 7000)]) })
  expect heard[..6].map(note => note.time) == [3000, 4000, 5000, 6000, 7000, 7500]
}
