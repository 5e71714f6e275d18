import ./sketches { burst }

test "a chime sounds at the peak and not at the valve's opening, and a bar's first tick is higher" {
  heard = notes(Show { tempo: 120, cues: [burst(4, 1, 50)] })
  expect heard[..3].map(note => (note.time, note.hertz))
    == [(2000, 1568.0), (2250, 523.3), (2500, 1046.5)]
}
