// A show is all that the designer has decided. Everything else is worked out from it.
import json { Json }
import ./beat { Tempo }
import ./breeze { Breeze }
import ./cue { Cue }
import ./jet { Jet }
import ./pump { Capacity }

pub data Show {
  name: Text = "Untitled show",
  tempo: Tempo = 100,
  capacity: Capacity = 7000,
  breeze: Breeze = Breeze {},
  cues: List<Cue> = [],
}

pub Show is Json

// All of the show's jets, in the order of their peaks.
pub fn Show.jets(self) -> List<Jet> {
  claim every position, cue in @cues {
    every jet in cue.jets(position, @tempo) { result.has(jet) }
  }

  var jets = List<Jet>()
  for position, cue in @cues { jets.append(cue.jets(position, @tempo)) }
  jets.sorted_by(jet => jet.peak)
}

test "jets are in the order of their peaks, whatever order their cues were placed in" {
  late = Cue { shape: :burst, nozzle: 0, step: 3, height: 50 }
  sweep = Cue { shape: :sweep(2, 4), nozzle: 1, step: 0, height: 50 }
  expect Show { cues: [late, sweep] }.jets().map(jet => (jet.cue, jet.peak))
    == [(1, 2000), (0, 2900), (1, 3200)]
}
