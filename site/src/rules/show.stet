// A show is all that the designer has decided. Everything else is worked out from it.
import json { Json }
import ./beat { Tempo }
import ./breeze { Breeze }
import ./cue { Cue, burst_ms }
import ./jet { Jet, Time, lag_ms }
import ./pump { Capacity }
import ./units { Hundredths }
import ./water

pub data Show {
  name: Text = "Untitled show",
  tempo: Tempo = 100,
  capacity: Capacity = 7000,
  breeze: Breeze = Breeze {},
  cues: List<Cue> = [],
}

pub Show is Json {
  is_saved = true
  version = 2
  fn upgrade(take old: ShowV1) -> Show {
    ShowV1 { name, tempo, capacity, breeze, cues } = take old
    Show { name, tempo: Hundredths.units(100 * tempo), capacity, breeze, cues }
  }
}

// A show as it was saved while a tempo was a whole number.
data ShowV1 {
  name: Text = "Untitled show",
  tempo: WholeTempo = 100,
  capacity: Capacity = 7000,
  breeze: Breeze = Breeze {},
  cues: List<Cue> = [],
}

pub ShowV1 is Json

type WholeTempo = Int where 40 <= it <= 200

// All of the show's jets, in the order of their peaks.
pub fn Show.jets(self) -> List<Jet> {
  claim every position, cue in @cues {
    every jet in cue.jets(position, @tempo) { result.has(jet) }
  }

  // There are no others, and none is there twice.
  claim every jet in result {
    jet.cue < @cues.size and @cues[jet.cue].jets(jet.cue, @tempo).has(jet)
  }

  claim result.all_distinct(jet => jet)
  claim every i in 1..result.size { result[i - 1].peak <= result[i].peak }
  claim every jet in result { jet.launch() >= lag_ms }

  var jets = List<Jet>()
  for position, cue in @cues {
    invariant every jet in jets { jet.cue < position }

    jets.append(cue.jets(position, @tempo))
  }

  jets.sorted_by(jet => jet.peak)
}

// The show's name, without the spaces and punctuation that would be awkward in a file's.
pub fn Show.file_stem(self) -> Text {
  var spaced = ""
  for letter in @name.lower_ascii().chars {
    spaced.push_char(if letter is 'a'..='z' | '0'..='9' or letter >= 'À' { letter } else { ' ' })
  }

  if spaced.is_blank() { "fountain" } else { spaced.words().list().join("-") }
}

expect Show { name: " ../ " }.file_stem() == "fountain"

pub fn Show.cue_starting_at(self, nozzle: Int, step: Int) -> Size? {
  @cues.find_where(cue => cue.nozzle == nozzle and cue.step == step)
}

fn Show.last_step(self) -> Int { @cues.map(cue => cue.last_step()).max() else 0 }

// The tracks always have some empty bars after the last cue, for the show to grow into.
pub fn Show.bar_count(self) -> Int { max(16, @last_step() / beat.steps_per_bar + 5) }

pub fn Show.tracks_end(self) -> Time { beat.time_of(@bar_count() * beat.steps_per_bar, @tempo) }

// Playing stops here, when all the water has landed. Even an empty show plays for four bars, so
// that cues can be played into it.
pub fn Show.end(self) -> Time {
  landed = beat.time_of(@last_step(), @tempo) + burst_ms + 2 * water.max_rise_ms
  max(landed, beat.time_of(4 * beat.steps_per_bar, @tempo))
}

test "the tracks go on past the end of any show" (show: Show) {
  expect show.end() < show.tracks_end()
}

test "jets are in the order of their peaks, whatever order their cues were placed in" {
  late = Cue { shape: :burst, nozzle: 0, step: 3, height: 50 }
  sweep = Cue { shape: :sweep(2, 4), nozzle: 1, step: 0, height: 50 }
  expect Show { cues: [late, sweep] }.jets().map(jet => (jet.cue, jet.peak))
    == [(1, 2000), (0, 2900), (1, 3200)]
}
