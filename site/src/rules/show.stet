// A show is all that the designer has decided. Everything else is worked out from it.
import json { Json }
import ./beat { Tempo }
import ./breeze { Breeze }
import ./cue { Cue, burst_ms }
import ./grid { Grid }
import ./jet { Jet, Time, lag_ms }
import ./pinning { Pins }
import ./pump { Capacity }
import ./units { Hundredths }
import ./water

// `music` is the name of its music's file.
pub data Show {
  name: Text = "Untitled show",
  music: Text? = none,
  tempo: Tempo = 100,
  pins: Pins = pinning.at_first,
  capacity: Capacity = 7000,
  breeze: Breeze = Breeze {},
  cues: List<Cue> = [],
}

pub Show is Json {
  is_saved = true
  version = 2
  fn upgrade(take old: ShowV1) -> Show {
    ShowV1 { name, tempo, capacity, breeze, cues } = take old
    Show { name, tempo: Hundredths.units(100 * tempo), capacity, breeze, cues }
  }
}

// A show as it was saved while a tempo was a whole number.
data ShowV1 {
  name: Text = "Untitled show",
  tempo: WholeTempo = 100,
  capacity: Capacity = 7000,
  breeze: Breeze = Breeze {},
  cues: List<Cue> = [],
}

pub ShowV1 is Json

type WholeTempo = Int where 40 <= it <= 200

pub fn Show.grid(self) -> Grid { Grid { tempo: @tempo, pins: @pins } }

// All of the show's jets, in the order of their peaks.
pub fn Show.jets(self) -> List<Jet> {
  claim every position, cue in @cues {
    every jet in cue.jets(position, @grid()) { result.has(jet) }
  }

  // There are no others, and none is there twice.
  claim every jet in result {
    jet.cue < @cues.size and @cues[jet.cue].jets(jet.cue, @grid()).has(jet)
  }

  claim result.all_distinct(jet => jet)
  claim every i in 1..result.size { result[i - 1].peak <= result[i].peak }
  claim every jet in result { jet.launch() >= lag_ms }

  grid = @grid()
  var jets = List<Jet>()
  for position, cue in @cues {
    invariant every jet in jets { jet.cue < position }

    jets.append(cue.jets(position, grid))
  }

  jets.sorted_by(jet => jet.peak)
}

// The show's name, without the spaces and punctuation that would be awkward in a file's.
pub fn Show.file_stem(self) -> Text {
  var spaced = ""
  for letter in @name.lower_ascii().chars {
    spaced.push_char(if letter is 'a'..='z' | '0'..='9' or letter >= 'À' { letter } else { ' ' })
  }

  if spaced.is_blank() { "fountain" } else { spaced.words().list().join("-") }
}

expect Show { name: " ../ " }.file_stem() == "fountain"

pub fn Show.cue_starting_at(self, nozzle: Int, step: Int) -> Size? {
  @cues.find_where(cue => cue.nozzle == nozzle and cue.step == step)
}

fn Show.last_step(self) -> Int { @cues.map(cue => cue.last_step()).max() else 0 }

fn Show.last_pinned_bar(self) -> Int { @pins[@pins.size - 1].bar }

// The tracks always have some empty bars after the last cue or pin, for the show to grow into.
// They also go on to the music's end.
pub fn Show.bar_count(self, music_end: Time) -> Int {
  last_used = max(@last_step() / beat.steps_per_bar + 1, @last_pinned_bar())
  max(max(16, last_used + 4), @grid().nearest_bar(music_end))
}

pub fn Show.tracks_end(self, music_end: Time) -> Time {
  @grid().time_of_bar(@bar_count(music_end) + 1)
}

// Playing stops here, when all the water has landed and the last pinned bar is over. Even an empty
// show plays for four bars, so that cues can be played into it.
pub fn Show.end(self) -> Time {
  landed = @grid().time_of(@last_step()) + burst_ms + 2 * water.max_rise_ms
  max(landed, @grid().time_of_bar(max(4, @last_pinned_bar()) + 1))
}
