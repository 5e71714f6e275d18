// The music's bars, beats and tempo.
import ./units { Hundredths }

pub const min_tempo = 40
pub const max_tempo = 200

// A tempo is in beats a minute.
pub type Tempo = Hundredths where min_tempo <= it <= max_tempo, "Choose a tempo from 40 to 200."

// Cues are placed on steps, which are half beats, counted from 0.
pub const steps_per_beat = 2
pub const steps_per_bar = 8

pub const max_bars = 200

pub type Step = Int where 0 <= it < max_bars * steps_per_bar

// The clock starts this long before the music, since a jet on the first beat needs time to rise.
pub const lead_in_ms = 2000

pub const minute_ms = 60_000

// The tempo at which these beats take this long, to the nearest hundredth.
pub fn tempo_of(beats: Int, ms: Int) -> Hundredths {
  Hundredths.units((100 * beats * minute_ms + ms / 2) / ms)
}

pub fn within_show(step: Int) -> Step { step.clamp(0, max_bars * steps_per_bar - 1) }

// A step as a musician would count it.
pub fn name(step: Step) -> Text {
  half = if step % steps_per_beat == 0 { "" } else { "½" }
  "bar {step / steps_per_bar + 1}, beat {step % steps_per_bar / steps_per_beat + 1}{half}"
}

pub fn length_name(steps: Int) -> Text {
  beats = steps / steps_per_beat
  if steps % steps_per_beat == 0 { return beats.with_noun("beat") }
  if beats == 0 { "½ beat" } else { "{beats}½ beats" }
}

expect [1, 2, 3, 4].map(length_name) == ["½ beat", "1 beat", "1½ beats", "2 beats"]
expect name(0) == "bar 1, beat 1"
expect name(15) == "bar 2, beat 4½"
