// The music's grid of bars and beats, and where that falls on the show's clock.
import ./jet { Time }
import ./units { Hundredths }

pub const min_tempo = 40
pub const max_tempo = 200

// A tempo is in beats a minute.
pub type Tempo = Hundredths where min_tempo <= it <= max_tempo, "Choose a tempo from 40 to 200."

// Cues are placed on steps, which are half beats, counted from 0.
pub const steps_per_beat = 2
pub const steps_per_bar = 8

pub const max_bars = 200

pub type Step = Int where 0 <= it < max_bars * steps_per_bar

// The clock starts this long before the music, since a jet on the first beat needs time to rise.
pub const lead_in_ms = 2000

pub const minute_ms = 60_000

// The tempo at which these beats take this long, to the nearest hundredth.
pub fn tempo_of(beats: Int, ms: Int) -> Hundredths {
  Hundredths.units((100 * beats * minute_ms + ms / 2) / ms)
}

// When a step falls. Each is worked out from the start, so that rounding never adds up to a drift.
pub fn time_of(step: Int, tempo: Tempo) -> Time {
  require 0 <= step <= 2 * max_bars * steps_per_bar

  grid_time(step, tempo)
}

// The grid goes on through the lead-in, and past the last bar.
fn grid_time(step: Int, tempo: Tempo) -> Int {
  lead_in_ms + (step * 100 * minute_ms).floor_div(tempo.units * steps_per_beat)
}

fn nearest_on_grid(time: Int, tempo: Tempo) -> Int {
  ((time - lead_in_ms) * tempo.units * steps_per_beat + 50 * minute_ms).floor_div(100 * minute_ms)
}

// The step that's closest to this time, unless the last bar is over.
pub fn nearest_step(time: Int, tempo: Tempo) -> Step? {
  if time >= time_of(max_bars * steps_per_bar, tempo) { return none }
  within_show(nearest_on_grid(time, tempo))
}

// The time that's a step later or earlier, on the grid.
pub fn nudged(time: Time, is_later: Bool, tempo: Tempo) -> Int {
  claim if is_later { result > time } else { result < time }

  grid_time(nearest_on_grid(time, tempo) + if is_later { 1 } else { -1 }, tempo)
}

pub fn within_show(step: Int) -> Step { step.clamp(0, max_bars * steps_per_bar - 1) }

// A step as a musician would count it.
pub fn name(step: Step) -> Text {
  half = if step % steps_per_beat == 0 { "" } else { "½" }
  "bar {step / steps_per_bar + 1}, beat {step % steps_per_bar / steps_per_beat + 1}{half}"
}

pub fn length_name(steps: Int) -> Text {
  beats = steps / steps_per_beat
  if steps % steps_per_beat == 0 { return beats.with_noun("beat") }
  if beats == 0 { "½ beat" } else { "{beats}½ beats" }
}

expect [1, 2, 3, 4].map(length_name) == ["½ beat", "1 beat", "1½ beats", "2 beats"]
expect time_of(0, 120) == 2000
expect time_of(8, 120) == 4000
expect time_of(1400, 70) == 602_000
expect [0, 2124, 2125, 401_999].filter_map(time => nearest_step(time, 120)) == [0, 0, 1, 1599]
expect nearest_step(402_000, 120) is none
expect name(0) == "bar 1, beat 1"
expect name(15) == "bar 2, beat 4½"

test "a step is the nearest one to its own time" (step: Step, tempo: Tempo) {
  expect nearest_step(time_of(step, tempo), tempo) == step
}

test "nudges from the start of the clock stop on every step, there and back" (tempo: Tempo) {
  var time = 0
  while time < lead_in_ms { time = nudged(time, true, tempo) }
  for step in 0..=max_bars * steps_per_bar {
    expect time == time_of(step, tempo)
    later = nudged(time, true, tempo)
    expect nudged(later, false, tempo) == time
    time = later
  }
}
