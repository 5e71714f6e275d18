// Finds a tempo from the times at which someone taps.
import ./beat { Tempo, max_tempo, min_tempo }

// A longer wait than this begins a new run of taps.
const longest_gap_ms = 2000

// A tap that comes sooner than this is a finger's bounce.
const shortest_gap_ms = 150

// The tempo is an average over this many of the latest beats.
const beats_averaged = 8

pub type Taps { pub readonly times: List<Int> = [] }

pub fn Taps.new() -> Taps { Taps {} }

pub fn Taps.add(edit self, time: Int) {
  if @times.last() is some(last) {
    gap = time - last
    if gap < shortest_gap_ms { return }
    if gap > longest_gap_ms { @times.clear() }
  }

  @times.push(time)
}

// There's no tempo until the second tap.
pub fn Taps.tempo(self) -> Tempo? {
  beats = min(@times.size - 1, beats_averaged)
  if beats < 1 { return none }
  span = @times[@times.size - 1] - @times[@times.size - 1 - beats]
  beat.tempo_of(beats, span).clamp(min_tempo, max_tempo)
}
