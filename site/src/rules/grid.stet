// Where the music's bars and beats fall on the show's clock. The grid goes on at the show's tempo
// before bar 1, and after the last pin.
import ./beat { Step, Tempo, max_bars, minute_ms, steps_per_bar, steps_per_beat }
import ./jet { Time }
import ./pinning { Pin, Pins }
import ./units { Hundredths }

pub data Grid { tempo: Tempo, pins: Pins = pinning.at_first }

// From this pin, so many steps take so many milliseconds.
data Pace { pin: Pin, steps: Int, ms: Int }

// The pace once this many of the pins have gone by.
fn Grid.pace_after(self, count: Size) -> Pace {
  pin = @pins[max(0, count - 1)]
  if 0 < count < @pins.size {
    Pace { pin, steps: @pins[count].step() - pin.step(), ms: @pins[count].time - pin.time }
  } else {
    Pace { pin, steps: @tempo.units * steps_per_beat, ms: 100 * minute_ms }
  }
}

fn Grid.pace_at_step(self, step: Int) -> Pace {
  @pace_after(@pins.partition_point(pin => pin.step() <= step))
}

fn Grid.pace_at_time(self, time: Int) -> Pace {
  @pace_after(@pins.partition_point(pin => pin.time <= time))
}

// When a step falls. Each is worked out from its pin, so that rounding never adds up to a drift.
pub fn Grid.time_of(self, step: Int) -> Int {
  pace = @pace_at_step(step)
  pace.pin.time + ((step - pace.pin.step()) * pace.ms).floor_div(pace.steps)
}

// The same for a point that may be between two steps, and is counted in `parts` of a step.
pub fn Grid.time_of_part(self, part: Int, parts: Int) -> Int {
  pace = @pace_at_step(part / parts)
  pace.pin.time + (part - pace.pin.step() * parts) * pace.ms / (pace.steps * parts)
}

pub fn Grid.time_of_bar(self, bar: Int) -> Int { @time_of((bar - 1) * steps_per_bar) }

pub fn Grid.has_pin_between(self, first_step: Int, last_step: Int) -> Bool {
  @pins.any(pin => first_step < pin.step() < last_step)
}

// The tempo of the stretch that starts at the pin in this position.
pub fn Grid.tempo_from(self, position: Size) -> Hundredths {
  pace = @pace_after(position + 1)
  beat.tempo_of(pace.steps / steps_per_beat, pace.ms)
}

// How many steps have gone by at this time, with their fraction.
pub fn Grid.steps_at(self, time: F64) -> F64 {
  pace = @pace_at_time(time.floor().to_int_clamped())
  F64(pace.pin.step()) + (time - F64(pace.pin.time)) * F64(pace.steps) / F64(pace.ms)
}

fn Grid.nearest(self, time: Int) -> Int {
  pace = @pace_at_time(time)
  pace.pin.step() + (2 * (time - pace.pin.time) * pace.steps + pace.ms).floor_div(2 * pace.ms)
}

// The step that's closest to this time, unless the last bar is over.
pub fn Grid.nearest_step(self, time: Int) -> Step? {
  if time >= @time_of(max_bars * steps_per_bar) { return none }
  beat.within_show(@nearest(time))
}

// The bar whose line is closest to this time, or the earlier of two. It may be past the last bar.
pub fn Grid.nearest_bar(self, time: Time) -> Int {
  bar = max(0, @nearest(time)) / steps_per_bar + 1
  if time - @time_of_bar(bar) <= @time_of_bar(bar + 1) - time { bar } else { bar + 1 }
}

// The time that's a step later or earlier, on the grid.
pub fn Grid.nudged(self, time: Time, is_later: Bool) -> Int {
  claim if is_later { result > time } else { result < time }

  @time_of(@nearest(time) + if is_later { 1 } else { -1 })
}
