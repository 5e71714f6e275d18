// Where the music's bars and beats fall on the show's clock. The grid goes on at the show's tempo
// before bar 1, and after the last pin.
import ./beat { Step, Tempo, max_bars, minute_ms, steps_per_bar, steps_per_beat }
import ./jet { Time }
import ./pinning { Pin, Pins }
import ./units { Hundredths }

pub data Grid { tempo: Tempo, pins: Pins = pinning.at_first }

// From this pin, so many steps take so many milliseconds.
type Pace { pin: Pin, steps: Int, ms: Int }
  claim 0 < @steps <= 40_000 and 150 * @steps <= @ms <= 750 * @steps
  claim 2000 <= @pin.time <= 62_000 + 750 * @pin.step()

fn Pace.time_of(self, step: Int) -> Int {
  claim if step >= @pin.step() { 2000 <= result <= 62_000 + 750 * step }

  @pin.time + ((step - @pin.step()) * @ms).floor_div(@steps)
}

fn Pace.time_of_part(self, part: Int, parts: Int) -> Int {
  proved require 0 <= part <= 100_000 and 1 <= parts <= 100 and @pin.step() <= part / parts
  claim never panics
  claim if part % parts == 0 { result == @time_of(part / parts) }
  claim 2000 <= result <= 62_000 + 750 * (part / parts + 1)

  gone = part - @pin.step() * parts
  proof parts_cancel(part / parts - @pin.step(), @ms, @steps, parts)
  proof parts_keep_pace(gone, parts, part / parts - @pin.step() + 1, @ms, @steps)
  @pin.time + gone * @ms / (@steps * parts)
}

fn Pace.nearest_step(self, time: Int) -> Int {
  @pin.step() + (2 * (time - @pin.time) * @steps + @ms).floor_div(2 * @ms)
}

// The pace once this many of the pins have gone by.
fn Grid.pace_after(self, count: Size) -> Pace {
  pin = @pins[max(0, count - 1)]
  if 0 < count < @pins.size {
    Pace { pin, steps: @pins[count].step() - pin.step(), ms: @pins[count].time - pin.time }
  } else {
    Pace { pin, steps: @tempo.units * steps_per_beat, ms: 100 * minute_ms }
  }
}

fn Grid.pace_at_step(self, step: Int) -> Pace {
  claim step < 0 or result.pin.step() <= step

  @pace_after(@pins.partition_point(pin => pin.step() <= step))
}

fn Grid.pace_at_time(self, time: Int) -> Pace {
  @pace_after(@pins.partition_point(pin => pin.time <= time))
}

// When a step falls. Each is worked out from its pin, so that rounding never adds up to a drift.
pub fn Grid.time_of(self, step: Int) -> Int {
  // Between two pins the steps are evenly spaced, and after the last they follow the tempo.
  claim every i in 1..@pins.size {
    (from, to) = (@pins[i - 1], @pins[i])
    gone = step - 8 * (from.bar - 1)
    steps = 8 * (to.bar - from.bar)
    if 0 <= gone < steps { result == from.time + gone * (to.time - from.time) / steps }
  }

  spec last = @pins[@pins.size - 1]
  spec beyond = step - 8 * (last.bar - 1)
  claim if beyond >= 0 { result == last.time + beyond * 3_000_000 / @tempo.units }
  claim if step >= 0 { 2000 <= result <= 62_000 + 750 * step }

  @pace_at_step(step).time_of(step)
}

// The same for a point that may be between two steps, and is counted in `parts` of a step.
pub fn Grid.time_of_part(self, part: Int, parts: Int) -> Int {
  require 0 <= part <= 100_000 and 1 <= parts <= 100
  claim if part % parts == 0 { result == @time_of(part / parts) }
  claim 2000 <= result <= 62_000 + 750 * (part / parts + 1)

  @pace_at_step(part / parts).time_of_part(part, parts)
}

pub fn Grid.time_of_bar(self, bar: Int) -> Int { @time_of((bar - 1) * steps_per_bar) }

pub fn Grid.has_pin_between(self, first_step: Int, last_step: Int) -> Bool {
  @pins.any(pin => first_step < pin.step() < last_step)
}

// The tempo of the stretch that starts at the pin in this position.
pub fn Grid.tempo_from(self, position: Size) -> Hundredths {
  pace = @pace_after(position + 1)
  beat.tempo_of(pace.steps / steps_per_beat, pace.ms)
}

// How many steps have gone by at this time, with their fraction.
pub fn Grid.steps_at(self, time: F64) -> F64 {
  pace = @pace_at_time(time.floor().to_int_clamped())
  F64(pace.pin.step()) + (time - F64(pace.pin.time)) * F64(pace.steps) / F64(pace.ms)
}

// The step that's closest to this time, even if that's in the lead-in or past the last bar.
pub fn Grid.nearest_step_anywhere(self, time: Int) -> Int { @pace_at_time(time).nearest_step(time) }

// The closest step that a cue can start on, or none once the last bar is over.
pub fn Grid.nearest_step_in_show(self, time: Int) -> Step? {
  if time >= @time_of(max_bars * steps_per_bar) { return none }
  beat.within_show(@nearest_step_anywhere(time))
}

// The bar whose line is closest to this time, or the earlier of two. It may be past the last bar.
pub fn Grid.nearest_bar(self, time: Time) -> Int {
  bar = max(0, @nearest_step_anywhere(time)) / steps_per_bar + 1
  if time - @time_of_bar(bar) <= @time_of_bar(bar + 1) - time { bar } else { bar + 1 }
}

// The time that's a step later or earlier, on the grid.
pub fn Grid.nudged(self, time: Time, is_later: Bool) -> Int {
  claim if is_later { result > time } else { result < time }

  proof nearest_is_within_a_step(self, time)
  @time_of(@nearest_step_anywhere(time) + if is_later { 1 } else { -1 })
}

pub proof fn pinned_bars_fall_on_their_times(grid: Grid) {
  claim every pin in grid.pins { grid.time_of(8 * (pin.bar - 1)) == pin.time }
}

// A half beat takes 150 ms at 200 bpm, and 750 ms at 40.
pub proof fn beats_stay_in_order(grid: Grid, step: i32) {
  claim 150 <= grid.time_of(Int(step) + 1) - grid.time_of(step) <= 750

  spec count = grid.pins.partition_point(pin => pin.step() <= step)
  pace_holds_to_both_ends(grid, count, Int(step) + 1)
  pace_is_steady(grid.pace_after(count), step)
}

// `other` is any pin but the one that was added, moved or removed, and `step` is beyond it.
pub proof fn no_beat_moves_beyond_a_pin(
  before: Grid,
  after: Grid,
  bar: Int,
  other: Pin,
  step: i32,
) {
  require before.tempo == after.tempo and pinning.differ_only_at(bar, before.pins, after.pins)
  require before.pins.has(other)
  require (other.bar < bar and step <= other.step()) or (other.bar > bar and step >= other.step())
  claim before.time_of(step) == after.time_of(step)

  spec was = before.pins.partition_point(pin => pin.step() <= step)
  spec now = after.pins.partition_point(pin => pin.step() <= step)
  prove after.pins.has(other)
  if step == other.step() {
    pinned_bars_fall_on_their_times(before)
    pinned_bars_fall_on_their_times(after)
  } else {
    // The step has the same pin before it in both grids, and the same pin after it.
    prove before.pins[max(0, was - 1)] == after.pins[max(0, now - 1)]
    prove (was == before.pins.size) == (now == after.pins.size)
    prove was == before.pins.size or before.pins[was] == after.pins[now]
    prove before.pace_after(was) == after.pace_after(now)
  }
}

pub proof fn later_steps_fall_later(grid: Grid, step: Step, steps: u8) {
  claim grid.time_of(step + steps) >= grid.time_of(step) + 150 * Int(steps)

  if steps > 0 {
    later_steps_fall_later(grid, step, steps - 1)
    beats_stay_in_order(grid, i32(step + steps - 1))
  }
}

pub proof fn later_bars_fall_later(grid: Grid, bar: Int, later: Int) {
  require 1 <= bar <= later <= max_bars + 1
  claim grid.time_of_bar(bar) <= grid.time_of_bar(later)
  decreases later - bar

  if bar < later {
    later_steps_fall_later(grid, (bar - 1) * steps_per_bar, steps_per_bar)
    later_bars_fall_later(grid, bar + 1, later)
  }
}

proof fn parts_cancel(gone: Int, ms: Int, steps: Int, parts: Int) {
  require gone >= 0 and ms > 0 and steps > 0 and parts > 0
  claim gone * parts * ms / (steps * parts) == gone * ms / steps
}

proof fn parts_keep_pace(gone: Int, parts: Int, whole: Int, ms: Int, steps: Int) {
  require 0 <= gone <= whole * parts and parts > 0 and 0 < ms <= 750 * steps
  claim 0 <= gone * ms / (steps * parts) <= 750 * whole
}

proof fn pace_is_steady(pace: Pace, step: i32) {
  claim 150 <= pace.time_of(Int(step) + 1) - pace.time_of(step) <= 750
}

// A stretch's pace gives the right time even for the pin that ends it.
proof fn pace_holds_to_both_ends(grid: Grid, count: Size, step: Int) {
  require count <= grid.pins.size and step.abs() <= 1 << 32
  require count == 0 or grid.pins[count - 1].step() <= step
  require count == grid.pins.size or step <= grid.pins[count].step()
  claim grid.time_of(step) == grid.pace_after(count).time_of(step)
}

proof fn pace_has_its_nearest(pace: Pace, time: Time) {
  spec step = pace.nearest_step(time)
  claim pace.time_of(step - 1) < time < pace.time_of(step + 1)
  claim step.abs() < 100_000
  claim if time >= pace.pin.time { step >= pace.pin.step() } else { step <= pace.pin.step() }
  claim if time <= pace.pin.time + pace.ms { step <= pace.pin.step() + pace.steps }

  spec (gone, ms) = (step - pace.pin.step(), time - pace.pin.time)
  prove 2 * gone * pace.ms - pace.ms <= 2 * ms * pace.steps < 2 * gone * pace.ms + pace.ms
  prove (gone + 1) * pace.ms >= (ms + 1) * pace.steps
}

proof fn nearest_is_within_a_step(grid: Grid, time: Time) {
  spec step = grid.nearest_step_anywhere(time)
  claim grid.time_of(step - 1) < time < grid.time_of(step + 1)

  spec count = grid.pins.partition_point(pin => pin.time <= time)
  pace_has_its_nearest(grid.pace_after(count), time)
  pace_holds_to_both_ends(grid, count, step)
  if count > 0 and step == grid.pins[count - 1].step() {
    beats_stay_in_order(grid, i32(step - 1))
  } else {
    pace_holds_to_both_ends(grid, count, step - 1)
  }

  if count < grid.pins.size and step == grid.pins[count].step() {
    beats_stay_in_order(grid, i32(step))
  } else {
    pace_holds_to_both_ends(grid, count, step + 1)
  }
}
