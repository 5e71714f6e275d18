import ./builders { pinned }
import ./generators { RandomPins }
import ./grid_model { modeled_time }

const steady = Grid { tempo: 120 }

expect steady.time_of(0) == 2000
expect steady.time_of(8) == 4000
expect Grid { tempo: 70 }.time_of(1400) == 602_000

expect [0, 2124, 2125, 401_999].filter_map(time => steady.nearest_step_in_show(time))
  == [0, 0, 1, 1599]

expect steady.nearest_step_in_show(402_000) is none

test "a tempo moves only what's after the last pin, and a pin only what's beside it" {
  steps = [0, 9, 32, 44, 56]
  var grid = Grid { tempo: 120, pins: pinned([(1, 2350), (5, 11_350), (7, 14_550)]) }
  expect [0, 1, 2].map(position => grid.tempo_from(position)) == [106.67, 150, 120]
  expect steps.map(step => grid.time_of(step)) == [2350, 4881, 11_350, 13_750, 16_550]
  grid.tempo = 60
  expect steps.map(step => grid.time_of(step)) == [2350, 4881, 11_350, 13_750, 18_550]
  grid.pins = pinning.without_pin(grid.pins, 5)
  expect steps.map(step => grid.time_of(step)) == [2350, 4637, 10_483, 13_533, 18_550]
}

test "a step is the nearest one to its own time" (step: Step, tempo: Tempo, drawn: RandomPins) {
  for grid in [Grid { tempo }, Grid { tempo, pins: drawn.pins() }] {
    expect grid.nearest_step_in_show(grid.time_of(step)) == step
    expect (grid.steps_at(F64(grid.time_of(step))) - F64(step)).abs() < 0.01
  }
}

test "every step is where a plain model has it" (tempo: Tempo, drawn: RandomPins) {
  grid = Grid { tempo, pins: drawn.pins() }
  for step in 0..1700 {
    expect grid.time_of(step) == modeled_time(tempo, grid.pins, step, 1)
  }
}

test "the nearest bar is the first of those whose lines are closest" (
  tempo: Tempo,
  drawn: RandomPins,
) {
  grid = Grid { tempo, pins: drawn.pins() }
  expect grid.nearest_bar(0) == 1
  for bar in 1..=205 {
    (line, next) = (grid.time_of_bar(bar), grid.time_of_bar(bar + 1))
    middle = (line + next) / 2
    expect [line, middle, middle + 1, next - 1].map(time => grid.nearest_bar(time))
      == [bar, bar, bar + 1, bar + 1]
  }
}

test "nudges from the start of the clock stop on every step, there and back" (
  tempo: Tempo,
  drawn: RandomPins,
) {
  for grid in [Grid { tempo }, Grid { tempo, pins: drawn.pins() }] {
    var time = 0
    while time < grid.pins[0].time { time = grid.nudged(time, true) }
    for step in 0..=max_bars * steps_per_bar {
      expect time == grid.time_of(step)
      later = grid.nudged(time, true)
      expect grid.nudged(later, false) == time
      time = later
    }
  }
}
