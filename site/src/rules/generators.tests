// Random shows and pins, for tests to take as parameters. Cues that are drawn from a whole show's
// length would seldom meet, so a Sketch, a Phrase and a Passage each crowd theirs together.
import random
import ./beat
import ./cue { Cue, Kind, Shape, max_length }
import ./nozzles { Nozzle }
import ./pinning { Pin, Pins }
import ./plan { Plan }
import ./pump
import ./show { Show }
import ./units { Hundredths }
import ./water { Height }

type Early = Int where 0 <= it < 8
type Brief = Int where 1 <= it <= 6
type Weak = Int where 2000 <= it <= 5000
type Brisk = Hundredths where 90 <= it <= 200

data Mark { kind: Kind, nozzle: Nozzle, last: Nozzle, step: Early, length: Brief, height: Height }

// Any few cues within two bars, on a small pump.
pub type Sketch { tempo: Brisk, capacity: Weak, marks: List<Mark> } where marks.size <= 16

pub fn Sketch.show(self) -> Show {
  cues = @marks.map(mark => {
    shape: Shape = match mark.kind {
      :burst => :burst
      :sweep => :sweep(mark.last, mark.length)
      :plume => :plume(mark.length)
    }

    Cue { shape, nozzle: mark.nozzle, step: mark.step, height: mark.height }
  })

  Show { tempo: @tempo, capacity: @capacity, cues }
}

// A cue on every nozzle at once, of just a few heights, and some more close behind them.
pub type Phrase { tempo: Brisk, seed: u32 }

pub fn Phrase.show(self) -> Show {
  var dice = random.new(@seed), cues = List<Cue>()
  heights = List.filled_by(2 + dice.below(4), _ => 10 + 5 * dice.below(23))
  for i in 0..9 + dice.below(10) {
    (nozzle, step) = if i < 9 { (i, 0) } else { (dice.below(9), 1 + dice.below(5)) }
    shape: Shape = if dice.below(6) == 0 { :plume(1 + dice.below(6)) } else { :burst }
    cues.push(Cue { shape, nozzle, step, height: heights[dice.below(heights.size)] })
  }

  Show { tempo: @tempo, capacity: 2000 + 100 * dice.below(60), cues }
}

// Cues that crowd together anywhere in the 200 bars, at any tempo, on any pump, and of any length.
// They all come from the seed, since generated numbers lean toward small ones.
pub type Passage { seed: u32 }

pub fn Passage.show(self) -> Show {
  var dice = random.new(@seed), cues = List<Cue>()
  first_step = draw(edit dice, 0, beat.max_bars * beat.steps_per_bar - 1)
  steps = [2, 6, 16, max_length][dice.below(4)]
  capacity = draw(edit dice, pump.min_capacity, pump.max_capacity)

  // A large pump sags only under tall jets from most of the nozzles at once.
  chord_size = if dice.chance(0.7) { nozzles.count } else { 0 }
  lowest = if capacity > 8000 { 70 } else { water.min_height }
  heights = List.filled_by(1 + dice.below(5), _ => draw(edit dice, lowest, water.max_height))
  for i in 0..chord_size + dice.below(12) {
    length = draw(edit dice, 1, if dice.chance(0.5) { 6 } else { max_length })
    shape: Shape = match dice.below(6) {
      0 => :sweep(dice.below(nozzles.count), length)
      1 => :plume(length)
      else => :burst
    }

    cues.push(
      if i < chord_size {
        Cue { shape, nozzle: i, step: first_step, height: heights[dice.below(heights.size)] }
      } else {
        step = beat.within_show(first_step + dice.between(-2, steps))
        height = draw(edit dice, water.min_height, water.max_height)
        Cue { shape, nozzle: dice.below(nozzles.count), step, height }
      }
    )
  }

  dice.shuffle(edit cues)
  tempo = Hundredths.units(draw(edit dice, 100 * beat.min_tempo, 100 * beat.max_tempo))
  Show { tempo, capacity, cues }
}

pub fn Passage.pinned_show(self) -> Show {
  Show { ..@show(), pins: RandomPins { seed: @seed ^ 0x5555 }.pins() }
}

// Pins from the seed, on few of the bars or on all, with stretches that are often at a limit.
pub type RandomPins { seed: u32 }

pub fn RandomPins.pins(self) -> Pins {
  var dice = random.new(@seed)
  draw_pins(edit dice)
}

fn draw_pins(edit dice: random.Rng) -> Pins {
  var pins: List<Pin> = [Pin { bar: 1, time: draw(edit dice, 2000, 62_000) }]
  (share, last_bar) = ([0.02, 0.3, 1.0][dice.below(3)], draw(edit dice, 1, 300))
  for bar in 2..=min(last_bar, beat.max_bars) {
    if not dice.chance(share) { continue }
    last = pins[pins.size - 1]
    bars = bar - last.bar
    pins.push(Pin { bar, time: last.time + draw(edit dice, 1200 * bars, 6000 * bars) })
  }

  pins
}

// Any number in the range, and often one of its ends.
fn draw(edit dice: random.Rng, low: Int, high: Int) -> Int {
  match dice.below(8) {
    0 => low
    1 => high
    else => dice.between(low, high)
  }
}

// If passages stopped reaching these, the tests that draw them would pass without trying much.
test "passages sag in each corner of what a show can be, and some are skipped or left early" {
  shows = List.filled_by(200, seed => Passage { seed: u32(seed) }.show())
  sagging = shows.filter(show => Plan(show).shortfalls.any(it => it.opening is not none))
  expect sagging.any(show => show.tempo == 40) and sagging.any(show => show.tempo == 200)
  expect sagging.any(show => show.capacity == 2000) and sagging.any(show => show.capacity > 12_000)
  cues = sagging.flat_map(show => show.cues)
  expect cues.any(cue => cue.step == 0) and cues.any(cue => cue.step == 1599)
  expect cues.any(cue => cue.shape == :plume(64)) and cues.any(cue => cue.shape is :sweep(_, 64))

  plans = shows.map(show => Plan(show))
  expect plans.any(plan => plan.shortfalls.is_empty() and plan.outcomes.size > 9)
  expect plans.any(plan => plan.shortfalls.any(it => it.opening is none))
  fountains = plans.map(plan => plan.fountain)
  expect fountains.any(it => it.valves[0].openings.any(opening => it.early_ms(opening) > 0))
  expect fountains.any(
    it => it.valves.any(valve => not valve.openings.is_sorted_by(o => o.jet.peak))
  )
}
