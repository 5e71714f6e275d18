// Shows for tests. Cues that are drawn from a whole show's length would seldom meet, so a sketch
// crowds its cues into two bars, on a small pump.
import random
import ./cue { Cue, Kind, Shape }
import ./nozzles { Nozzle }
import ./show { Show }
import ./water { Height }

type Early = Int where 0 <= it < 8
type Brief = Int where 1 <= it <= 6
type Weak = Int where 2000 <= it <= 5000
type Brisk = Int where 90 <= it <= 200

data Mark { kind: Kind, nozzle: Nozzle, last: Nozzle, step: Early, length: Brief, height: Height }

pub type Sketch { tempo: Brisk, capacity: Weak, marks: List<Mark> } where marks.size <= 16

pub fn Sketch.show(self) -> Show {
  cues = @marks.map(mark => {
    shape: Shape = match mark.kind {
      :burst => :burst
      :sweep => :sweep(mark.last, mark.length)
      :plume => :plume(mark.length)
    }

    Cue { shape, nozzle: mark.nozzle, step: mark.step, height: mark.height }
  })

  Show { tempo: @tempo, capacity: @capacity, cues }
}

// A cue on every nozzle at once, of just a few heights, and some more close behind them.
pub type Phrase { tempo: Brisk, seed: u32 }

pub fn Phrase.show(self) -> Show {
  var dice = random.new(@seed), cues = List<Cue>()
  heights = List.filled_by(2 + dice.below(4), _ => 10 + 5 * dice.below(23))
  for i in 0..9 + dice.below(10) {
    (nozzle, step) = if i < 9 { (i, 0) } else { (dice.below(9), 1 + dice.below(5)) }
    shape: Shape = if dice.below(6) == 0 { :plume(1 + dice.below(6)) } else { :burst }
    cues.push(Cue { shape, nozzle, step, height: heights[dice.below(heights.size)] })
  }

  Show { tempo: @tempo, capacity: 2000 + 100 * dice.below(60), cues }
}

pub fn burst(nozzle: Nozzle, step: Int, height: Height) -> Cue {
  Cue { shape: :burst, nozzle, step, height }
}

// Bursts that are due together, with heights in meters from west to east.
pub fn chord(step: Int, meters: [Int]) -> List<Cue> {
  List.filled_by(meters.size, nozzle => burst(nozzle, step, 10 * meters[nozzle]))
}
