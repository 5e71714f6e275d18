// Shows for tests. Cues that are drawn from a whole show's length would seldom meet, so a sketch
// crowds its cues into two bars, on a small pump.
import ./cue { Cue, Kind, Shape }
import ./nozzles { Nozzle }
import ./show { Show }
import ./water { Height }

type Early = Int where 0 <= it < 8
type Brief = Int where 1 <= it <= 6
type Weak = Int where 2000 <= it <= 5000
type Brisk = Int where 90 <= it <= 200

data Mark { kind: Kind, nozzle: Nozzle, last: Nozzle, step: Early, length: Brief, height: Height }

pub type Sketch { tempo: Brisk, capacity: Weak, marks: List<Mark> } where marks.size <= 16

pub fn Sketch.show(self) -> Show {
  cues = @marks.map(mark => {
    shape: Shape = match mark.kind {
      :burst => :burst
      :sweep => :sweep(mark.last, mark.length)
      :plume => :plume(mark.length)
    }

    Cue { shape, nozzle: mark.nozzle, step: mark.step, height: mark.height }
  })

  Show { tempo: @tempo, capacity: @capacity, cues }
}

pub fn burst(nozzle: Nozzle, step: Int, height: Height) -> Cue {
  Cue { shape: :burst, nozzle, step, height }
}

// Bursts that are due together, with heights in meters from west to east.
pub fn chord(step: Int, meters: [Int]) -> List<Cue> {
  List.filled_by(meters.size, nozzle => burst(nozzle, step, 10 * meters[nozzle]))
}
