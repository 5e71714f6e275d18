// A cue is what the designer places: a moment when water should peak, and how high.
import json { Json }
import ./beat { Step }
import ./grid { Grid, later_steps_fall_later }
import ./jet { Jet, Time, lag_ms }
import ./nozzles { Nozzle }
import ./water { Height }

// A burst runs for this long, and so does each jet of a sweep.
pub const burst_ms = 300

pub const max_length = 64

// How many steps a sweep or a plume lasts.
pub type Length = Int where 1 <= it <= max_length

// A sweep is a burst from each nozzle in turn, from the cue's own to the `last`.
pub type Shape = burst | sweep(last: Nozzle, length: Length) | plume(length: Length)

pub table Kind | label: Str {
  burst        | "Burst"
  sweep        | "Sweep"
  plume        | "Plume"
}

// The color of the lamp under the water.
pub table Light | label: Str | color: Literal {
  ice           | "Ice"      | "#cfeaff"
  aqua          | "Aqua"     | "#3fd4f5"
  jade          | "Jade"     | "#5fe8b0"
  gold          | "Gold"     | "#ffd879"
  rose          | "Rose"     | "#ff8fc4"
  violet        | "Violet"   | "#ae9bff"
}

pub data Cue { shape: Shape, nozzle: Nozzle, step: Step, height: Height, light: Light = :ice }
pub Cue is Json

pub fn Cue.kind(self) -> Kind {
  match @shape {
    :burst => :burst
    :sweep(_, _) => :sweep
    :plume(_) => :plume
  }
}

// How many steps there are from its first peak to its last.
pub fn Cue.length(self) -> Int {
  match @shape {
    :burst => 0
    :sweep(_, length) | :plume(length) => length
  }
}

pub fn Cue.last_step(self) -> Int { @step + @length() }

pub fn Cue.last_nozzle(self) -> Nozzle {
  if @shape is :sweep(last, _) { last } else { @nozzle }
}

pub fn Cue.name(self) -> Text {
  place = if @shape is :sweep(last, _) {
    "from {nozzles.name(@nozzle)} to {nozzles.name(last)}"
  } else {
    "on {nozzles.name(@nozzle)}"
  }

  "{@kind().label} {place} at {beat.name(@step)}"
}

// The jets that play this cue, which is at `position` in its show.
pub fn Cue.jets(self, position: Size, grid: Grid) -> List<Jet> {
  claim never panics
  claim every jet in result { jet.cue == position and water.reach(jet.flow) >= @height }
  claim result.size == (@last_nozzle() - @nozzle).abs() + 1
  claim result[0].nozzle == @nozzle and result[0].peak == grid.time_of(@step)

  // They take each nozzle in turn, and ask for no more height than the cue does.
  claim every hop, jet in result {
    jet.nozzle == if @last_nozzle() < @nozzle { @nozzle - hop } else { @nozzle + hop }
  }

  claim every jet in result { jet.flow == water.flow_for(@height) }

  // A sweep's peaks are evenly spaced, rounded down to a millisecond, and its last is on its step.
  // Across a pin, they're evenly spaced in beats.
  spec starts = grid.time_of(@step)
  spec ends = grid.time_of(@last_step())
  claim every hop in 1..result.size {
    result[hop].peak
      == if grid.has_pin_between(@step, @last_step()) {
        grid.time_of_part(@step * (result.size - 1) + @length() * hop, result.size - 1)
      } else {
        starts + (ends - starts) * hop / (result.size - 1)
      }
  }

  claim result.size == 1 or result[result.size - 1].peak == ends

  // A plume runs for as long as it's held.
  claim every jet in result {
    jet.duration == if @shape is :plume(_) { ends - starts } else { burst_ms }
  }

  // Even on the first beat, the valve needn't open before the clock starts.
  claim every jet in result { jet.launch() >= lag_ms }

  proof later_steps_fall_later(grid, @step, u8(@length()))
  first_peak = grid.time_of(@step)
  span = grid.time_of(@last_step()) - first_peak
  duration = if @shape is :plume(_) { span } else { burst_ms }
  flow = water.flow_for(@height)
  across = @last_nozzle() - @nozzle
  hops = across.abs()
  crosses_pin = hops > 0 and grid.has_pin_between(@step, @last_step())

  List.filled_by(hops + 1, hop => {
    nozzle = @nozzle + hop * across.sign()
    peak = if crosses_pin {
      grid.time_of_part(@step * hops + @length() * hop, hops)
    } else {
      first_peak + span * hop / max(hops, 1)
    }

    prove 0 <= span * hop / max(hops, 1) <= span
    prove (@step * hops + @length() * hop) / max(hops, 1) <= @last_step()
    prove 2000 <= peak <= 3_600_000
    Jet { cue: position, nozzle, flow, peak, duration }
  })
}

// The same cue on the other side of the fountain.
pub fn Cue.mirrored(self) -> Cue {
  shape: Shape = match @shape {
    :sweep(last, length) => :sweep(nozzles.opposite(last), length)
    else => @shape
  }

  Cue { ..self, shape, nozzle: nozzles.opposite(@nozzle) }
}
