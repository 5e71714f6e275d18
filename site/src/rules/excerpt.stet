// A few bars of the valve schedule, on a clock of their own, to rehearse.
import ./beat { lead_in_ms }
import ./fountain { Fountain }
import ./grid { Grid }
import ./pinning { Bar }
import ./schedule { Command }

pub data Bars { from: Bar, to: Bar } where from <= to

// These times are on the show's clock.
pub data Excerpt { start: Int, end: Int } where 0 <= start < end

pub fn Excerpt.new(grid: Grid, bars: Bars) -> Excerpt {
  Excerpt { start: grid.time_of_bar(bars.from) - lead_in_ms, end: grid.time_of_bar(bars.to + 1) }
}

pub fn Excerpt.length(self) -> Int { @end - @start }

// Whether the command's jet has its valve open for any of the excerpt. An opening and its closing
// get the same answer, so neither is ever kept without the other.
fn Excerpt.includes(self, command: Command) -> Bool {
  opens = if command.action == :open { command.time } else { command.time - command.jet.duration }
  opens < @end and @start < opens + command.jet.duration
}

// The same command on the excerpt's clock. One that's beyond an end is sent at that end.
fn Excerpt.retimed(self, command: Command) -> Command {
  Command { ..command, time: command.time.clamp(@start, @end) - @start }
}

// The excerpt's commands, in the order that they're sent.
pub fn Excerpt.commands(self, fountain: Fountain) -> List<Command> {
  schedule.commands(fountain).filter(it => @includes(it)).map(it => @retimed(it))
}
