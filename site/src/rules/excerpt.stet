// A few bars of the valve schedule, on a clock of their own, to rehearse.
import ./beat { lead_in_ms, max_bars }
import ./fountain { Fountain }
import ./grid { Grid }
import ./nozzles
import ./pinning { Bar }
import ./schedule { Command }
import ./valve { rest_ms }

pub data Bars { from: Bar, to: Bar } where from <= to

pub fn Bars.name(self) -> Text {
  if @from == @to { "bar {@from}" } else { "bars {@from} to {@to}" }
}

// What the two fields ask for.
pub type Choice = whole_show | bars(Bars) | refused(reason: Text)

pub fn choose(typed_from: Str, typed_to: Str) -> Choice {
  if typed_from.is_blank() and typed_to.is_blank() { return :whole_show }
  from = read_bar(typed_from) else return refuse("From bar", typed_from)
  to = read_bar(typed_to) else return refuse("To bar", typed_to)
  if to < from { :refused("To bar can't be before From bar.") } else { :bars(Bars { from, to }) }
}

fn read_bar(typed: Str) -> Bar? { Bar.of(try typed.trim().to_int()) }

fn refuse(field: Str, typed: Str) -> Choice {
  if typed.is_blank() {
    return :refused("Fill in {field} too, or clear both for the whole show.")
  }

  :refused("{field} must be a whole number from 1 to {max_bars}.")
}

// These times are on the show's clock.
pub data Excerpt { start: Int, end: Int } where 0 <= start < end

pub fn Excerpt.new(grid: Grid, bars: Bars) -> Excerpt {
  Excerpt { start: grid.time_of_bar(bars.from) - lead_in_ms, end: grid.time_of_bar(bars.to + 1) }
}

pub fn Excerpt.length(self) -> Int { @end - @start }

// How far into the recording the first bar's line is. That line is a lead-in after the excerpt's
// start, and the recording began a lead-in after the show's, so the two cancel.
pub fn Excerpt.music_from(self) -> Int { @start }

// Whether the command's jet has its valve open for any of the excerpt. An opening and its closing
// get the same answer, so neither is ever kept without the other.
fn Excerpt.includes(self, command: Command) -> Bool {
  opens = if command.action == :open { command.time } else { command.time - command.jet.duration }
  opens < @end and @start < opens + command.jet.duration
}

// The same command on the excerpt's clock. One that's beyond an end is sent at that end.
fn Excerpt.retimed(self, command: Command) -> Command {
  Command { ..command, time: command.time.clamp(@start, @end) - @start }
}

// The excerpt's commands, in the order that they're sent.
pub fn Excerpt.commands(self, fountain: Fountain) -> List<Command> {
  schedule.commands(fountain).filter(it => @includes(it)).map(it => @retimed(it))
}

// The commands that had to move to an end, which cuts their jets short.
pub fn Excerpt.cuts(self, fountain: Fountain) -> List<Command> {
  schedule.commands(fountain)
    .filter(it => @includes(it) and not (@start <= it.time <= @end))
    .map(it => @retimed(it))
}

// The least wait between one run and the next that leaves every valve its rest.
pub fn Excerpt.pause_ms(self, fountain: Fountain) -> Int {
  commands = @commands(fountain)
  var pause = 0
  for nozzle in 0..nozzles.count {
    first = commands.first_where(it => it.jet.nozzle == nozzle) else continue
    last = commands.last_where(it => it.jet.nozzle == nozzle) else continue
    pause = max(pause, rest_ms - (@length() - last.time) - first.time)
  }

  pause
}
