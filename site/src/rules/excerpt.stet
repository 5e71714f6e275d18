// A few bars of the valve schedule, on a clock of their own, to rehearse.
import ./beat { lead_in_ms, max_bars }
import ./fountain { Fountain }
import ./grid { Grid, later_bars_fall_later }
import ./jet { Opening }
import ./nozzles { Nozzle }
import ./pinning { Bar }
import ./plan { Plan }
import ./schedule { Command, sent_to, takes_turns }
import ./show { Show }
import ./valve { rest_ms }

part proofs/excerpt

pub data Bars { from: Bar, to: Bar } where from <= to

pub fn Bars.name(self) -> Text {
  if @from == @to { "bar {@from}" } else { "bars {@from} to {@to}" }
}

// What the two fields ask for.
pub type Choice = whole_show | bars(Bars) | refused(reason: Text)

pub fn choose(typed_from: Str, typed_to: Str) -> Choice {
  if typed_from.is_blank() and typed_to.is_blank() { return :whole_show }
  from = read_bar(typed_from) else return refuse("From bar", typed_from)
  to = read_bar(typed_to) else return refuse("To bar", typed_to)
  if to < from { :refused("To bar can't be before From bar.") } else { :bars(Bars { from, to }) }
}

fn read_bar(typed: Str) -> Bar? { Bar.of(try typed.trim().to_int()) }

fn refuse(field: Str, typed: Str) -> Choice {
  if typed.is_blank() {
    return :refused("Fill in {field} too, or clear both for the whole show.")
  }

  :refused("{field} must be a whole number from 1 to {max_bars}.")
}

// These times are on the show's clock.
pub data Excerpt { start: Int, end: Int } where 0 <= start < end

pub fn Excerpt.new(grid: Grid, bars: Bars) -> Excerpt {
  claim never panics
  claim result.start == grid.time_of(8 * (bars.from - 1)) - 2000
  claim result.end == grid.time_of(8 * bars.to)

  proof later_bars_fall_later(grid, bars.from, bars.to + 1)
  Excerpt { start: grid.time_of_bar(bars.from) - lead_in_ms, end: grid.time_of_bar(bars.to + 1) }
}

pub fn Excerpt.length(self) -> Int { @end - @start }

// How far into the recording From bar's line is. The line is 2 s into the excerpt, and the music
// starts 2 s into the show, so the two cancel.
pub fn Excerpt.music_from(self) -> Int { @start }

// Whether the command's jet has its valve open for any of the excerpt. An opening and its closing
// get the same answer, so neither is ever kept without the other.
fn Excerpt.includes(self, command: Command) -> Bool {
  opens = if command.action == :open { command.time } else { command.time - command.jet.duration }
  opens < @end and @start < opens + command.jet.duration
}

// The same command on the excerpt's clock. One that's beyond an end is sent at that end.
fn Excerpt.retimed(self, command: Command) -> Command {
  Command { ..command, time: command.time.clamp(@start, @end) - @start }
}

// The excerpt's commands, in the order that they're sent.
pub fn Excerpt.commands(self, fountain: Fountain) -> List<Command> {
  claim every command in result { 0 <= command.time <= @end - @start }
  claim every i in 1..result.size { result[i - 1].time <= result[i].time }

  // They keep the whole schedule's order.
  claim result == part_of(schedule.commands(fountain), self)

  schedule.commands(fountain).filter(it => @includes(it)).map(it => @retimed(it))
}

// The commands hold the valve open for just as much of each opening as is within the excerpt.
spec fn plays_within(commands: [Command], openings: [Opening], part: Excerpt) -> Bool {
  within = openings.filter(it => max(it.opens(), part.start) < min(it.closes(), part.end))
  commands.size == 2 * within.size and every pair, opening in within {
    (first, second) = (commands[2 * pair], commands[2 * pair + 1])
    part.start + first.time == max(opening.opens(), part.start)
      and part.start + second.time == min(opening.closes(), part.end)
      and first.jet == opening.jet
      and second.jet == opening.jet
  }
}

// Wherever an excerpt's ends fall, it leaves no valve open, closes none that wasn't, and costs none
// its rest.
pub proof fn each_valve_plays_its_part(show: Show, part: Excerpt, nozzle: Nozzle) {
  claim if Plan(show) returns plan {
    if part.commands(plan.fountain) returns all {
      sent = sent_to(all, nozzle)
      takes_turns(sent) and plays_within(sent, plan.fountain.valves[nozzle].openings, part)
    }
  }

  if Plan(show) returns plan {
    if schedule.commands(plan.fountain) returns all {
      schedule.each_valve_gets_its_own_openings(show, nozzle)
      an_excerpt_keeps_valves_apart(all, part, nozzle)
      an_excerpt_keeps_turns(sent_to(all, nozzle), plan.fountain.valves[nozzle].openings, part)
    }
  }
}

// The commands that had to move to an end, which cuts their jets short.
pub fn Excerpt.cuts(self, fountain: Fountain) -> List<Command> {
  schedule.commands(fountain)
    .filter(it => @includes(it) and not (@start <= it.time <= @end))
    .map(it => @retimed(it))
}

// The least wait between one run and the next that leaves every valve its rest.
pub fn Excerpt.pause_ms(self, fountain: Fountain) -> Int {
  // No command of one run is within a rest of the same valve's in the next.
  spec all = @commands(fountain)
  claim every earlier in all {
    every later in all {
      earlier.jet.nozzle != later.jet.nozzle
        or earlier.time + rest_ms <= @end - @start + result + later.time
    }
  }

  commands = @commands(fountain)
  var pause = 0
  for nozzle in 0..nozzles.count {
    invariant every earlier in commands {
      every later in commands {
        earlier.jet.nozzle >= nozzle
          or earlier.jet.nozzle != later.jet.nozzle
          or earlier.time + rest_ms <= @end - @start + pause + later.time
      }
    }

    times = commands.filter(it => it.jet.nozzle == nozzle).map(it => it.time)
    (some(first), some(last)) = (times.min(), times.max()) else continue
    pause = max(pause, rest_ms - (@length() - last) - first)
  }

  pause
}
