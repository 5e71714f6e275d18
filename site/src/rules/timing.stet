// A jet that sags has less far to rise, so it would peak ahead of its beat. Three stages mend that:
// 1. The rounds here delay all such jets at once, which puts most of them back on it.
// 2. trimming.stet shortens each delay that the rounds leave late.
// 3. settling.stet moves the jets that are still early.
// `retime` does the first two, and plan.stet goes on to the third.
import ./fountain { Fountain, has_same_jets, is_fully_fed }
import ./jet { Opening }
import ./lateness
import ./trimming

// Moving a jet changes which others it shares the pump with, so the delays are found in rounds.
// Most shows settle in one or two, and some never do.
const max_rounds = 8

// No opening is delayed, and the pump feeds them all in full.
pub spec fn needs_no_delay(fountain: Fountain) -> Bool {
  every valve in fountain.valves {
    every opening in valve.openings { opening.delay == 0 and is_fully_fed(fountain, opening) }
  }
}

pub fn retime(undelayed: Fountain) -> Fountain {
  claim lateness.is_never_late(result)
  claim has_same_jets(undelayed, result)
  claim if needs_no_delay(undelayed) { result == undelayed }

  var fountain = undelayed
  for _ in 0..max_rounds {
    next = aim_at_beats(fountain)
    if next == fountain { break }
    fountain = next
  }

  trimming.trim_delays(fountain)
}

fn aim_at_beats(fountain: Fountain) -> Fountain {
  claim has_same_jets(fountain, result)
  claim if needs_no_delay(fountain) { result == fountain }

  with_delays(fountain, opening => opening.delay + fountain.early_ms(opening))
}

fn with_delays(fountain: Fountain, delay_for: fn(Opening) -> Int) -> Fountain {
  claim has_same_jets(fountain, result)
  spec keeps_all = every valve in fountain.valves {
    every opening in valve.openings { delay_for(opening) == opening.delay }
  }

  claim if keeps_all { result == fountain }

  var next = copy fountain
  for nozzle, valve in fountain.valves {
    for index, opening in valve.openings {
      next.valves[nozzle].set_delay(index, delay_for(opening))
    }
  }

  next
}
