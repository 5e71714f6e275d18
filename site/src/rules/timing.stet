// A jet that sags has less far to rise, so it would peak ahead of its beat. This delays all such
// jets at once, which puts most of them back on it. settling.stet sees to the rest.
import ./fountain { Fountain, has_same_jets, is_fully_fed }
import ./jet { Opening }

// Moving a jet changes which others it shares the pump with, so the delays are found in rounds.
// Most shows settle in one or two, and some never do.
const max_rounds = 8

pub spec fn is_never_late(fountain: Fountain) -> Bool {
  every valve in fountain.valves {
    every opening in valve.openings { fountain.first_peak(opening) <= opening.jet.peak }
  }
}

// No opening is delayed, and the pump feeds them all in full.
pub spec fn needs_no_delay(fountain: Fountain) -> Bool {
  every valve in fountain.valves {
    every opening in valve.openings { opening.delay == 0 and is_fully_fed(fountain, opening) }
  }
}

pub fn retime(undelayed: Fountain) -> Fountain {
  claim if is_never_late(undelayed) { is_never_late(result) }
  claim has_same_jets(undelayed, result)
  claim if needs_no_delay(undelayed) { result == undelayed }

  var fountain = undelayed
  for _ in 0..max_rounds {
    next = aim_at_beats(fountain)
    if next == fountain { break }
    fountain = next
  }

  // Where the rounds haven't settled, a jet is better early than late.
  for _ in 0..max_rounds {
    if not has_late_jet(fountain) { return fountain }
    fountain = without_late_delays(fountain)
  }

  undelayed
}

fn has_late_jet(fountain: Fountain) -> Bool {
  fountain.valves.any(valve => valve.openings.any(opening => fountain.early_ms(opening) < 0))
}

fn aim_at_beats(fountain: Fountain) -> Fountain {
  claim has_same_jets(fountain, result)
  claim if needs_no_delay(fountain) { result == fountain }

  with_delays(fountain, opening => opening.delay + fountain.early_ms(opening))
}

fn without_late_delays(fountain: Fountain) -> Fountain {
  with_delays(fountain, opening => if fountain.early_ms(opening) < 0 { 0 } else { opening.delay })
}

fn with_delays(fountain: Fountain, delay_for: fn(Opening) -> Int) -> Fountain {
  claim has_same_jets(fountain, result)
  spec keeps_all = every valve in fountain.valves {
    every opening in valve.openings { delay_for(opening) == opening.delay }
  }

  claim if keeps_all { result == fountain }

  var next = copy fountain
  for nozzle, valve in fountain.valves {
    invariant if keeps_all { next == fountain }

    for index, opening in valve.openings {
      next.valves[nozzle].set_delay(index, delay_for(opening))
    }
  }

  next
}
