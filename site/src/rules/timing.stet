// A jet that sags has less far to rise, so it would peak ahead of its beat. This delays all such
// jets at once, which puts most of them back on it. settling.stet sees to the rest.
import ./cutting
import ./fountain { Fountain, has_same_jets, is_fully_fed }
import ./jet { Opening }

// Moving a jet changes which others it shares the pump with, so the delays are found in rounds.
// Most shows settle in one or two, and some never do.
const max_rounds = 8

// A delayed jet whose sag lifts has further to rise again. That water may be this late.
pub const max_late_ms = 150

// Its first water is late, or its highest is later than the limit allows.
pub spec fn is_late(fountain: Fountain, opening: Opening) -> Bool {
  fountain.first_peak(opening) > opening.jet.peak or any time in opening.start()..opening.end() {
    opening.late_ms(fountain.flow_of(opening, time)) > max_late_ms
  }
}

pub spec fn is_never_late(fountain: Fountain) -> Bool {
  every valve in fountain.valves {
    every opening in valve.openings { not is_late(fountain, opening) }
  }
}

// How much sooner an opening would have to start, with the flows that it gets now, not to be late.
pub fn excess_ms(fountain: Fountain, opening: Opening) -> Int {
  claim 0 <= result <= opening.delay
  claim (result > 0) == is_late(fountain, opening)

  if opening.delay == 0 { return 0 }
  first = max(0, -fountain.early_ms(opening))

  // No water is later than its delay, so most openings needn't be followed to their ends.
  if opening.delay <= max_late_ms { return first }
  max(first, opening.late_ms(fountain.highest_flow(opening)) - max_late_ms)
}

// No opening is delayed, and the pump feeds them all in full.
pub spec fn needs_no_delay(fountain: Fountain) -> Bool {
  every valve in fountain.valves {
    every opening in valve.openings { opening.delay == 0 and is_fully_fed(fountain, opening) }
  }
}

pub fn retime(undelayed: Fountain) -> Fountain {
  claim is_never_late(result)
  claim has_same_jets(undelayed, result)
  claim if needs_no_delay(undelayed) { result == undelayed }

  var fountain = undelayed
  for _ in 0..max_rounds {
    next = aim_at_beats(fountain)
    if next == fountain { break }
    fountain = next
  }

  cutting.cut_back(fountain)
}

fn aim_at_beats(fountain: Fountain) -> Fountain {
  claim has_same_jets(fountain, result)
  claim if needs_no_delay(fountain) { result == fountain }

  with_delays(fountain, opening => opening.delay + fountain.early_ms(opening))
}

fn with_delays(fountain: Fountain, delay_for: fn(Opening) -> Int) -> Fountain {
  claim has_same_jets(fountain, result)
  spec keeps_all = every valve in fountain.valves {
    every opening in valve.openings { delay_for(opening) == opening.delay }
  }

  claim if keeps_all { result == fountain }

  var next = copy fountain
  for nozzle, valve in fountain.valves {
    for index, opening in valve.openings {
      next.valves[nozzle].set_delay(index, delay_for(opening))
    }
  }

  next
}
