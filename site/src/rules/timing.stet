// A jet that sags has less far to rise, so it would peak ahead of its beat. This delays all such
// jets at once, which puts most of them back on it. settling.stet sees to the rest.
import ./flurries { Flurry }
import ./fountain { Fountain, has_same_jets, is_fully_fed }
import ./jet { Opening }

// Moving a jet changes which others it shares the pump with, so the delays are found in rounds.
// Most shows settle in one or two, and some never do.
const max_rounds = 8

pub spec fn is_never_late(fountain: Fountain) -> Bool {
  every valve in fountain.valves {
    every opening in valve.openings { fountain.first_peak(opening) <= opening.jet.peak }
  }
}

// No opening is delayed, and the pump feeds them all in full.
pub spec fn needs_no_delay(fountain: Fountain) -> Bool {
  every valve in fountain.valves {
    every opening in valve.openings { opening.delay == 0 and is_fully_fed(fountain, opening) }
  }
}

pub fn retime(undelayed: Fountain) -> Fountain {
  claim is_never_late(result)
  claim has_same_jets(undelayed, result)
  claim if needs_no_delay(undelayed) { result == undelayed }

  var fountain = undelayed
  for _ in 0..max_rounds {
    next = aim_at_beats(fountain)
    if next == fountain { break }
    fountain = next
  }

  // Where the rounds haven't settled, a jet is better early than late.
  for _ in 1..max_rounds {
    if not has_late_jet(fountain) { return fountain }
    fountain = without_late_delays(fountain)
  }

  without_late_flurries(fountain)
}

fn has_late_jet(fountain: Fountain) -> Bool {
  fountain.valves.any(valve => valve.openings.any(opening => fountain.early_ms(opening) < 0))
}

fn aim_at_beats(fountain: Fountain) -> Fountain {
  claim has_same_jets(fountain, result)
  claim if needs_no_delay(fountain) { result == fountain }

  with_delays(fountain, opening => opening.delay + fountain.early_ms(opening))
}

fn without_late_delays(fountain: Fountain) -> Fountain {
  with_delays(fountain, opening => if fountain.early_ms(opening) < 0 { 0 } else { opening.delay })
}

// Taking back one jet's delay can make the next one late, and so on through a long flurry. This
// takes back all of such a flurry's delays at once, and leaves the rest of the show as it is.
fn without_late_flurries(fountain: Fountain) -> Fountain {
  claim has_same_jets(fountain, result)
  claim is_never_late(result)

  openings = fountain.valves.flat_map(valve => valve.openings)
  late = openings.filter(opening => fountain.early_ms(opening) < 0)
  unsettled = flurries.among(openings).filter(flurry => late.any(it => flurry.holds(it)))
  next = with_delays(fountain, opening => {
    if unsettled.any(flurry => flurry.holds(opening)) { 0 } else { opening.delay }
  })

  prove every valve in fountain.valves {
    every it in valve.openings { openings.has(it) }
  }

  proof other_flurries_keep_their_flow(fountain, next, unsettled)
  next
}

spec fn is_clear_of(undone: [Flurry], opening: Opening) -> Bool {
  every flurry in undone {
    opening.end() <= flurry.from or flurry.to <= opening.jet.launch()
  }
}

// A jet with no delay is never late, and the demand changes only within the flurries that lose
// theirs.
proof fn other_flurries_keep_their_flow(before: Fountain, after: Fountain, undone: [Flurry]) {
  require has_same_jets(before, after)
  require every nozzle, valve in before.valves {
    every index, was in valve.openings {
      now = after.valves[nozzle].openings[index]
      if undone.any(flurry => flurry.holds(was)) {
        now.delay == 0
      } else {
        now == was and is_clear_of(undone, was) and before.early_ms(was) >= 0
      }
    }
  }

  claim is_never_late(after)

  prove every time: Int {
    undone.any(it => it.from <= time < it.to) or after.demand_at(time) == before.demand_at(time)
  } by {
    prove every nozzle, valve in before.valves {
      undone.any(it => it.from <= time < it.to)
        or after.valves[nozzle].asked_at(time) == valve.asked_at(time)
    }
  }
}

fn with_delays(fountain: Fountain, delay_for: fn(Opening) -> Int) -> Fountain {
  claim has_same_jets(fountain, result)
  spec keeps_all = every valve in fountain.valves {
    every opening in valve.openings { delay_for(opening) == opening.delay }
  }

  claim if keeps_all { result == fountain }

  claim every nozzle, valve in fountain.valves {
    every index, was in valve.openings {
      obeys_a_cut(was, delay_for(was), result.valves[nozzle].openings[index])
    }
  }

  var next = copy fountain
  for nozzle, valve in fountain.valves {
    // The valves before this one have their new delays, and the others are untouched.
    invariant every done in 0..nozzle {
      every index, was in fountain.valves[done].openings {
        obeys_a_cut(was, delay_for(was), next.valves[done].openings[index])
      }
    }

    invariant every left in nozzle..fountain.valves.size {
      next.valves[left] == fountain.valves[left]
    }

    for index, opening in valve.openings {
      invariant every i, was in valve.openings {
        now = next.valves[nozzle].openings[i]
        if i < index { obeys_a_cut(was, delay_for(was), now) } else { now == was }
      }

      next.valves[nozzle].set_delay(index, delay_for(opening))
    }
  }

  next
}

// A rest can limit a longer delay, but never one that's kept or cut.
spec fn obeys_a_cut(was: Opening, wanted: Int, now: Opening) -> Bool {
  if 0 <= wanted <= was.delay { now.delay == wanted }
}
