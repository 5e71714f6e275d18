// Works backward from a show's peaks to its valve times, and says what becomes of each jet.
import ./fountain { Fountain, has_same_jets, is_fully_fed }
import ./jet { Jet, Opening }
import ./lateness
import ./load
import ./moves
import ./nozzles
import ./pump
import ./settling
import ./show { Show }
import ./timing
import ./units
import ./valve
import ./water { Flow }

// `lowest` and `highest` are the least and the greatest flow that the jet gets, and `lowest_ms` is
// all of its time at the least. It has no opening, and no flow, if it's skipped because its valve
// hasn't rested.
pub data Outcome { jet: Jet, opening: Opening?, lowest: Flow, highest: Flow, lowest_ms: Int }

pub fn Outcome.falls_short(self) -> Bool { @lowest < @jet.flow }

pub data Plan { fountain: Fountain, outcomes: List<Outcome>, shortfalls: List<Outcome> }

// The jet's valve opens for it, it peaks on time, and it gets all of its flow for as long as it
// runs.
spec fn plays_in_full(fountain: Fountain, jet: Jet) -> Bool {
  any opening in fountain.valves[jet.nozzle].openings {
    opening.jet == jet
      and fountain.first_peak(opening) == jet.peak
      and every time in opening.start()..opening.end() {
        fountain.flows_at(time)[jet.nozzle] == jet.flow
      }
  }
}

// Each opening is for one of these jets, on that jet's own valve, and no jet has two.
spec fn plays_only(fountain: Fountain, jets: [Jet]) -> Bool {
  every nozzle, valve in fountain.valves {
    valve.openings.all_distinct(opening => opening.jet)
      and every opening in valve.openings { opening.jet.nozzle == nozzle and jets.has(opening.jet) }
  }
}

spec fn is_played(fountain: Fountain, jet: Jet) -> Bool {
  any opening in fountain.valves[jet.nozzle].openings { opening.jet == jet }
}

// Whichever of these went first, one valve couldn't play both on time and rest between them.
spec fn are_too_close(a: Jet, b: Jet) -> Bool {
  a.launch() < b.launch() + b.duration + valve.rest_ms
    and b.launch() < a.launch() + a.duration + valve.rest_ms
}

// The jet's valve plays another that's too close to it, and that peaks no later.
spec fn is_crowded_out(fountain: Fountain, jet: Jet) -> Bool {
  any other in fountain.valves[jet.nozzle].openings {
    other.jet != jet and other.jet.peak <= jet.peak and are_too_close(other.jet, jet)
  }
}

// An outcome has the opening that the valve really plays, and the flows that it really gets.
spec fn is_truthful(fountain: Fountain, outcome: Outcome) -> Bool {
  opaque

  jet = outcome.jet
  opening = outcome.opening else return outcome.lowest == 0 and not is_played(fountain, jet)
  (start, end) = (opening.start(), opening.end())
  opening.jet == jet
    and fountain.valves[jet.nozzle].openings.has(opening)
    and every time in start..end {
      outcome.lowest <= fountain.flows_at(time)[jet.nozzle] <= outcome.highest
    }
    and any time in start..end { fountain.flows_at(time)[jet.nozzle] == outcome.lowest }
    and any time in start..end { fountain.flows_at(time)[jet.nozzle] == outcome.highest }
    and outcome.lowest_ms
      == range_list(start, end).count(time => fountain.flows_at(time)[jet.nozzle] == outcome.lowest)
}

// The jet is skipped, or runs at a moment when the valves ask for more than the pump has.
spec fn is_deprived(fountain: Fountain, jet: Jet) -> Bool {
  every opening in fountain.valves[jet.nozzle].openings {
    opening.jet != jet or not is_fully_fed(fountain, opening)
  }
}

pub fn Plan.new(show: Show) -> Plan {
  // Every edit runs this, so a show on which it didn't return would freeze or blank the page.
  claim terminates
  claim never panics

  claim result.fountain.capacity == show.capacity
  claim every time: Int { result.fountain.flows_at(time).sum() <= show.capacity }
  claim lateness.is_never_late(result.fountain)

  // No flow that a jet ever gets has a rise that would put its peak over 150 ms late.
  claim every nozzle, valve in result.fountain.valves {
    every opening in valve.openings {
      every time in opening.start()..opening.end() {
        flow = result.fountain.flows_at(time)[nozzle]
        opening.opens() + jet.lag_ms + water.rise_ms(flow) - opening.jet.peak <= 150
      }
    }
  }

  // Settling leaves no jet earlier than the rounds did, or newly short.
  claim moves.is_no_worse(timing.retime(assign(show.jets(), show.capacity)), result.fountain)

  // The valves play the show's jets and no others, and a jet is skipped only for its valve's rest.
  claim plays_only(result.fountain, show.jets())
  claim every jet in show.jets() {
    is_played(result.fountain, jet) or is_crowded_out(result.fountain, jet)
  }

  // No valve has to open before the clock starts.
  claim every valve in result.fountain.valves {
    every it in valve.openings { it.opens() >= 0 }
  }

  // Every jet that falls short is named.
  claim every jet in show.jets() {
    plays_in_full(result.fountain, jet) or any named in result.shortfalls { named.jet == jet }
  }

  // No other is: a named jet is skipped or meets an overload. None is named twice.
  claim every named in result.shortfalls {
    show.jets().has(named.jet)
      and is_deprived(result.fountain, named.jet)
      and not plays_in_full(result.fountain, named.jet)
  }

  claim result.shortfalls.all_distinct(named => named.jet)

  // Nor does the plan's own timing cause a sag, in a show that the pump could feed without delays.
  claim if timing.needs_no_delay(assign(show.jets(), show.capacity)) {
    every named in result.shortfalls { not is_played(result.fountain, named.jet) }
  }

  // Each jet has one outcome, and what that says of it is so.
  claim result.outcomes.map(outcome => outcome.jet) == show.jets()
  claim every outcome in result.outcomes { is_truthful(result.fountain, outcome) }
  claim every named in result.shortfalls { is_truthful(result.fountain, named) }

  jets = show.jets()
  undelayed = assign(jets, show.capacity)
  fountain = settling.settle(timing.retime(undelayed))
  proof delays_skip_no_jet(undelayed, fountain, jets)

  var outcomes = List<Outcome>(), shortfalls = List<Outcome>()
  for at, jet in jets {
    // Each jet so far has its one outcome.
    invariant outcomes.map(outcome => outcome.jet) == jets[..at]
    invariant every named in shortfalls { jets[..at].has(named.jet) }

    outcome = outcome_of(fountain, jet)
    if outcome.falls_short() { shortfalls.push(outcome) }
    outcomes.push(outcome)
  }

  Plan { fountain, outcomes, shortfalls }
}

// Where two jets are too close for one valve, the one that peaks first is kept.
fn assign(jets: [Jet], capacity: pump.Capacity) -> Fountain {
  proved require every i in 1..jets.size { jets[i - 1].peak <= jets[i].peak }
  claim result.capacity == capacity
  claim lateness.is_never_late(result)
  claim plays_only(result, jets)
  claim every jet in jets { is_played(result, jet) or is_crowded_out(result, jet) }

  var fountain = Fountain(capacity)
  for at, jet in jets {
    invariant every valve in fountain.valves {
      every it in valve.openings { it.delay == 0 }
    }

    invariant plays_only(fountain, jets[..at])
    invariant every done in jets[..at] {
      is_played(fountain, done) or is_crowded_out(fountain, done)
    }

    spec before = fountain
    prove every other in fountain.valves[jet.nozzle].openings { other.jet.peak <= jet.peak }
    _ = fountain.valves[jet.nozzle].admit(jet)
    prove every nozzle, valve in before.valves {
      every it in valve.openings { fountain.valves[nozzle].openings.has(it) }
    }

    prove is_played(fountain, jet) or is_crowded_out(fountain, jet)
  }

  fountain
}

proof fn delays_skip_no_jet(before: Fountain, after: Fountain, jets: [Jet]) {
  require has_same_jets(before, after)
  require every jet in jets { is_played(before, jet) or is_crowded_out(before, jet) }
  claim every jet in jets { is_played(after, jet) or is_crowded_out(after, jet) }
}

fn outcome_of(fountain: Fountain, jet: Jet) -> Outcome {
  proved require lateness.is_never_late(fountain)
  claim result.jet == jet
  claim result.falls_short() == not plays_in_full(fountain, jet)
  claim result.falls_short() == is_deprived(fountain, jet)
  claim is_truthful(fountain, result)

  opening = fountain.valves[jet.nozzle].openings.first_where(it => it.jet == jet)
    else return Outcome { jet, opening: none, lowest: 0, highest: 0, lowest_ms: 0 }
  demand = fountain.worst_demand(opening.start(), opening.end())
  lowest = pump.share(jet.flow, demand, fountain.capacity)
  highest = fountain.highest_flow(opening)
  lowest_ms = if lowest == highest { jet.duration } else { fountain.ms_at_flow(opening, lowest) }
  proof flows_are_the_nozzles(fountain, opening, lowest)
  Outcome { jet, opening, lowest, highest, lowest_ms }
}

// While an opening runs, what it gets is what leaves its nozzle.
proof fn flows_are_the_nozzles(fountain: Fountain, opening: Opening, flow: Flow) {
  require fountain.valves[opening.jet.nozzle].openings.has(opening)

  spec nozzle = opening.jet.nozzle
  spec times = range_list(opening.start(), opening.end())
  claim every time in opening.start()..opening.end() {
    fountain.flows_at(time)[nozzle] == fountain.flow_of(opening, time)
  }

  claim times.count(time => fountain.flows_at(time)[nozzle] == flow)
    == times.count(time => fountain.flow_of(opening, time) == flow)
  claim if every time in opening.start()..opening.end() {
    fountain.flow_of(opening, time) == flow
  } {
    times.count(time => fountain.flow_of(opening, time) == flow) == opening.jet.duration
  }
}

// The smallest pump on which no jet would sag.
pub fn capacity_needed(show: Show) -> Int {
  load.periods(assign(show.jets(), show.capacity)).map(period => period.demand).max() else 0
}

// Says how a jet falls short.
pub fn Plan.explain(self, outcome: Outcome) -> Text {
  claim result != ""

  nozzle = nozzles.name(outcome.jet.nozzle)
  opening = outcome.opening
    else return "{nozzle} is skipped: its valve must first close and rest for {valve.rest_ms} ms."
  lowest = units.meters(water.reach(outcome.lowest))
  wanted = units.meters(water.reach(outcome.jet.flow))
  early_ms = @fountain.early_ms(opening)
  early = if early_ms > 0 { ", and peaks {early_ms} ms early" } else { "" }
  sag = "{nozzle} sags to {lowest} m of {wanted} m{early}."
  if outcome.highest == outcome.lowest { return sag }

  how_long = "{outcome.lowest_ms} of its {outcome.jet.duration} ms"
  best = units.meters(water.reach(outcome.highest))
  late_ms = opening.late_ms(outcome.highest)
  late = if late_ms > 0 { ", {late_ms} ms late" } else { "" }
  "{sag} It's that low for {how_long}, and at best reaches {best} m{late}."
}
