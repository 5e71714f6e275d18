// The commands that a controller sends to the valves.
import ./fountain { Fountain, is_wired_right }
import ./jet { Jet }
import ./nozzles { Nozzle }
import ./plan { Plan }
import ./show { Show }
import ./valve { Valve, rest_ms }

pub type Action = open | close

pub data Command { time: Int, action: Action, jet: Jet }

// Each opening is followed by its one closing, and then by a rest before the next opening.
pub spec fn takes_turns(commands: [Command]) -> Bool {
  commands.size % 2 == 0 and every pair in 0..commands.size / 2 {
    (opening, closing) = (commands[2 * pair], commands[2 * pair + 1])
    is_paired = opening.action == :open and closing.action == :close and opening.jet == closing.jet
    has_rested = pair == 0 or commands[2 * pair - 1].time + rest_ms <= opening.time
    is_paired and opening.time < closing.time and has_rested
  }
}

// The commands open and close the valve for each of its openings, and do nothing else.
spec fn plays(commands: [Command], valve: Valve) -> Bool {
  commands.size == 2 * valve.openings.size and every pair, opening in valve.openings {
    (first, second) = (commands[2 * pair], commands[2 * pair + 1])
    first.time == opening.opens()
      and second.time == opening.closes()
      and first.jet == opening.jet
      and second.jet == opening.jet
  }
}

fn commands_for(valve: Valve) -> List<Command> {
  claim takes_turns(result)
  claim plays(result, valve)

  List.filled_by(2 * valve.openings.size, index => {
    opening = valve.openings[index / 2]
    if index % 2 == 0 {
      Command { time: opening.opens(), action: :open, jet: opening.jet }
    } else {
      Command { time: opening.closes(), action: :close, jet: opening.jet }
    }
  })
}

// Every valve's commands, in the order that they're sent.
pub fn commands(fountain: Fountain) -> List<Command> {
  claim is_permutation(result, fountain.valves.flat_map(commands_for))
  claim every i in 1..result.size { result[i - 1].time <= result[i].time }

  // The commands that bear a valve's number are its own, and the sort leaves them in their turns.
  claim if is_wired_right(fountain.valves) {
    every nozzle, valve in fountain.valves { sent_to(result, nozzle) == commands_for(valve) }
  }

  sorted = fountain.valves.flat_map(commands_for).sorted_by(command => command.time)
  prove every nozzle, valve in fountain.valves {
    if is_wired_right(fountain.valves) { sent_to(sorted, nozzle) == commands_for(valve) }
  } by {
    picks_out_one_valve(fountain.valves, nozzle)
    sorting_keeps_turns(fountain.valves.flat_map(commands_for), sorted, nozzle)
  }

  sorted
}

// Whatever the show, a controller that obeys the valve numbers plays the plan and misuses no valve.
pub proof fn each_valve_gets_its_own_openings(show: Show, nozzle: Nozzle) {
  claim if Plan(show) returns plan {
    if commands(plan.fountain) returns all {
      sent = sent_to(all, nozzle)
      takes_turns(sent) and plays(sent, plan.fountain.valves[nozzle])
    }
  }
}

// What a controller sends to one valve, going by the number in each command.
pub spec fn sent_to(commands: [Command], nozzle: Int) -> [Command] {
  commands.filter(command => command.jet.nozzle == nozzle)
}

proof fn picks_out_one_valve(valves: [Valve], nozzle: Int) {
  require every valve in valves { commands_for(valve) returns _ }
  require is_wired_right(valves) and nozzle >= 0
  claim sent_to(valves.flat_map(commands_for), nozzle)
    == if nozzle < valves.size { commands_for(valves[nozzle]) } else { [] }

  last = valves.last() else return
  picks_out_one_valve(valves[..valves.size - 1], nozzle)
  prove every command in commands_for(last) { command.jet.nozzle == valves.size - 1 }
}

proof fn sorting_keeps_turns(unsorted: [Command], sorted: [Command], nozzle: Int) {
  require is_permutation(sorted, unsorted) and takes_turns(sent_to(unsorted, nozzle))
  require every i in 1..sorted.size { sorted[i - 1].time <= sorted[i].time }
  claim sent_to(sorted, nozzle) == sent_to(unsorted, nozzle)

  permutation_filter(sorted, unsorted, command => command.jet.nozzle == nozzle)
  permutation_sorted(sent_to(sorted, nozzle), sent_to(unsorted, nozzle), (a, b) => a.time < b.time)
}
