// The commands that a controller sends to the valves.
import ./fountain { Fountain }
import ./jet { Jet }
import ./valve { Valve, rest_ms }

pub type Action = open | close

pub data Command { time: Int, action: Action, jet: Jet }

// Each opening is followed by its one closing, and then by a rest before the next opening.
spec fn takes_turns(commands: [Command]) -> Bool {
  commands.size % 2 == 0 and every pair in 0..commands.size / 2 {
    (opening, closing) = (commands[2 * pair], commands[2 * pair + 1])
    is_paired = opening.action == :open and closing.action == :close and opening.jet == closing.jet
    has_rested = pair == 0 or commands[2 * pair - 1].time + rest_ms <= opening.time
    is_paired and opening.time < closing.time and has_rested
  }
}

fn commands_for(valve: Valve) -> List<Command> {
  claim takes_turns(result)
  claim result.size == 2 * valve.openings.size
  claim every pair, opening in valve.openings {
    result[2 * pair].time == opening.opens() and result[2 * pair + 1].time == opening.closes()
  }

  List.filled_by(2 * valve.openings.size, index => {
    opening = valve.openings[index / 2]
    if index % 2 == 0 {
      Command { time: opening.opens(), action: :open, jet: opening.jet }
    } else {
      Command { time: opening.closes(), action: :close, jet: opening.jet }
    }
  })
}

// Every valve's commands, in the order that they're sent.
pub fn commands(fountain: Fountain) -> List<Command> {
  claim is_permutation(result, fountain.valves.flat_map(commands_for))
  claim every i in 1..result.size { result[i - 1].time <= result[i].time }

  fountain.valves.flat_map(commands_for).sorted_by(command => command.time)
}
