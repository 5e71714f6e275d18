// Why an excerpt leaves each valve's commands in their turns.
part of excerpt

spec fn part_of(commands: [Command], part: Excerpt) -> [Command] {
  commands.filter(it => part.includes(it)).map(it => part.retimed(it))
}

proof fn an_excerpt_keeps_valves_apart(commands: [Command], part: Excerpt, nozzle: Int) {
  claim sent_to(part_of(commands, part), nozzle) == part_of(sent_to(commands, nozzle), part)

  if commands.size > 0 {
    an_excerpt_keeps_valves_apart(commands[..commands.size - 1], part, nozzle)
  }
}

proof fn an_excerpt_keeps_turns(commands: [Command], openings: [Opening], part: Excerpt) {
  require takes_turns(commands) and commands.size == 2 * openings.size
  require every pair, opening in openings {
    commands[2 * pair].time == opening.opens()
      and commands[2 * pair + 1].time == opening.closes()
      and commands[2 * pair].jet == opening.jet
  }

  spec kept = part_of(commands, part)
  claim takes_turns(kept) and plays_within(kept, openings, part)
  claim if kept.last() is some(last) {
    0 < last.time and part.start + last.time <= commands[commands.size - 1].time
  }

  opening = openings.last() else return
  spec earlier = commands[..commands.size - 2]
  spec (first, second) = (commands[commands.size - 2], commands[commands.size - 1])
  an_excerpt_keeps_turns(earlier, openings[..openings.size - 1], part)
  prove commands == earlier + [first, second]
  if opening.opens() < part.end and part.start < opening.closes() {
    prove kept == part_of(earlier, part) + [part.retimed(first), part.retimed(second)]
  } else {
    prove kept == part_of(earlier, part)
  }
}
