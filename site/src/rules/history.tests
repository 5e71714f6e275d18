type Move = change | replace | undo | redo

// Every version that Undo passes through, from the latest back. Redo has to retrace them.
fn undone(history: History<Int>, present: Int) -> List<Int> {
  var trial = copy history, value = present, passed = List<Int>()
  while trial.undo(edit value) { passed.push(value) }
  for expected in reverse [present] + passed {
    expect value == expected
    if expected != present { expect trial.redo(edit value) }
  }

  passed
}

test "after any edit, Undo takes back the latest steps, and then reaches each replaced version" (
  moves: List<Move>,
) {
  max_steps = 3
  var history = History<Int>.new(max_steps), value = 0, replaced = Set<Int>()
  for i, move in moves {
    match move {
      :undo => _ = history.undo(edit value)
      :redo => _ = history.redo(edit value)
      :change | :replace => {
        steps = [value] + undone(history, value)
        if move == :replace { replaced.add(value) }
        history.record(value, move == :replace)
        value = i + 1

        (reached, recent) = (undone(history, value), min(max_steps, steps.size))
        expect reached[..recent] == steps[..recent] and not history.can_redo()
        expect reached[recent..].sorted()
          == replaced.keys().filter(it => not steps[..recent].has(it)).sorted()
      }
    }
  }
}
