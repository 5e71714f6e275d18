type Move = change | replace | undo | redo

// Every version that Undo passes through, from the latest back. Redo has to retrace them.
fn undone(history: History<Int>, present: Int) -> List<Int> {
  var trial = copy history, value = present, passed = List<Int>()
  while trial.undo(edit value) { passed.push(value) }
  for expected in reverse [present] + passed {
    expect value == expected
    if expected != present { expect trial.redo(edit value) }
  }

  passed
}

test "after any edit, Undo takes back the latest changes, and then reaches each replaced version" (
  moves: List<Move>,
) {
  depth = 3
  var history = History<Int>.new(depth), value = 0, replaced = Set<Int>()
  for i, move in moves {
    match move {
      :undo => _ = history.undo(edit value)
      :redo => _ = history.redo(edit value)
      :change | :replace => {
        versions = [value] + undone(history, value)
        if move == :replace { replaced.add(value) }
        history.record(value, if move == :replace { :replacement } else { :single })
        value = i + 1

        (reached, recent) = (undone(history, value), min(depth, versions.size))
        expect reached[..recent] == versions[..recent] and not history.can_redo()
        expect reached[recent..].sorted()
          == replaced.keys().filter(it => not versions[..recent].has(it)).sorted()
      }
    }
  }
}

test "changes in a row that are part of one run are undone together" {
  var history = History<Int>.new(9)
  changes: List<Change> = [
    :part_of("a"), :part_of("a"), :part_of("b"), :single, :single, :part_of("b"), :part_of("b"),
  ]
  for before, change in changes { history.record(before, change) }
  expect undone(history, changes.size) == [5, 4, 3, 2, 0]
}

test "Undo, Redo and clearing the history each end a run" {
  var history = History<Int>.new(9), value = 1
  history.record(0, :part_of("a"))
  way = each("undo", "redo", "clear")
  if way == "clear" { history.clear() } else { expect history.undo(edit value) }
  if way == "redo" { expect history.redo(edit value) }
  history.record(value, :part_of("a"))
  expect undone(history, 2).first() == value and not history.can_redo()
}
