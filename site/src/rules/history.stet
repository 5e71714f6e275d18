// The versions that Undo and Redo go between. One that was replaced as a whole is never forgotten.

pub type Steps = Size where it > 0

data Version<T> { value: T, was_replaced: Bool }

// The last of each list is the nearest to the present version, which the caller holds.
pub type History<T> {
  max_steps: Steps,
  earlier: List<Version<T>> = [],
  later: List<Version<T>> = [],
  was_present_replaced: Bool = false,
}

pub fn History.new<T>(max_steps: Steps) -> History<T> { History { max_steps } }

pub fn History.can_undo(self) -> Bool { not @earlier.is_empty() }
pub fn History.can_redo(self) -> Bool { not @later.is_empty() }

// Adds a step for a change that has been made. `before` is what Undo will bring back.
pub fn History.record<T: Copy + Equal>(edit self, take before: T, is_replaced: Bool) {
  // Undo can reach every version that was ever replaced, even one that only Redo could until now.
  claim every version in old @earlier { not version.was_replaced or @earlier.has(version) }
  claim every version in old @later { not version.was_replaced or @earlier.has(version) }

  // It first takes back this change, and then each of the latest steps in turn.
  claim @earlier.last()
    == Version { value: before, was_replaced: is_replaced or old @was_present_replaced }

  claim every back in 1..min(@max_steps, (old @earlier).size + 1) {
    @earlier[@earlier.size - 1 - back] == (old @earlier)[(old @earlier).size - back]
  }

  claim @later.is_empty() and not @was_present_replaced

  // Those that could only be redone go furthest back, so that the latest steps stay in a row.
  for version in replace(edit @later, []) {
    if version.was_replaced { @earlier.insert(0, version) }
  }

  @earlier.push(Version { value: before, was_replaced: is_replaced or @was_present_replaced })
  @was_present_replaced = false
  aged = @earlier.size - 1 - @max_steps
  if aged >= 0 and not @earlier[aged].was_replaced { _ = @earlier.remove(aged) }
}

// These two return false, and do nothing, if there's no step to take.
pub fn History.undo<T: Copy + Equal>(edit self, edit value: T) -> Bool {
  claim result == old @can_undo()
  claim if result {
    old @earlier == @earlier + [@present(value)] and @later == old @later + [old @present(value)]
  } else {
    identical(self, old self) and value == old value
  }

  version = @earlier.pop() else return false
  @later.push(@present(value))
  (value, @was_present_replaced) = (version.value, version.was_replaced)
  true
}

pub fn History.redo<T: Copy + Equal>(edit self, edit value: T) -> Bool {
  claim result == old @can_redo()
  claim if result {
    old @later == @later + [@present(value)] and @earlier == old @earlier + [old @present(value)]
  } else {
    identical(self, old self) and value == old value
  }

  version = @later.pop() else return false
  @earlier.push(@present(value))
  (value, @was_present_replaced) = (version.value, version.was_replaced)
  true
}

fn History.present<T: Copy>(self, value: T) -> Version<T> {
  Version { value, was_replaced: @was_present_replaced }
}

pub fn History.clear(edit self) { self = History.new(@max_steps) }
