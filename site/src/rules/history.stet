// The versions that Undo and Redo go between. One that was replaced as a whole is never forgotten.

// How many of the latest changes Undo can take back, one at a time.
pub type Depth = Size where it > 0

// Changes in a row that are `part_of` one run, such as taps, are undone together.
pub type Change = single | part_of(run: Text) | replacement

data Version<T> { value: T, was_replaced: Bool }

// The last of each list is the nearest to the present version, which the caller holds.
pub type History<T> {
  depth: Depth,
  earlier: List<Version<T>> = [],
  later: List<Version<T>> = [],
  was_present_replaced: Bool = false,
  open_run: Text? = none,
}
  // Undo and Redo end a run, so its latest change is always the present version.
  claim @open_run is none or (@later.is_empty() and not @was_present_replaced)

pub fn History.new<T>(depth: Depth) -> History<T> { History { depth } }

pub fn History.can_undo(self) -> Bool { not @earlier.is_empty() }
pub fn History.can_redo(self) -> Bool { not @later.is_empty() }

// Notes a change that has been made. `before` is what Undo will bring back, unless the change joins
// the run that's open.
pub fn History.record<T: Copy + Equal>(edit self, take before: T, change: Change) {
  // Undo can reach every version that was ever replaced, even one that only Redo could until now.
  claim every version in old @earlier { not version.was_replaced or @earlier.has(version) }
  claim every version in old @later { not version.was_replaced or @earlier.has(version) }

  // It first takes back this change, or its whole run, and then each of the latest ones in turn.
  claim if change is :part_of(run) and old @open_run == run {
    identical(self, old self)
  } else {
    was_replaced = change == :replacement or old @was_present_replaced
    @earlier.last() == Version { value: before, was_replaced }
      and every back in 1..min(@depth, (old @earlier).size + 1) {
        @earlier[@earlier.size - 1 - back] == (old @earlier)[(old @earlier).size - back]
      }
  }

  claim @later.is_empty() and not @was_present_replaced

  if change is :part_of(run) and @open_run == run { return }
  @open_run = if change is :part_of(run) { run } else { none }

  // Those that could only be redone go furthest back, so that the latest changes stay in a row.
  for version in replace(edit @later, []) {
    if version.was_replaced { @earlier.insert(0, version) }
  }

  was_replaced = change == :replacement or @was_present_replaced
  @earlier.push(Version { value: before, was_replaced })
  @was_present_replaced = false
  aged = @earlier.size - 1 - @depth
  if aged >= 0 and not @earlier[aged].was_replaced { _ = @earlier.remove(aged) }
}

// These two return false, and do nothing, if there's no version to go to.
pub fn History.undo<T: Copy + Equal>(edit self, edit value: T) -> Bool {
  claim result == old @can_undo()
  claim if result {
    old @earlier == @earlier + [@present(value)] and @later == old @later + [old @present(value)]
  } else {
    identical(self, old self) and value == old value
  }

  version = @earlier.pop() else return false
  @later.push(@present(value))
  (value, @was_present_replaced, @open_run) = (version.value, version.was_replaced, none)
  true
}

pub fn History.redo<T: Copy + Equal>(edit self, edit value: T) -> Bool {
  claim result == old @can_redo()
  claim if result {
    old @later == @later + [@present(value)] and @earlier == old @earlier + [old @present(value)]
  } else {
    identical(self, old self) and value == old value
  }

  version = @later.pop() else return false
  @earlier.push(@present(value))
  (value, @was_present_replaced, @open_run) = (version.value, version.was_replaced, none)
  true
}

fn History.present<T: Copy>(self, value: T) -> Version<T> {
  Version { value, was_replaced: @was_present_replaced }
}

pub fn History.clear(edit self) { self = History.new(@depth) }
