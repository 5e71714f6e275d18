import ./builders { plume, sweep }

test "a repeat clears the cue, and isn't made past the last bar" {
  expect repeated(plume(5, 3, 50, length: 8))?.step == 19
  expect repeated(plume(5, 1584, 50, length: 8)) is none
}

test "a sweep stops at the edge of the tracks" {
  westward = sweep(5, 3, 50, last: 2, length: 4)
  expect moved(westward, -9, -9) == sweep(3, 0, 50, last: 0, length: 4)
  expect moved(westward, 2, 9) == sweep(8, 5, 50, last: 5, length: 4)
  expect stretched(westward, -9, 9) == sweep(5, 3, 50, last: 8, length: 1)
}
