// This jet takes just a second to rise, and runs for 300 ms.
fn peaking_at(peak: Int) -> Jet { Jet { cue: 0, nozzle: 0, flow: 981, peak, duration: 300 } }

test "a valve takes a jet after 200 ms of rest, and no sooner" {
  var valve = Valve()
  expect valve.admit(peaking_at(2000))
  expect not valve.admit(peaking_at(2000))
  expect not valve.admit(peaking_at(2499))
  expect valve.admit(peaking_at(2500))
  expect valve.openings.map(it => (it.opens(), it.closes())) == [(920, 1220), (1420, 1720)]
}

test "a valve takes a jet before or between its others, if there's a rest on each side" {
  var valve = Valve()
  expect valve.admit(peaking_at(4000))
  expect not valve.admit(peaking_at(3501))
  expect valve.admit(peaking_at(3000))
  expect not valve.admit(peaking_at(3499)) and not valve.admit(peaking_at(3501))
  expect valve.admit(peaking_at(3500))
  expect valve.openings.map(it => it.opens()) == [1920, 2420, 2920]
}

test "a valve asks for water only while a jet is running" {
  var valve = Valve()
  expect valve.asked_at(1000) == 0
  expect valve.admit(peaking_at(2000)) and valve.admit(peaking_at(3000))
  expect [999, 1000, 1299, 1300, 2000, 2300].map(time => valve.asked_at(time))
    == [0, 981, 981, 0, 981, 0]
}

test "a delay never eats into the rest, and can be taken back" {
  var valve = Valve()
  expect valve.admit(peaking_at(2000)) and valve.admit(peaking_at(2600))
  valve.set_delay(0, 400)
  valve.set_delay(1, 400)
  expect valve.openings.map(it => it.delay) == [100, 400]
  valve.set_delay(1, -50)
  expect valve.openings.map(it => it.delay) == [100, 0]
}
