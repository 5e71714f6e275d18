// A pump of 200 L/min, and three jets of 98.1 that start 100 ms apart, from 1 s.
fn crowded() -> Fountain {
  var fountain = Fountain(2000)
  for nozzle in 0..3 {
    jet = Jet { cue: nozzle, nozzle, flow: 981, peak: 2000 + 100 * nozzle, duration: 300 }
    if not fountain.valves[nozzle].admit(jet) { panic("an unused valve takes any jet") }
  }

  fountain
}

test "jets sag while too many share the pump, and recover afterward" {
  expect crowded().flows_at(1199) == [981, 981, 0, 0, 0, 0, 0, 0, 0]
  expect crowded().flows_at(1200) == [666, 666, 666, 0, 0, 0, 0, 0, 0]
  expect crowded().flows_at(1300) == [0, 981, 981, 0, 0, 0, 0, 0, 0]
}

test "the time at a flow adds up every spell of it" {
  // The second jet gets all of its flow before 1.2 s, and again from 1.3 s.
  opening = crowded().valves[1].openings[0]
  expect crowded().highest_flow(opening) == 981
  expect [981, 666, 980].map(flow => crowded().ms_at_flow(opening, flow)) == [200, 100, 0]
}

test "the worst demand counts a single millisecond of overlap" {
  expect crowded().worst_demand(1000, 1200) == 1962
  expect crowded().worst_demand(1000, 1201) == 2943
  expect crowded().worst_demand(1299, 1500) == 2943
}
