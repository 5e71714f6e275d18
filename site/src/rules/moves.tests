import ./jet { Jet }

// The pump feeds two of these jets in full, and they rise for 1,000 ms. Three rise for 678 ms.
fn starting_at(starts: [Int]) -> Fountain {
  var fountain = Fountain(2000)
  for nozzle, start in starts {
    jet = Jet { cue: nozzle, nozzle, flow: 981, peak: start + 1000, duration: 300 }
    if not fountain.valves[nozzle].admit(jet) { panic("an unused valve takes any jet") }
  }

  fountain
}

// Offers these delays to the third jet, and returns the one that it's left with.
fn delay_taken(starts: [Int], delays: [Int]) -> Int {
  var fountain = starting_at(starts)
  third = Place { nozzle: 2, index: 0 }
  _ = make_first_helpful(edit fountain, delays.map(delay => Move {
    places: [third],
    delay,
    early_ms: 0,
  }))

  third.opening(fountain).delay
}

test "a move is refused if it makes its own jet late" {
  // The first two end 100 ms after it starts.
  expect delay_taken([1000, 1000, 1200], [100]) == 0
  expect delay_taken([1000, 1000, 1200], [100, 99, 98]) == 99
}

test "a move is refused if it takes its own jet's highest water past the limit" {
  expect delay_taken([1000, 1000, 1100], [200, 199, 151]) == 0
  expect delay_taken([1000, 1000, 1100], [151, 150, 149]) == 150
}

test "a move is refused if it lifts a sag that kept another jet within the limit" {
  // The first jet is delayed to 1.2 s, and sags beside the second and the third, and then the
  // fourth. A gap between those last two would give it all of its flow, 200 ms late.
  gap = each(0, 1)
  var fountain = starting_at([1000, 1200, 1001 - gap, 1300])
  fountain.valves[0].set_delay(0, 200)
  later = Move { places: [Place { nozzle: 3, index: 0 }], delay: 1, early_ms: 0 }
  expect make_first_helpful(edit fountain, [later]) == (gap == 0)
}

test "a move is refused if it makes another jet earlier" {
  // The last three are short already, and would have a fourth beside them.
  expect delay_taken([1000, 1000, 1100, 1450, 1450, 1450], [51, 50]) == 50
}

test "a move is refused if it makes another jet short" {
  expect delay_taken([1000, 1000, 1100, 1400, 1450], [51, 50]) == 50
}

test "a harmless move is refused if it brings no jet nearer its beat" {
  expect delay_taken([1000, 1000, 1100], [0, 50]) == 50

  // With the pump to itself, the third jet is on its beat already.
  var fountain = starting_at([1000, 1000, 2000])
  stay = Move { places: [Place { nozzle: 2, index: 0 }], delay: 0, early_ms: 0 }
  expect not make_first_helpful(edit fountain, [stay])
}
