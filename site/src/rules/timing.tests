import ./plan { Plan }
import ./show { Show }
import ./sketches { Sketch, burst }
import ./water

test "bursts that sag open later, and still peak on their beat" {
  plan = Plan(Show { capacity: 2000, cues: List.filled_by(4, nozzle => burst(nozzle, 0, 50)) })

  // Each gets 50 L/min in place of 99.1, and so rises for 509 ms in place of 1,010.
  for outcome in plan.outcomes {
    expect outcome.opening?.opens() == 2000 - 509 - 80
    expect outcome.lowest == 500
  }
}

test "a burst gets no delay that would cost its valve the rest" {
  cues = List.filled_by(4, nozzle => burst(nozzle, 0, 50)) + [burst(0, 2, 50)]
  plan = Plan(Show { tempo: 120, capacity: 2000, cues })
  openings = plan.fountain.valves[0].openings
  expect openings.map(it => it.delay)[0] == 0
  expect openings[1].opens() - openings[0].closes() >= 200
}

test "no water peaks late, and a jet with all of its flow is right on time" (sketch: Sketch) {
  plan = Plan(sketch.show())
  for outcome in plan.outcomes {
    opening = outcome.opening else continue
    flow = plan.fountain.flows_at(opening.opens() + 80)[outcome.jet.nozzle]
    peak = opening.opens() + 80 + water.rise_ms(flow)
    expect if outcome.falls_short() { peak <= outcome.jet.peak } else { peak == outcome.jet.peak }
  }
}
