import ./builders { burst }
import ./cue { Cue }
import ./generators { Passage, Sketch }

test "a taller jet opens earlier for the same beat" {
  plan = Plan(Show { cues: [burst(0, 0, 20), burst(1, 0, 120)] })

  // These take 639 ms and 1,564 ms to rise, and the valve takes 80 ms more.
  expect plan.outcomes.map(it => it.opening?.opens() else 0) == [1281, 356]
  expect plan.shortfalls.is_empty()
}

test "bursts that the pump can just feed aren't named, and a tenth of a liter less names them" {
  cues: List<Cue> = [burst(0, 0, 50), burst(1, 0, 50), burst(2, 0, 50), burst(3, 8, 50)]
  expect Plan(Show { capacity: 2973, cues }).shortfalls.is_empty()
  expect Plan(Show { capacity: 2972, cues }).shortfalls.map(it => (it.jet.cue, it.lowest))
    == [(0, 990), (1, 990), (2, 990)]
}

test "a burst that's too soon for its valve is skipped and named" {
  plan = Plan(Show { cues: [burst(0, 1, 50), burst(0, 0, 50), burst(0, 2, 50), burst(0, 2, 50)] })
  expect plan.shortfalls.map(it => (it.jet.cue, it.opening is none)) == [(0, true), (3, true)]
}

test "a tall burst that peaks after a low one plays before it, if that leaves the valve its rest" {
  // They're due at 4 s and 4.25 s, and take 451 ms and 1,564 ms to rise.
  plan = Plan(Show { tempo: 120, cues: [burst(4, 8, 10), burst(4, 9, 120)] })
  expect plan.shortfalls.is_empty()
  expect plan.fountain.valves[4].openings.map(it => (it.jet.cue, it.opens(), it.closes()))
    == [(1, 2606, 2906), (0, 3469, 3769)]
}

test "of two bursts that are too close, the one that peaks first plays, even if it opens second" {
  // The tall one would close at 3.406 s, just 63 ms before the low one opens.
  plan = Plan(Show { tempo: 120, cues: [burst(4, 11, 120), burst(4, 8, 10)] })
  expect plan.shortfalls.map(it => (it.jet.cue, it.opening is none)) == [(0, true)]
}

fn expect_true_need(show: Show) {
  has_sag = Plan(show).shortfalls.any(it => it.opening is not none)
  expect has_sag == (show.capacity < capacity_needed(show))
}

test "jets sag just when the pump is smaller than the show is said to need" (sketch: Sketch) {
  expect_true_need(sketch.show())
}

test "any passage plays with no sag on the pump that it's said to need, and on no smaller one" (
  passage: Passage,
) {
  show = passage.show()
  needed = capacity_needed(show)
  for capacity in [show.capacity, needed - 1, needed].filter_map(it => pump.Capacity.of(it)) {
    expect_true_need(Show { ..show, capacity })
  }
}

test "each jet's lowest flow is what a check of every millisecond finds" (sketch: Sketch) {
  show = sketch.show()
  plan = Plan(show)
  openings = plan.outcomes.filter_map(it => it.opening)
  for outcome in plan.outcomes {
    opening = outcome.opening else continue
    var lowest: Int = outcome.jet.flow
    for time in opening.start()..opening.end() {
      demand = openings.sum(other => if other.runs_at(time) { other.jet.flow } else { 0 })
      lowest = min(lowest, outcome.jet.flow * show.capacity / demand)
    }

    expect outcome.lowest == lowest
  }
}
