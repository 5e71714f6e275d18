import ./breeze { Compass }
import ./builders { burst, plume }
import ./generators { Passage, Sketch }
import ./plan { Plan }
import ./show { Show }

// A low burst, and a 5 m plume that runs for 6 s, and so throws 9.91 liters.
fn two_arcs() -> List<Arc> {
  arcs(Plan(Show { tempo: 120, cues: [burst(1, 2, 10), plume(4, 0, 50, length: 24)] }).fountain)
}

fn report(breeze: Breeze) -> List<(Side, Text, List<Size>)> {
  wet_paths(two_arcs(), breeze).map(path => (path.side, path.liters.to_fixed(3), path.cues))
}

test "the mist wets the downwind path first, and then heavier drops do" {
  // The plume's mist drifts 0.873 m for each m/s, and its light drops 0.550 m. They have 5.5 m to
  // go.
  expect report(Breeze { speed: 63, from: :north }).is_empty()
  expect report(Breeze { speed: 64, from: :north }) == [(:south, "0.991", [1])]
  expect report(Breeze { speed: 100, from: :south }) == [(:north, "2.973", [1])]
  expect dry_up_to(two_arcs(), Breeze { from: :north }) == 63
  expect dry_up_to(two_arcs(), Breeze { from: :west }) == 100
}

test "in still air, all water lands in the pool" (nozzle: Nozzle, flow: Flow, grain: Grain) {
  expect not Arc { nozzle, flow }.landing(grain, Breeze {}).wets_a_path()
}

fn expect_true_limit(show: Show, breeze: Breeze) {
  thrown = arcs(Plan(show).fountain)
  expect wet_paths(thrown, breeze).is_empty() == (breeze.speed <= dry_up_to(thrown, breeze))
}

test "paths are dry up to the limit that's given, and wet beyond it" (
  sketch: Sketch,
  breeze: Breeze,
) {
  expect_true_limit(sketch.show(), breeze)
}

test "in any passage, paths are dry up to the limit that's given, and wet beyond it" (
  passage: Passage,
  breeze: Breeze,
) {
  expect_true_limit(passage.show(), breeze)
}

test "water that comes down on the east path wets it, even beside the north path" {
  // The mist lands 18.4 m east and 5.7 m north, and the heavier drops stay in the pool.
  thrown = arcs(Plan(Show { cues: [burst(6, 0, 90)] }).fountain)
  expect wet_paths(thrown, Breeze { speed: 57, from: :southwest }).map(path => path.side)
    == [:north, :east]
}

// How far out a spot is, toward this side of the park.
fn outward(side: Side, spot: Spot) -> F64 {
  match side {
    :north => spot.north
    :east => spot.east
    :south => -spot.north
    :west => -spot.east
  }
}

// README.md's rule, for the path as the map draws it.
fn is_on_near_or_beyond(side: Side, landing: Spot) -> Bool {
  side.corners().any(corner => outward(side, landing) > outward(side, corner) - 0.5)
}

// Follows each opening's water, without the stretches and arcs that the page goes by.
fn modeled_path(plan: Plan, side: Side, breeze: Breeze) -> WetPath? {
  openings = plan.outcomes.filter_map(outcome => outcome.opening)
  changes = Set.of(openings.flat_map(it => [it.start(), it.end()])).keys().sorted()
  var liters = 0.0, cues = Set<Size>()
  for i in 1..changes.size {
    flows = plan.fountain.flows_at(changes[i - 1])
    for opening in openings.filter(it => it.runs_at(changes[i - 1])) {
      (nozzle, flow) = (opening.jet.nozzle, flows[opening.jet.nozzle])
      for grain in Grain.all {
        if is_on_near_or_beyond(side, breeze.carry(nozzle, flow, grain, water.flight_ms(flow))) {
          liters += grain.share * F64(flow * (changes[i] - changes[i - 1])) / 600_000.0
          cues.add(opening.jet.cue)
        }
      }
    }
  }

  if cues.is_empty() { none } else { WetPath { side, liters, cues: cues.keys().sorted() } }
}

test "each path that gets water is named, with its liters and its cues" (
  passage: Passage,
  from: Compass,
) {
  plan = Plan(passage.show())
  for speed in [55, max_speed] {
    breeze = Breeze { speed, from }
    found = wet_paths(arcs(plan.fountain), breeze)
    modeled = Side.all.filter_map(side => modeled_path(plan, side, breeze))
    expect found.map(it => (it.side, it.cues)) == modeled.map(it => (it.side, it.cues))
    for i, path in found { expect path.liters.is_near(modeled[i].liters, 0.000_001) }
  }
}

test "a stronger breeze never dries a path, whatever the jet" {
  (nozzle, from) = (each(0..9), each(Compass.all))
  for height in 10..=120 by 10 {
    thrown = arcs(Plan(Show { cues: [burst(nozzle, 0, height)] }).fountain)
    var wet = List<Side>()
    for speed in 0..=max_speed {
      now = wet_paths(thrown, Breeze { speed, from }).map(path => path.side)
      expect wet.filter(side => not now.has(side)) == []
      wet = now
    }
  }
}
