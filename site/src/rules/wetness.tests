import ./cue { Cue }
import ./plan { Plan }
import ./show { Show }
import ./sketches { Passage, Sketch, burst }

// A low burst, and a 5 m plume that runs for 6 s, and so throws 9.91 liters.
fn two_arcs() -> List<Arc> {
  plume = Cue { shape: :plume(24), nozzle: 4, step: 0, height: 50 }
  arcs(Plan(Show { tempo: 120, cues: [burst(1, 2, 10), plume] }).fountain)
}

fn report(breeze: Breeze) -> List<(Side, Text, List<Size>)> {
  wet_paths(two_arcs(), breeze).map(path => (path.side, path.liters.to_fixed(3), path.cues))
}

test "the mist wets the downwind path first, and then heavier drops do" {
  // The plume's mist drifts 0.873 m for each m/s, and its light drops 0.550 m. They have 5.5 m to
  // go.
  expect report(Breeze { speed: 63, from: :north }).is_empty()
  expect report(Breeze { speed: 64, from: :north }) == [(:south, "0.991", [1])]
  expect report(Breeze { speed: 100, from: :south }) == [(:north, "2.973", [1])]
  expect dry_up_to(two_arcs(), Breeze { from: :north }) == 63
  expect dry_up_to(two_arcs(), Breeze { from: :west }) == 100
}

test "in still air, all water lands in the pool" (nozzle: Nozzle, flow: Flow, grain: Grain) {
  expect park.path_wetted_from(Arc { nozzle, flow }.landing(grain, Breeze {})) is none
}

fn expect_true_limit(show: Show, breeze: Breeze) {
  thrown = arcs(Plan(show).fountain)
  expect wet_paths(thrown, breeze).is_empty() == (breeze.speed <= dry_up_to(thrown, breeze))
}

test "paths are dry up to the limit that's given, and wet beyond it" (
  sketch: Sketch,
  breeze: Breeze,
) {
  expect_true_limit(sketch.show(), breeze)
}

test "that limit is right for any passage too" (passage: Passage, breeze: Breeze) {
  expect_true_limit(passage.show(), breeze)
}

test "water that comes down on the east path wets it, even beside the north path" {
  // The mist lands 18.4 m east and 5.7 m north, and the heavier drops stay in the pool.
  thrown = arcs(Plan(Show { cues: [burst(6, 0, 90)] }).fountain)
  expect wet_paths(thrown, Breeze { speed: 57, from: :southwest }).map(path => path.side)
    == [:north, :east]
}
