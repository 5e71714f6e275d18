import ./builders { burst, chord, tangle }
import ./cue
import ./generators { Passage, Sketch }
import ./plan { Plan }
import ./show { Show }
import ./water

test "bursts that sag open later, and still peak on their beat" {
  plan = Plan(Show { capacity: 2000, cues: List.filled_by(4, nozzle => burst(nozzle, 0, 50)) })

  // Each gets 50 L/min in place of 99.1, and so rises for 509 ms in place of 1,010.
  for outcome in plan.outcomes {
    expect outcome.opening?.opens() == 2000 - 509 - 80
    expect outcome.lowest == 500
  }
}

test "a burst gets no delay that would cost its valve the rest" {
  cues = List.filled_by(4, nozzle => burst(nozzle, 0, 50)) + [burst(0, 2, 50)]
  plan = Plan(Show { tempo: 120, capacity: 2000, cues })
  openings = plan.fountain.valves[0].openings
  expect openings.map(it => it.delay)[0] == 0
  expect openings[1].opens() - openings[0].closes() >= 200
}

test "no water peaks late, and a jet with all of its flow is right on time" (sketch: Sketch) {
  plan = Plan(sketch.show())
  for outcome in plan.outcomes {
    opening = outcome.opening else continue
    flow = plan.fountain.flows_at(opening.opens() + 80)[outcome.jet.nozzle]
    peak = opening.opens() + 80 + water.rise_ms(flow)
    expect if outcome.falls_short() { peak <= outcome.jet.peak } else { peak == outcome.jet.peak }
  }
}

const pyramid = [5, 5, 5, 6, 7, 6, 5, 5, 5]

// The bursts are due at 4 s.
fn plan_chord(meters: [Int], capacity: Int = 7000) -> Plan {
  Plan(Show { tempo: 120, capacity, cues: chord(8, meters) })
}

fn played(plan: Plan) -> List<Opening> { plan.outcomes.filter_map(it => it.opening) }
fn opening_times(plan: Plan) -> List<Int> { played(plan).map(it => it.opens()) }
fn earliness(plan: Plan) -> List<Int> { played(plan).map(it => plan.fountain.early_ms(it)) }

// How late each jet's highest water peaks, from a look at every millisecond.
fn highest_late_ms(plan: Plan) -> List<Int> {
  played(plan).map(opening => {
    jet = opening.jet
    flows = List.filled_by(jet.duration, ms => plan.fountain.flows_at(opening.start() + ms))
    highest = flows.map(it => it[jet.nozzle]).max() else panic("a jet runs for some time")
    opening.opens() + 80 + water.rise_ms(highest) - jet.peak
  })
}

test "a pyramid's arches aren't delayed so far that their highest water is a beat late" {
  plan = plan_chord([10, 11, 11, 11, 12, 11, 11, 11, 10])
  expect highest_late_ms(plan).filter(late_ms => late_ms > 150) == []
  expect opening_times(plan) == [2492, 2791, 2791, 2791, 2356, 2791, 2791, 2791, 2492]
}

test "a plume doesn't hold back the bursts of its height, and isn't delayed with them" {
  var cues = chord(8, [12; 9])
  cues[4].shape = :plume(8)
  plan = Plan(Show { tempo: 120, cues })
  expect opening_times(plan) == [3128, 3128, 3128, 3128, 2356, 3128, 3128, 3128, 3128]
  expect played(plan)[4].closes() == 4356 and earliness(plan) == [0; 9]
}

test "a delay that would break the limit is trimmed to it, and not dropped" {
  plan = plan_chord([6, 12, 12, 12, 12, 12, 12, 12, 6])
  expect opening_times(plan) == [2814, 3051, 3051, 3051, 3051, 3051, 3051, 3051, 2814]
  expect earliness(plan)[1..8] == [22; 7] and highest_late_ms(plan)[1..8] == [150; 7]
}

test "a pyramid's low bursts wait until its crown has closed, and land on the beat" {
  plan = plan_chord(pyramid)
  expect opening_times(plan) == [3050, 3050, 3050, 2814, 2726, 2814, 3050, 3050, 3050]
  expect earliness(plan) == [0; 9]
}

test "a pyramid's arches land on the beat, beside other bursts that sag" {
  plan = plan_chord([4, 6, 6, 6, 7, 6, 6, 6, 4])
  expect opening_times(plan) == [3158, 2913, 2913, 2913, 2726, 2913, 2913, 2913, 3158]
  expect earliness(plan) == [0; 9]
}

test "a pyramid of four heights is early with a small pump, since the limit outranks the beat" {
  plan = plan_chord([4, 5, 8, 8, 9, 8, 8, 5, 4], capacity: 5000)
  expect opening_times(plan) == [3095, 3060, 2796, 2796, 2566, 2796, 2796, 3060, 3095]
  expect earliness(plan) == [311, 139, 117, 117, 0, 117, 117, 139, 311]
  expect highest_late_ms(plan) == [78, 150, 150, 150, 0, 150, 150, 150, 78]
}

test "bursts that can't all land on the beat come near it, each with its mirror image" {
  plan = plan_chord([8, 9, 10, 11, 12, 11, 10, 9, 8])
  expect earliness(plan) == [5, 76, 0, 0, 0, 0, 0, 76, 5]
  expect highest_late_ms(plan) == [150, 150, 55, 0, 0, 0, 55, 150, 150]
  expect opening_times(plan) == opening_times(plan).reversed()
}

test "nine equal bursts open together, and sag together" {
  plan = plan_chord([8; 9])
  expect opening_times(plan) == [3128; 9] and earliness(plan) == [0; 9]
  expect plan.shortfalls.map(it => water.reach(it.lowest)) == [30; 9]
}

test "a rest holds one burst back, and the others of its height go on without it" {
  plan = Plan(Show { tempo: 120, cues: chord(8, pyramid) + [burst(0, 10, 50)] })
  expect plan.fountain.valves[0].openings.map(it => (it.opens(), it.closes()))
    == [(2910, 3210), (3410, 3710)]
  expect earliness(plan) == [0; 10]
}

test "bursts of one height open together, if a rest leaves room for that" {
  cues = chord(8, [8, 9, 9, 10, 10, 10, 9, 9, 8]) + [burst(0, 11, 50)]
  times = opening_times(Plan(Show { tempo: 120, cues }))
  expect times[0] == times[8]
}

test "bursts of one height stay apart, if together they would peak earlier" {
  // West arch has to open by 3.066 s, and all nine would need 3.128 s to land on the beat.
  plan = Plan(Show { tempo: 120, cues: chord(8, [9; 9]) + [burst(0, 12, 90)] })
  expect opening_times(plan) == [2566, 3029, 3029, 3029, 3029, 3029, 3029, 3029, 3029, 3566]
  expect earliness(plan) == [0; 10]
}

test "a pyramid in each of 200 bars lands on every beat" {
  cues = List.filled_by(200, bar => 8 * bar).flat_map(step => chord(step, pyramid))
  expect earliness(Plan(Show { tempo: 120, cues })).count(early_ms => early_ms == 0) == 1800
}

test "a pyramid keeps its times when a tangle is added fifteen bars later" {
  cues = chord(8, [4, 7, 8, 8, 12, 8, 8, 7, 4])
  alone = [0, 289, 0, 0, 0, 0, 0, 289, 0]
  expect earliness(Plan(Show { ..tangle(), cues })) == alone
  expect earliness(Plan(Show { ..tangle(), cues: cues + tangle().cues }))[..9] == alone
}

// Gives `other` the show's tempo and pump, and puts it 50 bars later.
fn expect_timed_as_if_alone(show: Show, other: Show) {
  (first, second) = (starting_at(show, 0), starting_at(Show { ..show, cues: other.cues }, 400))
  both = Show { ..show, cues: first.cues + second.cues }
  expect opening_times(Plan(both)) == opening_times(Plan(first)) + opening_times(Plan(second))
}

fn starting_at(show: Show, step: Int) -> Show {
  first = show.cues.map(cue => cue.step).min() else 0
  Show { ..show, cues: show.cues.map(cue => cue.Cue { ..cue, step: cue.step - first + step }) }
}

test "cues that are far apart don't change each other's valve times" (a: Passage, b: Passage) {
  expect_timed_as_if_alone(a.show(), b.show())
  expect_timed_as_if_alone(tangle(), b.show())
  expect_timed_as_if_alone(Show { ..tangle(), cues: a.show().cues }, tangle())
}
