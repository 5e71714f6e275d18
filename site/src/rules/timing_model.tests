// Checks any show's timing against README.md's rule, by trying every millisecond. It shares only
// the formula for a rise with the planner.
import ./plan { Plan }
import ./show { Show }
import ./sketches { Passage, Phrase, Sketch, chord, tangle }
import ./water

// `latest` is the last start that would leave the valve its rest.
data Run { flow: Int, due: Int, duration: Int, undelayed: Int, latest: Int, start: Int }
data Model { capacity: Int, runs: List<Run> }

fn planned(show: Show) -> Model {
  var runs = List<Run>()
  for valve in Plan(show).fountain.valves {
    for index, opening in valve.openings {
      jet = opening.jet
      next = valve.openings.get(index + 1).map(it => it.jet.peak - water.rise_ms(it.jet.flow))
      runs.push(Run {
        flow: jet.flow,
        due: jet.peak,
        duration: jet.duration,
        undelayed: jet.peak - water.rise_ms(jet.flow),
        latest: next.map(launch => launch - 200 - jet.duration) else jet.peak,
        start: opening.opens() + 80,
      })
    }
  }

  Model { capacity: show.capacity, runs }
}

fn Run.covers(self, time: Int) -> Bool { @start <= time < @start + @duration }
fn Run.is_like(self, other: Run) -> Bool { @flow == other.flow and @due == other.due }

fn Model.demand(self, time: Int) -> Int {
  @runs.sum(run => if run.covers(time) { run.flow } else { 0 })
}

fn Model.peak(self, run: Run) -> Int {
  run.start + water.rise_ms(min(run.flow, run.flow * @capacity / @demand(run.start)))
}

fn Model.is_short(self, run: Run) -> Bool {
  @runs.any(other => run.covers(other.start) and @demand(other.start) > @capacity)
}

fn Model.with_starts(self, start_for: fn(Run) -> Int) -> Model {
  Model { capacity: @capacity, runs: @runs.map(run => Run { ..run, start: start_for(run) }) }
}

// Whether any jet is late, earlier than it was, or newly short.
fn Model.is_worse_than(self, before: Model) -> Bool {
  for i, run in @runs {
    was = before.runs[i]
    if not (before.peak(was) <= @peak(run) <= run.due) { return true }
    if not before.is_short(was) and @is_short(run) { return true }
  }

  false
}

// A later start that would help this run, and those of its set that open with it.
fn Model.better_start(self, index: Int) -> Int? {
  run = @runs[index]
  peak = @peak(run)
  if peak == run.due { return none }
  for start in run.start + 1..=min(run.latest, run.due) {
    moved = @with_starts(it => {
      if it.is_like(run) and it.start == run.start and start <= it.latest {
        start
      } else {
        it.start
      }
    })

    if peak < moved.peak(moved.runs[index]) <= run.due and not moved.is_worse_than(self) {
      return start
    }
  }

  none
}

// Whether one of this run's set opens before another, though no rest holds it back.
fn Model.is_apart(self, index: Int) -> Bool {
  set = @runs.filter(run => run.is_like(@runs[index]))
  set.any(run => set.any(other => run.start < other.start <= run.latest))
}

// A start that this run could share with those that it's apart from, and that harms no jet.
fn Model.shared_start(self, index: Int) -> Int? {
  run = @runs[index]
  for start in run.undelayed..=min(run.latest, run.due) {
    joins = @runs.any(it => it.is_like(run) and it.start != run.start and start <= it.latest)
    moved =
      @with_starts(it => if it.is_like(run) and start <= it.latest { start } else { it.start })
    if joins and not moved.is_worse_than(self) { return start }
  }

  none
}

// The schedule that the moves start from. Designers have shows that were timed like this.
fn Model.after_rounds_alone(self) -> Model {
  var model = @with_starts(run => run.undelayed)
  for _ in 0..8 {
    model = model.with_starts(
      run => (run.start + run.due - model.peak(run)).clamp(run.undelayed, run.latest)
    )
  }

  for _ in 0..7 {
    model =
      model.with_starts(run => if model.peak(run) > run.due { run.undelayed } else { run.start })
  }

  // A jet that's still late loses its delay, and so does each that overlaps one which has.
  var undone = model.runs.filter(run => model.peak(run) > run.due)
  for _ in model.runs {
    undone = model.runs.filter(run => undone.any(it => it.overlaps(run)))
  }

  model.with_starts(run => if undone.has(run) { run.undelayed } else { run.start })
}

fn Run.overlaps(self, other: Run) -> Bool {
  @undelayed < other.start + other.duration and other.undelayed < @start + @duration
}

fn expect_well_timed(show: Show) {
  model = planned(show)
  before = model.after_rounds_alone()
  expect not model.is_worse_than(before)
  for index in 0..model.runs.size {
    expect model.better_start(index) == none
    if model.is_apart(index) {
      expect before.is_apart(index)
      expect model.shared_start(index) == none
    }
  }
}

test "no chord is left early when a move would help, or is the worse for one" (phrase: Phrase) {
  set_time_limit(120s)
  expect_well_timed(phrase.show())
}

test "no sweep or plume is left early when a move would help, or is the worse for one" (
  sketch: Sketch,
) {
  set_time_limit(120s)
  expect_well_timed(sketch.show())
}

test "no jet is left early or made worse, in any bar, at any tempo, on any pump" (
  passage: Passage,
) {
  set_time_limit(120s)
  expect_well_timed(passage.show())
}

test "no jet is left early or made worse in a tangle, or in a chord before, during or after it" {
  cues = tangle().cues + chord(each(8, 124, 134, 176, 190), [4, 7, 8, 8, 12, 8, 8, 7, 4])
  expect_well_timed(Show { ..tangle(), cues })
}
