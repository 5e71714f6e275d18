// Checks any show's timing against README.md's rule, by trying every millisecond. It shares only
// the formula for a rise with the planner.
import ./builders { chord, tangle }
import ./generators { Passage, Phrase, Sketch }
import ./plan { Plan }
import ./show { Show }
import ./water

// `latest` is the last start that would leave the valve its rest.
data Run { flow: Int, due: Int, duration: Int, undelayed: Int, latest: Int, start: Int }
data Model { capacity: Int, runs: List<Run> }

fn planned(show: Show) -> Model {
  var runs = List<Run>()
  for valve in Plan(show).fountain.valves {
    for index, opening in valve.openings {
      jet = opening.jet
      next = valve.openings.get(index + 1).map(it => it.jet.peak - water.rise_ms(it.jet.flow))
      runs.push(Run {
        flow: jet.flow,
        due: jet.peak,
        duration: jet.duration,
        undelayed: jet.peak - water.rise_ms(jet.flow),
        latest: next.map(launch => launch - 200 - jet.duration) else jet.peak,
        start: opening.opens() + 80,
      })
    }
  }

  Model { capacity: show.capacity, runs }
}

fn Run.covers(self, time: Int) -> Bool { @start <= time < @start + @duration }

fn Run.is_like(self, other: Run) -> Bool {
  @flow == other.flow and @duration == other.duration and @due == other.due
}

fn Model.demand(self, time: Int) -> Int {
  @runs.sum(run => if run.covers(time) { run.flow } else { 0 })
}

fn Model.flow(self, run: Run, time: Int) -> Int {
  min(run.flow, run.flow * @capacity / @demand(time))
}

fn Model.peak(self, run: Run) -> Int { run.start + water.rise_ms(@flow(run, run.start)) }

// How far its first water is past its beat, or its highest past the limit. A flow grows only when
// another run ends.
fn Model.overdue(self, run: Run) -> Int {
  var highest = @flow(run, run.start)
  for other in @runs {
    end = other.start + other.duration
    if run.covers(end) { highest = max(highest, @flow(run, end)) }
  }

  max(0, max(@peak(run), run.start + water.rise_ms(highest) - 150) - run.due)
}

fn Model.is_short(self, run: Run) -> Bool {
  @runs.any(other => run.covers(other.start) and @demand(other.start) > @capacity)
}

fn Model.with_starts(self, start_for: fn(Run) -> Int) -> Model {
  Model { capacity: @capacity, runs: @runs.map(run => Run { ..run, start: start_for(run) }) }
}

// Whether any jet is late, earlier than it was, or newly short.
fn Model.is_worse_than(self, before: Model) -> Bool {
  for i, run in @runs {
    was = before.runs[i]
    if @peak(run) < before.peak(was) or @overdue(run) > 0 { return true }
    if not before.is_short(was) and @is_short(run) { return true }
  }

  false
}

// A later start that would help this run, and those of its set that open with it.
fn Model.better_start(self, index: Int) -> Int? {
  run = @runs[index]
  peak = @peak(run)
  if peak == run.due { return none }
  for start in run.start + 1..=min(run.latest, run.due) {
    moved = @with_starts(it => {
      if it.is_like(run) and it.start == run.start and start <= it.latest {
        start
      } else {
        it.start
      }
    })

    if peak < moved.peak(moved.runs[index]) <= run.due and not moved.is_worse_than(self) {
      return start
    }
  }

  none
}

// Whether one of this run's set opens before another, though no rest holds it back.
fn Model.is_apart(self, index: Int) -> Bool {
  set = @runs.filter(run => run.is_like(@runs[index]))
  set.any(run => set.any(other => run.start < other.start <= run.latest))
}

// A start that this run could share with those that it's apart from, and that harms no jet.
fn Model.shared_start(self, index: Int) -> Int? {
  run = @runs[index]
  for start in run.undelayed..=min(run.latest, run.due) {
    joins = @runs.any(it => it.is_like(run) and it.start != run.start and start <= it.latest)
    moved =
      @with_starts(it => if it.is_like(run) and start <= it.latest { start } else { it.start })
    if joins and not moved.is_worse_than(self) { return start }
  }

  none
}

// The schedule that the moves start from.
fn Model.after_rounds_alone(self) -> Model {
  var model = @with_starts(run => run.undelayed)
  for _ in 0..8 {
    model = model.with_starts(
      run => (run.start + run.due - model.peak(run)).clamp(run.undelayed, run.latest)
    )
  }

  while model.runs.any(run => model.overdue(run) > 0) {
    model = model.with_starts(run => run.start - model.overdue(run))
  }

  model
}

fn expect_well_timed(show: Show) {
  model = planned(show)
  before = model.after_rounds_alone()
  expect not model.is_worse_than(before)
  for index in 0..model.runs.size {
    expect model.better_start(index) == none
    if model.is_apart(index) {
      expect before.is_apart(index)
      expect model.shared_start(index) == none
    }
  }
}

test "no chord is left early when a move would help, or is the worse for one" (phrase: Phrase) {
  set_time_limit(120s)
  expect_well_timed(phrase.show())
}

test "no sweep or plume is left early when a move would help, or is the worse for one" (
  sketch: Sketch,
) {
  set_time_limit(120s)
  expect_well_timed(sketch.show())
}

test "no jet is left early or made worse, in any bar, at any tempo, on any pump" (
  passage: Passage,
) {
  set_time_limit(120s)
  expect_well_timed(passage.show())
}

test "no jet is left early or made worse, whatever the pins" (passage: Passage) {
  set_time_limit(120s)
  expect_well_timed(passage.pinned_show())
}

test "no jet is left early or made worse in a tangle, or in a chord before, during or after it" {
  cues = tangle().cues + chord(each(8, 124, 134, 176, 190), [4, 7, 8, 8, 12, 8, 8, 7, 4])
  expect_well_timed(Show { ..tangle(), cues })
}

test "none of the 1,287 pyramids from 4 m to 12 m is late, and each opens with its mirror image" {
  set_time_limit(120s)
  var halves: List<List<Int>> = [[]]
  for _ in 0..5 {
    halves = halves.flat_map(half => {
      lowest = half.last() else 4
      List.filled_by(13 - lowest, more => half + [lowest + more])
    })
  }

  expect halves.size == 1287
  for half in halves {
    model = planned(Show { tempo: 120, cues: chord(8, half + half[..4].reversed()) })
    starts = model.runs.map(run => run.start)
    expect model.runs.all(run => model.overdue(run) == 0) and starts == starts.reversed()
  }
}
