// Random drags on the page, against a model of where each should end.
import random
import test_tabs { css }
import ../hands { over_lanes }
import ../pages { open_show, saved, store_show }
import ../rules/builders { pinned }
import ../rules/cue { Cue, Kind, Shape }
import ../rules/show { Show }

with test_tabs

// Bar 1 starts at 180 pixels, and a step is 30 of them. Before it, and from bar 2 at 420, it's 9.
fn uneven(cues: [Cue]) -> Show {
  Show { tempo: 200, pins: pinned([(1, 3000), (2, 7000)]), cues }
}

data Point { x: F64, y: F64 }

fn Point.steps(self) -> F64 {
  if @x < 180.0 { return (@x - 180.0) / 9.0 }
  if @x < 420.0 { (@x - 180.0) / 30.0 } else { 8.0 + (@x - 420.0) / 9.0 }
}

fn Point.step(self) -> Int { @steps().round().to_int_clamped() }
fn Point.track(self) -> Int { (@y / 30.0).floor().to_int_clamped() }

type Job = draw(Kind) | move(Kind) | stretch(Kind)

const jobs: List<Job> = Kind.all.flat_map(kind => [Job.draw(kind), Job.move(kind)].list())
  + [Job.stretch(:sweep), Job.stretch(:plume)]

fn cue_of(kind: Kind, nozzle: Int, step: Int, last: Int, length: Int) -> Cue {
  shape: Shape = match kind {
    :burst => :burst
    :sweep => :sweep(last.clamp(0, 8), length.clamp(1, 64))
    :plume => :plume(length.clamp(1, 64))
  }

  Cue { shape, nozzle: nozzle.clamp(0, 8), step: max(0, step), height: 70 }
}

// The cue that's there to be moved or stretched starts at 360 pixels, and ends at 456.
fn present(kind: Kind) -> Cue { cue_of(kind, 3, 6, 5, 6) }

fn expected(job: Job, press: Point, path: [Point]) -> Cue {
  end = path[path.size - 1]
  is_click = path.all(it => (it.x - press.x).abs() < 5.0 and (it.y - press.y).abs() < 5.0)
  steps = if is_click { 0 } else { (end.steps() - press.steps()).round().to_int_clamped() }
  tracks = if is_click { 0 } else { end.track() - press.track() }
  match job {
    :draw(kind) if is_click => {
      far = if press.track() <= 4 { 8 } else { 0 }
      length = if kind == :plume { 4 } else { (far - press.track()).abs() }
      cue_of(kind, press.track(), press.step(), far, length)
    }
    :draw(:burst) => cue_of(:burst, end.track(), end.step(), 0, 0)
    :draw(kind) => cue_of(kind, press.track(), press.step(), end.track(), end.step() - press.step())
    :move(kind) => {
      shift = tracks.clamp(-3, if kind == :sweep { 3 } else { 5 })
      cue_of(kind, 3 + shift, 6 + steps, 5 + shift, 6)
    }
    :stretch(kind) => cue_of(kind, 3, 6, 5 + tracks, 6 + steps)
  }
}

test "wherever a press starts and ends, its cue ends up as the model says" {
  set_time_limit(120s)
  number = each(0..jobs.size)
  job = jobs[number]
  var dice = random.new(number)
  tab = open_show(uneven([]))
  if job is :draw(kind) { tab.click(kind.label) }
  for _ in 0..24 {
    before = match job {
      :draw(_) => uneven([])
      :move(kind) | :stretch(kind) => uneven([present(kind)])
    }

    // Half of the presses that draw are near a track's edge.
    down = if dice.chance(0.5) { dice.below(30) } else { [1, 28][dice.below(2)] }
    (x, y) = match job {
      :draw(_) => (dice.between(180, 600), 30 * dice.below(9) + down)
      :move(_) => (dice.between(357, 363), 90 + dice.between(5, 18))
      :stretch(kind) =>
        (dice.between(468, 474), 30 * present(kind).last_nozzle() + dice.between(2, 21))
    }

    // The fractions keep each point off the lines where it could go either way.
    press = Point { x: F64(x) + 0.2, y: F64(y) + 0.4 }
    path = List.filled_by(1 + dice.below(2), _ => {
      reach = [4, 6, 25, 170][dice.below(4)]
      (right, below) = (dice.between(-reach, reach), dice.between(-reach, reach))
      Point { x: F64(x + right) + 0.3, y: F64(min(y + below, 330)) + 0.6 }
    })

    store_show(tab, before)
    tab.scroll_by(css("#tracks"), -5000.0, 0.0)
    over_lanes(tab).drag(([press] + path).map(point => (point.x, point.y)))
    expect (job, press, path, saved(tab).cues) == (job, press, path, [expected(job, press, path)])
  }
}
