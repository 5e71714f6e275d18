import ./builders { burst, chord, pinned, plume }
import ./cue { Cue }
import ./plan { Plan }
import ./sheet
import ./show { Show }

fn step_at(bar: Int, beat_number: Int) -> Int { 8 * (bar - 1) + 2 * (beat_number - 1) }
fn crown_burst(bar: Int, beat_number: Int) -> Cue { burst(4, step_at(bar, beat_number), 80) }

fn crown_plume(bar: Int, beat_number: Int, beats: Int) -> Cue {
  plume(4, step_at(bar, beat_number), 80, length: 2 * beats)
}

fn rows_in(show: Show, part: Excerpt) -> List<sheet.Row> {
  sheet.excerpt_rows(show, Plan(show), part)
}

fn timings(show: Show, part: Excerpt) -> List<Text> {
  rows_in(show, part).map(row => "{row.action.name} {row.time}, peak {row.peak}")
}

fn bars_of(show: Show, from: Int, to: Int) -> Excerpt { Excerpt(show.grid(), Bars { from, to }) }

test "an excerpt has the commands that fall in its time, whichever bars their cues are in" {
  show = Show { tempo: 120, cues: [crown_burst(8, 1), crown_burst(8, 4), crown_burst(13, 1)] }
  expect timings(show, bars_of(show, 9, 12)) == [
    "open 0.143, peak 1.500",
    "close 0.443, peak 1.500",
    "open 8.643, peak 10.000",
    "close 8.943, peak 10.000",
  ]
}

test "both of an excerpt's ends follow the pins" {
  pins = pinned([(1, 2350), (5, 11_350), (7, 14_550)])
  show = Show { tempo: 120, pins, cues: [crown_burst(5, 1), crown_burst(6, 3), crown_burst(8, 1)] }
  part = bars_of(show, 5, 6)
  expect (part.start, part.length()) == (9350, 5200)
  expect timings(show, part) == [
    "open 0.643, peak 2.000",
    "close 0.943, peak 2.000",
    "open 3.043, peak 4.400",
    "close 3.343, peak 4.400",
  ]
}

test "a sagging chord keeps its delay, its settings and its marks" {
  show = Show { tempo: 120, cues: chord(step_at(9, 1), [8; 9]) }
  part = bars_of(show, 9, 9)
  rows = rows_in(show, part)
  expect part.length() == 4000 and rows.size == 18
  for i, row in rows[..9] {
    expect (row.valve, row.action, row.time, row.setting) == (i + 1, :open, 1.128, 125.3)
    expect row.shortfall == "{row.nozzle} sags to 3.0 m of 8.0 m."
  }

  expect rows[9..].all(row => row.action == :close and row.time == 1.428 and row.shortfall == "")
}

test "the last bar can be an excerpt, and so can bars with nothing in them" {
  show = Show { tempo: 120, cues: [burst(4, 1599, 80)] }
  expect timings(show, bars_of(show, 200, 200))
    == ["open 2.393, peak 3.750", "close 2.693, peak 3.750"]
  expect timings(show, bars_of(show, 20, 21)).is_empty()
}

test "a jet that runs across an end is cut there" {
  show = Show { tempo: 120, cues: [crown_plume(7, 1, 12), crown_plume(12, 1, 16)] }
  expect timings(show, bars_of(show, 9, 12)) == [
    "open 0.000, peak -2.000",
    "close 2.643, peak -2.000",
    "open 6.643, peak 8.000",
    "close 10.000, peak 8.000",
  ]
}

test "a plume that's held throughout is open throughout, though none of its commands fall there" {
  show = Show { tempo: 120, cues: [crown_plume(7, 1, 32)] }
  expect sheet.to_csv(rows_in(show, bars_of(show, 9, 9))).lines()[1..] == [
    `0.000,5,Crown,open,125.3,-2.000,"Plume on Crown at bar 7, beat 1",`,
    `4.000,5,Crown,close,0.0,-2.000,"Plume on Crown at bar 7, beat 1",`,
  ]
}

test "a jet that only touches an end is left out" {
  // Its valve is open from 16.643 s to 16.943 s.
  show = Show { tempo: 120, cues: [crown_burst(9, 1)] }
  expect timings(show, Excerpt { start: 16_943, end: 20_000 }).is_empty()
  expect timings(show, Excerpt { start: 10_000, end: 16_643 }).is_empty()
  expect timings(show, Excerpt { start: 16_942, end: 20_000 })
    == ["open 0.000, peak 1.058", "close 0.001, peak 1.058"]
  expect timings(show, Excerpt { start: 10_000, end: 16_644 })
    == ["open 6.643, peak 8.000", "close 6.644, peak 8.000"]
}

test "a command that falls just on an end isn't a cut" {
  fountain = Plan(Show { tempo: 120, cues: [crown_burst(9, 1)] }).fountain
  expect Excerpt { start: 16_643, end: 16_943 }.cuts(fountain).is_empty()
  expect Excerpt { start: 16_644, end: 16_942 }.cuts(fountain).map(it => (it.action, it.time))
    == [(:open, 0), (:close, 298)]
}

test "the wait between runs is what one valve lacks of its rest" {
  // Crown is open from 16.643 s to 16.943 s, and West arch 2 s later.
  cues = [crown_burst(9, 1), burst(0, step_at(10, 1), 80)]
  fountain = Plan(Show { tempo: 120, cues }).fountain
  expect Excerpt { start: 16_600, end: 17_000 }.pause_ms(fountain) == 100
  expect Excerpt { start: 16_700, end: 16_900 }.pause_ms(fountain) == 200
  expect Excerpt { start: 16_543, end: 17_043 }.pause_ms(fountain) == 0
  expect Excerpt { start: 16_700, end: 18_900 }.pause_ms(fountain) == 0
}

test "blank fields are the whole show, and two bars in order are an excerpt" {
  expect choose("", "") == :whole_show and choose(" ", "") == :whole_show
  expect choose("1", "200") == :bars(Bars { from: 1, to: 200 })
  expect choose(" 9 ", "09") == :bars(Bars { from: 9, to: 9 })
}

test "a bar is a whole number from 1 to 200" {
  typed = each("0", "201", "-3", "9.5", "9,5", "1e1", "9 2", "nine", "99999999999999999999")
  expect choose(typed, "200") == :refused("From bar must be a whole number from 1 to 200.")
  expect choose("1", typed) == :refused("To bar must be a whole number from 1 to 200.")
  expect choose(typed, typed) is :refused(_)
}
