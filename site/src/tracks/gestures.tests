// At 120 bpm, bar 2's line is at 240 pixels on the lanes, and bar 3's at 360. A lane is 30 high.
import test_tabs { BrowserTab, css, role }
import ../hands { click_cell, drag_cells, mouse_or_finger, over_lanes, seek }
import ../pages { burst_and_pin, open_cues, open_on_laptop, open_show, saved }
import ../rules/builders { burst, pinned, plume, sweep }
import ../rules/cue { Shape }
import ../rules/show { Show }

with test_tabs

test "a click places a burst, shows its peak, and is kept after a reload" {
  tab = open_cues([])
  click_cell(tab, 2, 5)
  click_cell(tab, 2, 5)
  click_cell(tab, 2, -4)
  expect saved(tab).cues == [burst(2, 5, 70)]
  expect tab.texts(role(:timer)) == ["3.250 s"]
  tab.reload()
  expect tab.texts("Burst on West fan at bar 1, beat 3½") == ["7"]
}

test "plumes and sweeps end where they're dragged to, and can be stretched later" {
  tab = open_cues([])
  tab.click("Plume")
  drag_cells(tab, [(0, 2), (1, 9)])
  tab.click("Sweep")
  drag_cells(tab, [(7, 10), (3, 16)])
  expect saved(tab).cues.map(it => (it.nozzle, it.shape)) == [(0, :plume(7)), (7, :sweep(3, 6))]
  drag_cells(tab, [(0, 10), (0, 13)])
  drag_cells(tab, [(3, 16), (8, 12)])
  expect saved(tab).cues.map(it => (it.step, it.shape)) == [(2, :plume(10)), (10, :sweep(8, 2))]
}

test "a whole drag is one step to undo, and a click on a cue is none" {
  tab = open_cues([burst(2, 4, 50)])
  click_cell(tab, 2, 4)
  expect tab.is_disabled("Undo")
  drag_cells(tab, [(2, 4), (3, 6), (10, 9)])
  expect saved(tab).cues == [burst(8, 9, 50)]
  tab.click("Undo")
  expect saved(tab).cues == [burst(2, 4, 50)] and tab.is_disabled("Undo")
  tab.click("Redo")
  expect saved(tab).cues == [burst(8, 9, 50)]
}

test "a finger places a cue by a tap, but not by a scroll, and an interrupted drag is dropped" {
  tab = open_cues([])
  finger = over_lanes(tab, pointer: :finger)
  finger.click(180.0, 12.0)
  finger.pull([(180.0, 12.0), (240.0, 42.0)])
  expect tab.name_of(css(".cue")) == "Burst on West spire at bar 2, beat 1"
  tab.cancel_touch()
  expect tab.name_of(css(".cue")) == "Burst on West arch at bar 1, beat 3"
  finger.drag([(500.0, 100.0), (400.0, 100.0)])
  expect saved(tab).cues == [burst(0, 4, 70)]
}

test "a sweep can be picked up by any of its peaks" {
  tab = open_cues([sweep(0, 0, 50, last: 4, length: 8)])
  drag_cells(tab, [(2, 4), (3, 7)])
  expect saved(tab).cues.map(it => it.name())
    == ["Sweep from West spire to East lily at bar 1, beat 2½"]
}

test "a burst can be pulled out from under a plume, even one that's selected" {
  tab = open_cues([burst(0, 4, 50), plume(0, 0, 50, length: 8)])
  click_cell(tab, 0, 0)
  drag_cells(tab, [(0, 4), (1, 4)])
  expect saved(tab).cues.map(it => it.nozzle) == [1, 0]
}

test "a click or a tap just below a burst selects it, and places nothing" {
  tab = open_cues([burst(4, 8, 80)])
  over_lanes(tab, pointer: each(mouse_or_finger)).click(240.0, 132.0 + 13.0)
  expect saved(tab).cues == [burst(4, 8, 80)] and tab.is_disabled("Undo")
  expect tab.count(css(".cue")) == 1 and tab.attribute(css(".cue"), "aria-pressed") == "true"
}

test "a click or a tap in bar 203 places nothing" {
  tab = open_cues([burst(4, 1599, 80)])
  tab.press_in(css("#cue-0"), "enter")
  over_lanes(tab, pointer: each(mouse_or_finger)).click(120.0 + 15.0 * 1618.0, 12.0)
  expect saved(tab).cues == [burst(4, 1599, 80)] and tab.is_disabled("Undo")
}

test "a drag from just beside a cue moves it, but a finger that scrolls from there does nothing" {
  // The cue is at 480 pixels. Chromium would take a finger that's any nearer as being on it.
  tab = open_show(Show { tempo: 40, cues: [burst(4, 8, 80)] })
  over_lanes(tab, pointer: :finger).drag([(501.0, 149.0), (401.0, 149.0)])
  expect saved(tab).cues == [burst(4, 8, 80)] and tab.is_visible("Your next burst")
  over_lanes(tab).drag([(501.0, 149.0), (591.0, 149.0)])
  expect saved(tab).cues == [burst(4, 10, 80)]
}

fn starts(tab: BrowserTab) -> List<(Int, Int)> { saved(tab).cues.map(it => (it.nozzle, it.step)) }

test "around any cue, a click or a tap selects what starts in its cell, or else places a cue there" {
  set_time_limit(120s)
  pointer = each(mouse_or_finger)
  shapes: List<Shape> = [:burst, :plume(2), :sweep(8, 4)]
  cues = List.filled_by(3, i => Cue { shape: shapes[i], nozzle: 3 * i, step: 4, height: 50 })

  // At this tempo, step 4 is at 300 pixels, and its cell reaches 22.5 to each side.
  tab = open_show(Show { tempo: 40, cues })
  var kind = 0
  for cue in cues {
    for (x, y) in [(279, 12), (276, 12), (300, 0), (321, 29), (324, 29), (300, 31)] {
      // That's just under the plume's body, and Chromium moves a finger onto it.
      if pointer == :finger and cue.kind() == :plume and x == 324 { continue }
      kind += 1
      tab.press(["b", "s", "p"][kind % 3])
      over_lanes(tab, pointer: pointer).click(F64(x), F64(30 * cue.nozzle + y) + 0.5)
      cell = (cue.nozzle + y / 30, (x - 120 + 22) / 45)
      is_taken = cell == (cue.nozzle, cue.step)
      expect starts(tab)[3..] == if is_taken { [] } else { [cell] }
      expect tab.texts(css("aside h2"))
        == [(if is_taken { cue } else { saved(tab).cues[3] }).name()]
      if not is_taken { tab.press("ctrl+z") }
      expect saved(tab).cues == cues and tab.is_disabled("Undo")
    }

    kind += 1
  }
}

test "however a cue is placed, it can go in bar 200 up to its very end, and nowhere after that" {
  set_time_limit(120s)
  way = each("click", "tap", "name", "key")
  tab = open_cues([burst(4, 1599, 80)])
  tab.press_in(css("#cue-0"), "enter")

  // Bar 200 ends at 402 s, which is 24,120 pixels.
  for x in [24_390.0, 24_127.0, 24_121.0, 24_119.0] {
    if way is "name" | "key" { seek(tab, x / 60.0) }
    match way {
      "name" => tab.click("Place on West arch")
      "key" => tab.press("1")
      "tap" => over_lanes(tab, pointer: :finger).click(x, 12.0)
      else => over_lanes(tab).click(x, 12.0)
    }

    expect starts(tab)[1..] == if x < 24_120.0 { [(0, 1599)] } else { [] }
  }
}

test "the grid, a click, a drag and the playhead's steps all follow the pins" {
  // Bar 1 starts at 180 pixels, and a step is 30 of them. From bar 2, at 420, it's 15.
  tab = open_show(Show { tempo: 120, pins: pinned([(1, 3000), (2, 7000)]) })
  expect tab.attribute(css(".bars"), "d")?.starts_with("M180 0V270M420 0V270M540 0V270") == true
  for x in [140.0, 355.0] { over_lanes(tab).click(x, 12.0) }
  expect saved(tab).cues == [burst(0, 6, 70)] and tab.texts(role(:timer)) == ["6.000 s"]

  over_lanes(tab).drag([(360.0, 12.0), (480.0, 12.0)])
  expect saved(tab).cues == [burst(0, 12, 70)]

  seek(tab, 6.0)
  for time in ["6.500 s", "7.000 s", "7.250 s"] {
    tab.press_in("Playhead", "right")
    expect tab.texts(role(:timer)) == [time]
  }
}

test "a new sweep ends on the track where it's let go" {
  (from, to) = each((27.0, 90.0 + 11.0), (3.0, 90.0 + 22.0))
  tab = open_cues([])
  tab.click("Sweep")
  over_lanes(tab).drag([(240.0, from), (360.0, to)])
  expect saved(tab).cues == [sweep(0, 8, 70, last: 3, length: 8)]
}

test "a burst that's drawn or moved within Crown's track stays on it" {
  tab = open_cues([])
  over_lanes(tab).drag([(240.0, 120.0 + 5.0), (360.0, 120.0 + 22.0)])
  expect saved(tab).cues == [burst(4, 16, 70)]
  over_lanes(tab).drag([(360.0, 120.0 + 6.0), (360.0, 120.0 + 24.0)])
  expect saved(tab).cues == [burst(4, 16, 70)]
}

test "a plume that's drawn from just after one bar line to just before the next fills the bar" {
  tab = open_cues([])
  tab.click("Plume")
  over_lanes(tab).drag([(246.0, 12.0), (354.0, 12.0)])
  expect saved(tab).cues == [plume(0, 8, 70, length: 8)]
}

test "a click that strays over a track's edge places the usual sweep" {
  tab = open_cues([])
  tab.click("Sweep")
  over_lanes(tab).drag([(246.0, 28.0), (249.0, 31.0)])
  expect saved(tab).cues == [sweep(0, 8, 70, last: 8, length: 8)]
}

test "a press that strays 6 pixels and comes back draws a plume of half a beat" {
  tab = open_on_laptop(Show { tempo: 120 })
  tab.click("Plume")
  over_lanes(tab).drag([(240.0, 132.0), (240.0, 138.0), (240.0, 132.0)])
  expect saved(tab).cues == [plume(4, 8, 70, length: 1)]
}

test "a second finger places nothing while the first is dragging a cue" {
  tab = open_on_laptop(burst_and_pin())
  first = over_lanes(tab, pointer: :finger)
  first.pull([(240.0, 132.0), (300.0, 132.0)])
  over_lanes(tab, pointer: :second_finger).click(480.0, 12.0)
  first.move_to(360.0, 132.0)
  first.let_go()
  expect saved(tab).cues == [burst(4, 16, 80)]
}

test "a dragged cue goes no further once the Tab key has selected another" {
  tab = open_cues([burst(4, 8, 80), burst(0, 0, 50)])
  hand = over_lanes(tab)
  hand.pull([(240.0, 132.0), (270.0, 132.0)])
  tab.press("tab")
  hand.move_to(360.0, 132.0)
  hand.let_go()
  expect saved(tab).cues == [burst(4, 10, 80), burst(0, 0, 50)]
}
