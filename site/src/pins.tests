import test_tabs { BrowserTab, css, open_tab, role, wait }
import ./pages { open_cues, open_show, saved, seek }
import ./rules/show { Show }
import ./rules/sketches { burst, pinned }

with test_tabs

fn open_pinned(times: [(Int, Int)]) -> BrowserTab {
  open_show(Show { tempo: 120, pins: pinned(times) })
}

test "the timeline marks each pin on its bar's line, and gives each stretch's tempo" {
  tab = open_pinned([(1, 2350), (5, 11_350), (7, 14_550)])
  expect tab.texts(css(".stretch")) == ["106.67 bpm", "150 bpm", "120 bpm"]
  left = tab.bounding_box(css("#lanes")).x
  expect tab.bounding_boxes(css(".pin")).map(box => box.x + box.width / 2.0 - left)
    == [141.0, 681.0, 873.0]
}

test "the tempo of the shortest stretch fits between its pins" {
  tab = open_pinned([(2, 3201)])
  expect tab.texts(css(".stretch"))[0] == "199.83 bpm"
  expect tab.bounding_boxes(css(".stretch"))[0].width <= 72.0 - 6.0
}

test "Pin the bar takes the nearest bar, or the earlier of two, and each is one step to undo" {
  set_time_limit(120s)
  tab = open_cues([])
  is_key = each(false, true)
  for time in [4.1, 6.35, 9.35, 9.3] {
    seek(tab, time)
    if is_key { tab.press("d") } else { tab.click("Pin the bar") }
  }

  expect saved(tab).pins == pinned([(2, 4100), (3, 6350), (4, 9300)])
  tab.point_at(css("#lanes"), 60.0 * 7.825, 132.0)
  tab.pointer_down()
  tab.pointer_up()
  expect saved(tab).cues == [burst(4, 20, 70)] and tab.texts(css(".times dd")).last() == "7.825 s"
  for _ in 0..2 { tab.click("Undo") }
  expect saved(tab).pins == pinned([(2, 4100), (3, 6350), (4, 9350)])
}

test "downbeats can be tapped during play, between its frames, and it plays on" {
  tab = open_cues([])
  tab.press("space")
  for gap in [4130ms, 2210ms, 2170ms, 1990ms] {
    wait(gap)
    tab.press("d")
  }

  times = saved(tab).pins.map(pin => pin.time)
  expect List.filled_by(3, i => times[i + 2] - times[i + 1]) == [2210, 2170, 1990]
  expect tab.is_visible("Pause")
}

test "the playhead stays on a pin that's made before it has been moved" {
  tab = open_tab("/")
  expect tab.texts(role(:timer)) == ["9.500 s"]
  tab.press_in("Pin the bar", "enter")
  expect saved(tab).pins == pinned([(4, 9500)]) and tab.texts(role(:timer)) == ["9.500 s"]
}

test "a bar that can't be pinned at the playhead changes nothing, and says when it can" {
  tab = open_pinned([(3, 6000)])
  seek(tab, each(3.1, 4.9))
  tab.click("Pin the bar")
  expect tab.is_visible("Bar 2 can be pinned from 3.200 s to 4.800 s.") and tab.is_disabled("Undo")
}

test "a bar line past bar 200 isn't pinned, and nor is bar 200 in its place" {
  tab = open_cues([burst(4, 1599, 80)])
  tab.press_in(css("#cue-0"), "enter")
  tab.press("d")
  expect tab.is_visible("Only bars 1 to 200 can be pinned.") and tab.is_disabled("Undo")
  seek(tab, 401.0)
  tab.press("d")
  expect saved(tab).pins == pinned([(200, 401_000)])
}
