import csv
import test_tabs { BrowserTab, css, open_tab, role, wait }
import ./hands { over_lanes, seek }
import ./pages { open_cues, open_show, saved }
import ./rules/builders { burst, pinned }
import ./rules/show { Show }

with test_tabs

fn open_pinned(times: [(Int, Int)]) -> BrowserTab {
  open_show(Show { tempo: 120, pins: pinned(times) })
}

test "the timeline marks each pin on its bar's line, and gives each stretch's tempo" {
  tab = open_pinned([(1, 2350), (5, 11_350), (7, 14_550)])
  expect tab.texts(css(".stretch")) == ["106.67 bpm", "150 bpm", "120 bpm"]
  left = tab.bounding_box(css("#lanes")).x
  expect tab.bounding_boxes(css(".pin")).map(box => box.x + box.width / 2.0 - left)
    == [141.0, 681.0, 873.0]
}

test "the tempo of the shortest stretch fits between its pins" {
  tab = open_pinned([(2, 3201)])
  expect tab.texts(css(".stretch"))[0] == "199.83 bpm"
  expect tab.bounding_boxes(css(".stretch"))[0].width <= 72.0 - 6.0
}

test "Pin the bar takes the nearest bar, or the earlier of two, and each is one step to undo" {
  set_time_limit(120s)
  tab = open_cues([])
  is_key = each(false, true)
  for time in [4.1, 6.35, 9.35, 9.3] {
    seek(tab, time)
    if is_key { tab.press("d") } else { tab.click("Pin the bar") }
  }

  expect saved(tab).pins == pinned([(2, 4100), (3, 6350), (4, 9300)])
  over_lanes(tab).click(60.0 * 7.825, 132.0)
  expect saved(tab).cues == [burst(4, 20, 70)] and tab.texts(css(".times dd")).last() == "7.825 s"
  for _ in 0..2 { tab.click("Undo") }
  expect saved(tab).pins == pinned([(2, 4100), (3, 6350), (4, 9350)])
}

test "downbeats can be tapped during play, between its frames, and it plays on" {
  tab = open_cues([])
  tab.press("space")
  for gap in [4130ms, 2210ms, 2170ms, 1990ms] {
    wait(gap)
    tab.press("d")
  }

  times = saved(tab).pins.map(pin => pin.time)
  expect List.filled_by(3, i => times[i + 2] - times[i + 1]) == [2210, 2170, 1990]
  expect tab.is_visible("Pause")
}

test "the playhead stays on a pin that's made before it has been moved" {
  tab = open_tab("/")
  expect tab.texts(role(:timer)) == ["9.500 s"]
  tab.press_in("Pin the bar", "enter")
  expect saved(tab).pins == pinned([(4, 9500)]) and tab.texts(role(:timer)) == ["9.500 s"]
}

test "a bar that can't be pinned at the playhead changes nothing, and says when it can" {
  tab = open_pinned([(3, 6000)])
  seek(tab, each(3.1, 4.9))
  tab.click("Pin the bar")
  expect tab.is_visible("Bar 2 can be pinned from 3.200 s to 4.800 s.") and tab.is_disabled("Undo")
}

test "a bar line past bar 200 isn't pinned, and nor is bar 200 in its place" {
  tab = open_cues([burst(4, 1599, 80)])
  tab.press_in(css("#cue-0"), "enter")
  tab.press("d")
  expect tab.is_visible("Only bars 1 to 200 can be pinned.") and tab.is_disabled("Undo")
  seek(tab, 401.0)
  tab.press("d")
  expect saved(tab).pins == pinned([(200, 401_000)])
}

fn type_pin(tab: BrowserTab, bar: Str, time: Str) {
  tab.click("Pins…")
  tab.type(role(:field, "Bar"), bar)
  tab.type("Time (s)", time)
  tab.click("Set pin")
}

// Each opening in the export, as its time and its peak's.
fn openings(tab: BrowserTab) -> List<Text> {
  tab.click("Valve schedule")
  tab.click("Download CSV")
  tab.click("Close")
  rows = csv.rows((tab.downloads().last() else panic("it was downloaded")).text(), ',')
  rows.filter(row => row[3] == "open").map(row => "{row[0]} {row[5]}")
}

fn peaks(tab: BrowserTab) -> Text { openings(tab).map(it => it.cut(' ').1 else "").join(" ") }

test "typed pins, the tempo and a removed pin all reach the export, and outlast a reload" {
  set_time_limit(120s)
  tab = open_cues([0, 9, 32, 44, 56].map(step => burst(4, step, 80)))
  for (bar, time) in [("1", "2.350"), ("5", "11.35"), ("7", "14.550")] {
    type_pin(tab, bar, time)
    tab.press("escape")
  }

  tab.reload()
  expect openings(tab)[0] == "0.993 2.350"
  expect peaks(tab) == "2.350 4.881 11.350 13.750 16.550"
  tab.type("Beats a minute", "60")
  tab.press("enter")
  expect peaks(tab) == "2.350 4.881 11.350 13.750 18.550"
  tab.click("Bar 5 is pinned at 11.350 s")
  expect (tab.value(role(:field, "Bar")), tab.value("Time (s)")) == ("5", "11.350")
  tab.click("Remove pin")
  tab.press("escape")
  expect peaks(tab) == "2.350 4.637 10.483 13.533 18.550"
  tab.click("Undo")
  expect peaks(tab) == "2.350 4.881 11.350 13.750 18.550"
}

test "a pin that takes a valve's rest has its jet named as skipped, until it's undone" {
  tab = open_cues([burst(4, 0, 80), burst(4, 2, 80)])
  expect peaks(tab) == "2.000 2.500"
  type_pin(tab, "2", "3.996")
  tab.press("escape")
  expect tab.texts(css(".findings small"))
    == ["Crown is skipped: its valve must first close and rest for 200 ms."]
  expect peaks(tab) == "2.000"
  tab.click("Undo")
  expect peaks(tab) == "2.000 2.500" and tab.count(css(".findings small")) == 0
}

test "a typed pin is taken up to its limits, and past them the page gives the times allowed" {
  set_time_limit(120s)
  (bar, earliest, latest) = each((2, 3200, 4800), (4, 7200, 12_000))
  tab = open_pinned([(3, 6000)])
  (from, to) = (units.seconds(earliest), units.seconds(latest))
  for time in [earliest - 1, latest + 1, earliest, latest] {
    type_pin(tab, "{bar}", "{units.seconds(time)}")
    is_allowed = earliest <= time <= latest
    if not is_allowed {
      expect tab.texts(css("form p"))
        == ["Nothing has changed. Bar {bar} can be pinned from {from} s to {to} s."]
    }

    tab.press("escape")
    if is_allowed {
      expect saved(tab).pins == pinned([(3, 6000), (bar, time)])
      tab.click("Undo")
    }

    expect saved(tab).pins == pinned([(3, 6000)]) and tab.is_disabled("Undo")
  }
}

test "what isn't a bar, or a time in milliseconds, pins nothing" {
  tab = open_cues([])
  for (bar, time) in [("0", "2"), ("201", "402"), ("2", "4.0005"), ("2", ""), ("2", "-4")] {
    type_pin(tab, bar, time)
    tab.press("escape")
    expect tab.is_disabled("Undo")
  }
}

test "Delete removes the pin that has the focus and not the selected cue, but bar 1's stays" {
  tab = open_show(Show { tempo: 120, pins: pinned([(3, 6000)]), cues: [burst(2, 4, 50)] })
  tab.click(css(".cue"))
  tab.press_in("Bar 3 is pinned at 6.000 s", "delete")
  tab.press_in("Bar 1 is pinned at 2.000 s", "delete")
  expect saved(tab) == Show { tempo: 120, cues: [burst(2, 4, 50)] }
  tab.press("enter")
  expect tab.is_disabled("Remove pin")
}
