import test_tabs { BrowserTab, css, role, wait }
import ../pages { open_show, saved, seek }
import ../rules/cue { Cue }
import ../rules/show { Show }
import ../rules/sketches { burst, pinned }

with test_tabs

// Bar 6 starts at 12 s, which is step 40 and 720 pixels.
fn crown() -> Show {
  Show { tempo: 120, cues: [burst(4, 40, 70), burst(4, 200, 70)] }
}

fn with_pin_and_plume() -> Show {
  plume = Cue { shape: :plume(4), nozzle: 6, step: 36, height: 50 }
  Show { ..crown(), pins: pinned([(6, 12_000)]), cues: crown().cues + [plume] }
}

// The playhead is left at 14 s, a third of a second before it reaches the edge.
fn open_playing(show: Show) -> BrowserTab {
  tab = open_show(show)
  tab.resize(1280, 720)
  seek(tab, 13.0)
  tab.click("Play")
  wait(1s)
  tab
}

// Points to where this point of the lanes is before they've scrolled, as a hand would.
fn aim(tab: BrowserTab, x: F64, y: F64) { tab.point_at(css("#tracks"), 100.0 + x, 81.0 + y) }

fn press_for_a_second(tab: BrowserTab, x: F64, y: F64) {
  aim(tab, x, y)
  tab.pointer_down()
  wait(1s)
}

fn shows_playhead(tab: BrowserTab) -> Bool {
  100.0 <= tab.bounding_box(css(".playhead")).x <= tab.bounding_box(css("#tracks")).width
}

test "a press that's held during Play moves a cue only as far as the pointer goes" {
  (slip, step) = each((1.0, 40), (15.0, 41))
  tab = open_playing(crown())
  press_for_a_second(tab, 720.0, 132.0)
  aim(tab, 720.0 + slip, 132.0)
  tab.pointer_up()
  expect saved(tab).cues == [burst(4, step, 70), burst(4, 200, 70)]
  expect tab.attribute(css("#cue-0"), "aria-pressed") == "true"
  expect tab.is_disabled("Undo") == (step == 40)
  wait(100ms)
  expect tab.texts(role(:timer))[0].starts_with("15.") and tab.is_visible("Pause")
  expect shows_playhead(tab)
}

test "Escape ends a press during Play, and the tracks follow the playhead again" {
  tab = open_playing(crown())
  press_for_a_second(tab, 720.0, 132.0)
  aim(tab, 735.0, 132.0)
  expect not shows_playhead(tab)
  tab.press("escape")
  expect shows_playhead(tab)
  tab.pointer_up()
  expect saved(tab) == crown() and shows_playhead(tab)
}

test "a click during Play on an empty track, a pin or a grip isn't a drag" {
  show = with_pin_and_plume()
  (x, y, placed) =
    each((720.0, 42.0, [burst(1, 40, 70)].list()), (720.0, -45.0, []), (733.0, 192.0, []))
  tab = open_playing(show)
  press_for_a_second(tab, x, y)
  aim(tab, x + 1.0, y)
  tab.pointer_up()
  expect saved(tab) == Show { ..show, cues: show.cues + placed }
}
