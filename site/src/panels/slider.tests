import test_tabs { BrowserTab, css, role }
import ../pages { choose_music, open_cues, saved, wav }
import ../rules/cue { Cue }
import ../rules/show { Show }

with test_tabs

const sliders: List<Text> = ["Pump capacity", "Breeze speed", "Height", "Length"]

const plume = Cue { shape: :plume(4), nozzle: 2, step: 0, height: 50 }

// Opens a show whose one cue is selected, with this slider showing.
fn open_at(slider: Str, is_finger: Bool) -> BrowserTab {
  tab = open_cues([plume])
  if is_finger { tab.resize(390, 800) } else { tab.resize(1280, 720) }
  tab.click(css(".cue"))
  if slider == "Breeze speed" { tab.click("Breeze") }
  tab
}

// Takes hold of a slider's thumb, and drags it away and back, with the pointer this far `below` it.
fn waggle(tab: BrowserTab, slider: Str, is_finger: Bool, below: F64 = 0.0) {
  before = tab.value(slider)
  [low, high, now] = [tab.attribute(slider, "min"), tab.attribute(slider, "max"), some(before)].map(
    it => it?.to_float() else panic("a slider has its range")
  ) else panic("there are three")
  box = tab.bounding_box(slider)
  (x, y) = (8.0 + (box.width - 16.0) * (now - low) / (high - low), box.height / 2.0)
  if is_finger {
    tab.finger_down(slider, x, y)
  } else {
    tab.point_at(slider, x, y)
    tab.pointer_down()
  }

  for to in [x + 80.0, x] {
    if is_finger {
      tab.finger_move(slider, to, y + below)
    } else {
      tab.point_at(slider, to, y + below)
    }

    expect (tab.value(slider) == before) == (to == x)
  }
}

fn let_go(tab: BrowserTab, is_finger: Bool) {
  if is_finger { tab.finger_up() } else { tab.pointer_up() }
}

test "music can be chosen after a slider is dragged away and back, and is the only step to undo" {
  (slider, is_finger) = (each(sliders), each(false, true))
  tab = open_at(slider, is_finger)
  show = saved(tab)
  waggle(tab, slider, is_finger)
  let_go(tab, is_finger)
  choose_music(tab, "spring.wav", wav(20_000, []))
  expect saved(tab).music == "spring.wav"
  tab.click("Undo")
  expect saved(tab) == show and tab.is_disabled("Undo")
}

// All that the page shows, now and after each thing that an open drag or a stray setting would
// spoil.
fn sequel(tab: BrowserTab) -> List<(Text, Show)> {
  var seen = [(tab.screen(), saved(tab))].list()
  choose_music(tab, "spring.wav", wav(1000, []))
  seen.push((tab.screen(), saved(tab)))
  tab.click("Place on East arch")
  seen + [(tab.screen(), saved(tab))]
}

test "a slider that's let go at the value it had leaves the page as if it hadn't been touched" {
  set_time_limit(120s)
  (slider, is_selected) = each(sliders.map(it => (it, true)) + [("Height", false)])
  var untouched: List<(Text, Show)>? = none
  for ending in ["untouched", "mouse", "mouse outside", "finger", "interrupted"] {
    tab = open_at(slider, false)

    // This leaves something to redo.
    for key in ["l", "ctrl+z"] { tab.press(key) }
    if not is_selected { tab.click("Deselect") }
    is_finger = ending is "finger" | "interrupted"
    if ending != "untouched" {
      waggle(tab, slider, is_finger, below: if ending == "mouse outside" { 60.0 } else { 0.0 })
    }

    match ending {
      "untouched" => {}
      "interrupted" => tab.cancel_touch()
      else => let_go(tab, is_finger)
    }

    seen = sequel(tab)
    expect (ending, seen) == (ending, untouched else seen)
    untouched = seen
    tab.close()
  }
}

test "a slider that goes while it's held doesn't hold up the music" {
  tab = open_at("Breeze speed", false)
  is_finger = each(false, true)
  waggle(tab, "Breeze speed", is_finger)
  tab.press_in(role(:tab, "Breeze"), "left")
  let_go(tab, is_finger)
  expect tab.count("Breeze speed") == 0
  choose_music(tab, "spring.wav", wav(1000, []))
  expect saved(tab).music == "spring.wav"
}

test "a height that's given to a cue is kept for the next one" {
  tab = open_at("Height", false)
  if each(false, true) {
    tab.press("=")
  } else {
    tab.point_at("Height", 200.0, 8.0)
    tab.pointer_down()
    tab.pointer_up()
  }

  tab.click("Place on East arch")
  [first, second] = saved(tab).cues else panic("a cue was placed")
  expect first.height > 50 and first.height != 70 and second.height == first.height
}
