import test_tabs { BrowserTab, css, role }
import ../pages { choose_music, click_cell, open_cues, saved, wav }
import ../rules/cue { Cue }

with test_tabs

const sliders: List<Text> = ["Pump capacity", "Breeze speed", "Height", "Length"]

const plume = Cue { shape: :plume(4), nozzle: 2, step: 0, height: 50 }

// Opens a show whose one cue is selected, with this slider showing.
fn open_at(slider: Str, is_finger: Bool) -> BrowserTab {
  tab = open_cues([plume])
  if is_finger { tab.resize(390, 800) } else { tab.resize(1280, 720) }
  tab.click(css(".cue"))
  if slider == "Breeze speed" { tab.click("Breeze") }
  tab
}

// Takes hold of a slider's thumb, and drags it away and back.
fn waggle(tab: BrowserTab, slider: Str, is_finger: Bool) {
  before = tab.value(slider)
  [low, high, now] = [tab.attribute(slider, "min"), tab.attribute(slider, "max"), some(before)].map(
    it => it?.to_float() else panic("a slider has its range")
  ) else panic("there are three")
  box = tab.bounding_box(slider)
  (x, y) = (8.0 + (box.width - 16.0) * (now - low) / (high - low), box.height / 2.0)
  if is_finger {
    tab.finger_down(slider, x, y)
  } else {
    tab.point_at(slider, x, y)
    tab.pointer_down()
  }

  for to in [x + 80.0, x] {
    if is_finger { tab.finger_move(slider, to, y) } else { tab.point_at(slider, to, y) }
    expect (tab.value(slider) == before) == (to == x)
  }
}

fn let_go(tab: BrowserTab, is_finger: Bool) {
  if is_finger { tab.finger_up() } else { tab.pointer_up() }
}

test "music can be chosen after a slider is dragged away and back, and is the only step to undo" {
  (slider, is_finger) = (each(sliders), each(false, true))
  tab = open_at(slider, is_finger)
  show = saved(tab)
  waggle(tab, slider, is_finger)
  let_go(tab, is_finger)
  choose_music(tab, "spring.wav", wav(20_000, []))
  expect saved(tab).music == "spring.wav"
  tab.click("Undo")
  expect saved(tab) == show and tab.is_disabled("Undo")
}
