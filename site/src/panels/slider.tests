import test_tabs { BrowserTab, css, role }
import ../hands { Pointer, mouse_or_finger, pull_slider_away_and_back }
import ../pages { choose_music, open_cues, saved, wav }
import ../rules/builders { plume }
import ../rules/show { Show }

with test_tabs

const sliders: List<Text> = ["Pump capacity", "Breeze speed", "Height", "Length"]

// Opens a show whose one cue is selected, with this slider showing.
fn open_at(slider: Str, on_phone: Bool = false) -> BrowserTab {
  tab = open_cues([plume(2, 0, 50, length: 4)])
  if on_phone { tab.resize(390, 800) } else { tab.resize(1280, 720) }
  tab.click(css(".cue"))
  if slider == "Breeze speed" { tab.click("Breeze") }
  tab
}

test "music can be chosen after a slider is dragged away and back, and is the only step to undo" {
  (slider, pointer) = (each(sliders), each(mouse_or_finger))
  tab = open_at(slider, on_phone: pointer == :finger)
  show = saved(tab)
  pull_slider_away_and_back(tab, slider, pointer).let_go()
  choose_music(tab, "spring.wav", wav(20_000, []))
  expect saved(tab).music == "spring.wav"
  tab.click("Undo")
  expect saved(tab) == show and tab.is_disabled("Undo")
}

// All that the page shows, now and after each thing that an open drag or a stray setting would
// spoil.
fn sequel(tab: BrowserTab) -> List<(Text, Show)> {
  var seen = [(tab.screen(), saved(tab))].list()
  choose_music(tab, "spring.wav", wav(1000, []))
  seen.push((tab.screen(), saved(tab)))
  tab.click("Place on East arch")
  seen + [(tab.screen(), saved(tab))]
}

test "a slider that's let go at the value it had leaves the page as if it hadn't been touched" {
  set_time_limit(120s)
  (slider, is_selected) = each(sliders.map(it => (it, true)) + [("Height", false)])
  var untouched: List<(Text, Show)>? = none
  for ending in ["untouched", "mouse", "mouse outside", "finger", "interrupted"] {
    tab = open_at(slider)

    // This leaves something to redo.
    for key in ["l", "ctrl+z"] { tab.press(key) }
    if not is_selected { tab.click("Deselect") }
    if ending != "untouched" {
      pointer: Pointer = if ending is "finger" | "interrupted" { :finger } else { :mouse }
      below = if ending == "mouse outside" { 60.0 } else { 0.0 }
      hand = pull_slider_away_and_back(tab, slider, pointer, below: below)
      if ending == "interrupted" { tab.cancel_touch() } else { hand.let_go() }
    }

    seen = sequel(tab)
    expect (ending, seen) == (ending, untouched else seen)
    untouched = seen
    tab.close()
  }
}

test "a slider that goes while it's held doesn't hold up the music" {
  tab = open_at("Breeze speed")
  hand = pull_slider_away_and_back(tab, "Breeze speed", each(mouse_or_finger))
  tab.press_in(role(:tab, "Breeze"), "left")
  hand.let_go()
  expect tab.count("Breeze speed") == 0
  choose_music(tab, "spring.wav", wav(1000, []))
  expect saved(tab).music == "spring.wav"
}
