// What the page tests share.
import json
import test_tabs { BrowserTab, css, open_blank_tab }
import ./rules/cue { Cue }
import ./rules/show { Show }

pub fn open_show(show: Show) -> BrowserTab {
  tab = open_blank_tab()
  tab.store(:local, "show", json.encode(show))
  tab.visit("/")
  tab.set_frame_rate(10)
  tab
}

// At this tempo, step 0 is at 2 s and 120 pixels, and each step is 250 ms and 15 pixels.
pub fn open_cues(take cues: List<Cue>) -> BrowserTab { open_show(Show { tempo: 120, cues }) }

pub fn seek(tab: BrowserTab, seconds: F64) {
  tab.point_at("Playhead", 60.0 * seconds, 12.0)
  tab.pointer_down()
  tab.pointer_up()
}

pub fn point_at_cell(tab: BrowserTab, nozzle: Int, step: Int) {
  tab.point_at(css("#lanes"), F64(120 + 15 * step), F64(12 + 30 * nozzle))
}

pub fn press_cell(tab: BrowserTab, nozzle: Int, step: Int) {
  point_at_cell(tab, nozzle, step)
  tab.pointer_down()
}

pub fn release_at_cell(tab: BrowserTab, nozzle: Int, step: Int) {
  point_at_cell(tab, nozzle, step)
  tab.pointer_up()
}

pub fn click_cell(tab: BrowserTab, nozzle: Int, step: Int) {
  press_cell(tab, nozzle, step)
  tab.pointer_up()
}

pub fn saved(tab: BrowserTab) -> Show {
  json.try_decode<Show>(tab.stored(:local, "show") else "") else panic("no show is saved")
}
