// What the page tests share.
import json
import test_tabs { BrowserTab, open_blank_tab }
import ./rules/cue { Cue }
import ./rules/show { Show }

pub fn open_show(show: Show) -> BrowserTab {
  tab = open_blank_tab()
  tab.store(:local, "show", json.encode(show))
  tab.visit("/")
  tab.set_frame_rate(10)
  tab
}

// At this tempo, step 0 is at 2 s and 120 pixels, and each step is 250 ms and 15 pixels.
pub fn open_cues(take cues: List<Cue>) -> BrowserTab { open_show(Show { tempo: 120, cues }) }

pub fn seek(tab: BrowserTab, seconds: F64) {
  tab.point_at("Playhead", 60.0 * seconds, 12.0)
  tab.pointer_down()
  tab.pointer_up()
}
