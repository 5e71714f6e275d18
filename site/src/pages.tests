// How the page tests open a show, read back what's saved, and choose music. hands.tests has their
// presses and drags.
import json
import test_tabs { BrowserTab, css, open_blank_tab }
import ./rules/builders { burst, pinned }
import ./rules/cue { Cue }
import ./rules/show { Show }

// Saves a show as another tab would. A page that's asleep doesn't hear of it.
pub fn store_show(tab: BrowserTab, show: Show, is_heard: Bool = true) {
  tab.store(:local, "show", json.encode(show), is_heard: is_heard)
}

pub fn open_show(show: Show) -> BrowserTab {
  tab = open_blank_tab()
  store_show(tab, show)
  tab.visit("/")
  tab.set_frame_rate(10)
  tab
}

// At this tempo, step 0 is at 2 s and 120 pixels, and each step is 250 ms and 15 pixels.
pub fn open_cues(take cues: List<Cue>) -> BrowserTab { open_show(Show { tempo: 120, cues }) }

// On the lanes, its burst is at (240, 132). Its second pin is at 360 pixels.
pub fn burst_and_pin() -> Show {
  Show { name: "Mine", tempo: 120, pins: pinned([(3, 6000)]), cues: [burst(4, 8, 80)] }
}

pub fn open_on_laptop(show: Show) -> BrowserTab {
  tab = open_show(show)
  tab.resize(1280, 720)
  tab
}

pub fn saved(tab: BrowserTab) -> Show {
  json.try_decode<Show>(tab.stored(:local, "show") else "") else panic("no show is saved")
}

// A WAV file that's silent but for a 2 ms click at each of these times.
pub fn wav(ms: Int, clicks: [Int]) -> List<u8> {
  var samples = List.filled(4 * ms, u8(128)), file = List<u8>()
  for time in clicks { samples[4 * time..4 * time + 8].fill(255) }
  file.extend("RIFF")
  file.put_le32(u32(36 + samples.size))
  file.extend("WAVEfmt ")

  // There's one channel, with 4,000 samples a second, of a byte each.
  for word in [16, 0x1_0001, 4000, 4000, 0x8_0001] { file.put_le32(u32(word)) }
  file.extend("data")
  file.put_le32(u32(samples.size))
  file + samples
}

pub fn spring_wav() -> List<u8> { wav(60_000, [10_000]) }

pub fn choose_music(tab: BrowserTab, name: Str, contents: [u8]) {
  tab.add_file(name, "audio/wav", contents)
  tab.type(css(".music input"), name)
}
