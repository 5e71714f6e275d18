// What can be seen and reached in windows of different sizes.
import test_tabs { BoundingBox, BrowserTab, css, open_blank_tab, open_tab }
import ./hands { over, over_lanes }
import ./pages { choose_music, open_show, saved, spring_wav, store_show }
import ./rules/builders { burst, pinned, sweep }
import ./rules/cue { Cue }
import ./rules/show { Show }

with test_tabs

// The nozzles whose tracks can be seen in full. The ruler stays on top of those that scroll under
// it.
fn tracks_in_view(tab: BrowserTab, height: Int) -> List<Int> {
  (ruler, lanes) = (tab.bounding_box("Playhead"), tab.bounding_box(css("#lanes")))
  tracks = tab.bounding_box(css("#tracks"))
  (top, bottom) = (max(0.0, ruler.y + ruler.height), min(F64(height), tracks.y + tracks.height))
  var found = List<Int>()
  for nozzle in 0..9 {
    y = lanes.y + 30.0 * F64(nozzle)
    if y >= top - 0.5 and y + 30.0 <= bottom + 0.5 { found.push(nozzle) }
  }

  found
}

test "on a phone that's on its side, swipes reach every track, and a tap places a burst on the last" {
  set_time_limit(120s)
  (width, height) = each((915, 412), (932, 430), (874, 402), (1024, 500), (844, 390))
  tab = open_blank_tab()
  tab.add_touch_screen()
  store_show(tab, Show { tempo: 120 })
  tab.resize(width, height)
  tab.visit("/")
  var seen = Set<Int>(), most = 0
  for _ in 0..12 {
    in_view = tracks_in_view(tab, height)
    for nozzle in in_view { seen.add(nozzle) }
    most = max(most, in_view.size)
    if seen.has(8) { break }

    // The finger starts near the foot of the window, on the tracks' names once they're there.
    y = F64(height) - 50.0 - tab.bounding_box(css("body")).y
    over(tab, css("body"), pointer: :finger).drag([(6.0, y), (6.0, y - 100.0)])
  }

  expect seen.size == 9 and most >= 3
  over_lanes(tab, pointer: :finger).click(240.0, 252.0)
  expect saved(tab).cues == [burst(8, 8, 70)]
}

test "the page fits a phone" {
  tab = open_tab("/")
  tab.resize(360, 740)
  tab.click("Burst on Crown at bar 1, beat 1")
  tab.click("Breeze")
  expect not tab.overflows_horizontally(css("html"))
}

// Whether all of the first box is inside the second, from top to bottom.
fn fits(inner: BoundingBox, outer: BoundingBox) -> Bool {
  outer.y <= inner.y and inner.y + inner.height <= outer.y + outer.height
}

test "with music and pins, all stays in sight at 1280 by 720, and the page fits a phone" {
  set_time_limit(120s)
  name = "The Arrival of the Queen of Sheba, from Solomon (final mix).wav"
  cues: List<Cue> = [sweep(0, 4, 120, last: 8, length: 1)]
  tab = open_show(Show { music: name, pins: pinned([(2, 3200)]), capacity: 2000, cues })
  if each(false, true) { choose_music(tab, name, spring_wav()) }
  tab.resize(1280, 720)
  tab.click(css(".cue"))
  (window, tracks) = (tab.bounding_box(css("html")), tab.bounding_box(css("#tracks")))
  expect window.height == 720.0 and tab.bounding_box(css("#fountain")).height >= 180.0
  for part in ["#fountain", "#tracks", ".verdict"] {
    expect fits(tab.bounding_box(css(part)), window)
  }

  for row in ["#pins", "#music", "#lanes", ".pump"] {
    expect fits(tab.bounding_box(css(row)), tracks)
  }

  tab.resize(360, 740)
  expect not tab.overflows_horizontally(css("html"))
  tab.tap("Remove the music")
  expect saved(tab).music is none
}
