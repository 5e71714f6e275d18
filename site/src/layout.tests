import test_tabs { BrowserTab, css, open_blank_tab }
import ./hands { over, over_lanes }
import ./pages { saved, store_show }
import ./rules/show { Show }
import ./rules/sketches { burst }

with test_tabs

// The nozzles whose tracks can be seen in full. The ruler stays on top of those that scroll under
// it.
fn tracks_in_view(tab: BrowserTab, height: Int) -> List<Int> {
  (ruler, lanes) = (tab.bounding_box("Playhead"), tab.bounding_box(css("#lanes")))
  tracks = tab.bounding_box(css("#tracks"))
  (top, bottom) = (max(0.0, ruler.y + ruler.height), min(F64(height), tracks.y + tracks.height))
  var found = List<Int>()
  for nozzle in 0..9 {
    y = lanes.y + 30.0 * F64(nozzle)
    if y >= top - 0.5 and y + 30.0 <= bottom + 0.5 { found.push(nozzle) }
  }

  found
}

test "on a phone that's on its side, swipes reach every track, and a tap places a burst on the last" {
  set_time_limit(120s)
  (width, height) = each((915, 412), (932, 430), (874, 402), (1024, 500), (844, 390))
  tab = open_blank_tab()
  tab.add_touch_screen()
  store_show(tab, Show { tempo: 120 })
  tab.resize(width, height)
  tab.visit("/")
  var seen = Set<Int>(), most = 0
  for _ in 0..12 {
    in_view = tracks_in_view(tab, height)
    for nozzle in in_view { seen.add(nozzle) }
    most = max(most, in_view.size)
    if seen.has(8) { break }

    // The finger starts near the foot of the window, on the tracks' names once they're there.
    y = F64(height) - 50.0 - tab.bounding_box(css("body")).y
    over(tab, css("body"), pointer: :finger).drag([(6.0, y), (6.0, y - 100.0)])
  }

  expect seen.size == 9 and most >= 3
  over_lanes(tab, pointer: :finger).click(240.0, 252.0)
  expect saved(tab).cues == [burst(8, 8, 70)]
}
