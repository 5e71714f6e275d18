import test_tabs { BoundingBox, css, open_tab, role, wait }
import ./hands { click_cell, drag_cells, seek }
import ./pages { choose_music, open_cues, open_show, saved, spring_wav }
import ./rules/cue { Cue }
import ./rules/show { Show }
import ./rules/sketches { burst, chord, pinned }

with test_tabs

test "the page opens on water in the air, and Play starts from the top" {
  tab = open_tab("/")
  expect tab.texts(role(:timer)) != ["0.000 s"]
  tab.set_frame_rate(10)
  tab.click("Play")
  wait(1s)
  tab.click("Pause")
  paused = tab.texts(role(:timer))

  // Only the first burst is running, and 8 m takes 125.3 L/min.
  expect tab.texts(css(".gauge")) == ["Pump 125.3 of 700.0 L/min"]
  wait(1s)
  expect tab.texts(role(:timer)) == paused
  tab.click("Back to the start")
  expect tab.texts(role(:timer)) == ["0.000 s"]
}

test "a pyramid's later openings reach the Pump tab, the cue's times, the preview and the export" {
  tab = open_cues(chord(8, [5, 5, 5, 6, 7, 6, 5, 5, 5]))

  // Once Crown has closed, the others ask for 811.6 L/min, so a 5 m burst gets 85.4 of its 99.1.
  expect tab.texts(css(".findings small"))[0]
    == "West arch sags to 3.7 m of 5.0 m. It's that low for 64 of its 300 ms, and at best reaches 5.0 m, 140 ms late."
  click_cell(tab, 0, 8)
  expect tab.texts(css(".times dd")) == ["3.050 s", "+ 0.080 s", "+ 0.870 s", "4.000 s"]

  // Only Crown and the lilies are running yet.
  seek(tab, 3.05)
  expect tab.texts(css(".gauge")) == ["Pump 334.2 of 700.0 L/min"]
  tab.click("Valve schedule")
  tab.click("Download CSV")
  expect tab.downloads()[0].text().contains("3.050,1,West arch,open,99.1,4.000,")
}

test "the page fits a phone" {
  tab = open_tab("/")
  tab.resize(360, 740)
  tab.click("Burst on Crown at bar 1, beat 1")
  tab.click("Breeze")
  expect not tab.overflows_horizontally(css("html"))
}

test "a show that fills all 200 bars can be edited and played" {
  set_time_limit(120s)
  cues = List.filled_by(1600, step => burst(step * 4 % 9, step, 20 + step * 35 % 100))
  tab = open_show(Show { tempo: 120, capacity: 2500, cues })
  drag_cells(tab, [(0, 0), (1, 2)])
  tab.click("Play")
  wait(1s)
  expect tab.count(css(".cue")) == 1600 and saved(tab).cues[0] == burst(1, 2, 20)
}

test "a saved show that can't be read is reported, and not silently replaced" {
  tab = open_show(Show {})
  expect tab.count(css(".unreadable")) == 0
  tab.store(:local, "show", `{"tempo": 0}`)
  tab.reload()
  expect tab.has_text(css(".unreadable"), "couldn't be read")
  expect tab.stored(:local, "show") == `{"tempo": 0}`
  tab.type("Show name", "Mine")
  expect saved(tab).name == "Mine" and tab.stored(:local, "show.unread") == `{"tempo": 0}`
}

test "a save from before there were pins opens with just bar 1's, and can be edited" {
  tab = open_show(Show {})
  tab.store(
    :local,
    "show",
    `{"name":"Old","tempo":97,"cues":[{"shape":"burst","nozzle":4,"step":5,"height":80}]}`,
  )
  tab.reload()
  expect tab.count(css(".unreadable")) == 0 and tab.texts(css(".stretch")) == ["97 bpm"]
  tab.type("Show name", "Mine")
  expect saved(tab) == Show { name: "Mine", tempo: 97, cues: [burst(4, 5, 80)] }
}

test "a first visit's edits are saved" {
  tab = open_tab("/")
  tab.type("Show name", "Mine")
  tab.reload()
  expect tab.value("Show name") == "Mine"
}

test "random use doesn't break the page" {
  set_time_limit(120s)
  tab = open_tab("/")
  tab.set_frame_rate(4)
  tab.run_random_steps(120)
}

// Whether all of the first box is inside the second, from top to bottom.
fn fits(inner: BoundingBox, outer: BoundingBox) -> Bool {
  outer.y <= inner.y and inner.y + inner.height <= outer.y + outer.height
}

test "with music and pins, all stays in sight at 1280 by 720, and the page fits a phone" {
  set_time_limit(120s)
  name = "The Arrival of the Queen of Sheba, from Solomon (final mix).wav"
  sweep = Cue { shape: :sweep(8, 1), nozzle: 0, step: 4, height: 120 }
  tab = open_show(Show { music: name, pins: pinned([(2, 3200)]), capacity: 2000, cues: [sweep] })
  if each(false, true) { choose_music(tab, name, spring_wav()) }
  tab.resize(1280, 720)
  tab.click(css(".cue"))
  (window, tracks) = (tab.bounding_box(css("html")), tab.bounding_box(css("#tracks")))
  expect window.height == 720.0 and tab.bounding_box(css("#fountain")).height >= 180.0
  for part in ["#fountain", "#tracks", ".verdict"] {
    expect fits(tab.bounding_box(css(part)), window)
  }

  for row in ["#pins", "#music", "#lanes", ".pump"] {
    expect fits(tab.bounding_box(css(row)), tracks)
  }

  tab.resize(360, 740)
  expect not tab.overflows_horizontally(css("html"))
  tab.tap("Remove the music")
  expect saved(tab).music is none
}
