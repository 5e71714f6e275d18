import test_tabs { BrowserTab, css, open_tab, role, wait }
import ./hands { click_cell, pull_cells, pull_slider_to_end, seek }
import ./pages { open_cues, saved, store_show }
import ./rules/builders { burst, plume, sweep }
import ./rules/cue { Cue, Light }

with test_tabs

test "cues can be played in while the show runs, and a key that's held places only one" {
  tab = open_cues([])
  tab.press("space")
  wait(3050ms)
  tab.key_down("5")
  wait(1s)
  tab.key_repeat("5")
  tab.key_up("5")
  tab.press("1")
  tab.press("space")
  expect saved(tab).cues == [burst(4, 4, 70), burst(0, 8, 70)] and tab.is_visible("Play")
}

test "a track's name places a cue at the playhead, but not a second one" {
  tab = open_cues([])
  seek(tab, 3.1)
  for _ in 0..2 { tab.click("Place on Crown") }
  expect saved(tab).cues == [burst(4, 4, 70)]
}

test "a sweep is placed, shaped, mirrored and deleted by keys alone" {
  tab = open_cues([])
  for key in ["0", "s", "1", "shift+up", "shift+left", "down", "right", "-", "m"] { tab.press(key) }
  expect saved(tab).cues.map(it => (it.nozzle, it.step, it.height, it.shape))
    == [(1, 1, 65, :sweep(8, 7)), (7, 1, 65, :sweep(0, 7))]
  tab.press("delete")
  tab.press("delete")
  expect saved(tab).cues.map(it => it.nozzle) == [1]
  tab.press("ctrl+z")
  expect saved(tab).cues.size == 2
}

test "a cue in the middle of a show is given a light by keys alone" {
  tab = open_cues([burst(0, 0, 50), burst(2, 4, 50), burst(4, 8, 50)])
  tab.focus(css("#cue-0"))
  for key in ["tab", "l"] { tab.press(key) }
  expect saved(tab).cues.map(it => it.light) == [:ice, :aqua, :ice]
}

test "keys alone change every part of a cue that's between two others, to any light" {
  set_time_limit(120s)
  tab = open_cues([burst(0, 0, 50), sweep(2, 4, 50, last: 4, length: 4), burst(8, 8, 50)])
  tab.focus(css("#cue-1"))
  for key in ["right", "down", "shift+right", "shift+down", "="] { tab.press(key) }
  for light in Light.all[1..] + [Light.ice] {
    tab.press("l")
    changed = Cue { ..sweep(3, 5, 55, last: 6, length: 5), light }
    expect saved(tab).cues == [burst(0, 0, 50), changed, burst(8, 8, 50)]
  }
}

test "Escape drops a cue that's being drawn, and puts back one that's being moved" {
  tab = open_cues([burst(2, 4, 50)])
  hand = pull_cells(tab, [(2, each(4, 12)), (3, 8)])
  tab.press("escape")
  hand.let_go_at_cell(4, 9)
  expect tab.name_of(css(".cue")) == "Burst on West fan at bar 1, beat 3"
  expect tab.is_disabled("Undo")
}

test "deleting a cue in the middle of its drag leaves the others alone" {
  tab = open_cues([burst(2, 4, 50), burst(6, 4, 90)])
  hand = pull_cells(tab, [(2, 4), (3, 8)])
  tab.press("delete")
  hand.let_go_at_cell(4, 9)
  expect saved(tab).cues == [burst(6, 4, 90)]
}

test "fields and sliders keep their own keys" {
  tab = open_cues([burst(2, 4, 50)])
  click_cell(tab, 2, 4)
  tab.press_in("Height", "right")
  tab.type("Beats a minute", "119")
  tab.press("backspace")
  expect saved(tab).cues == [burst(2, 4, 55)]
}

test "Space pauses just once, even if the Play button has the focus" {
  tab = open_cues([])
  tab.click("Play")
  tab.press("space")
  expect tab.is_visible("Play")
}

test "the help sheet opens and closes" {
  tab = open_cues([])
  tab.press("?")
  expect tab.has_text(role(:dialog), "Mirror the cue")
  tab.press("escape")
  expect tab.count(role(:dialog)) == 0
}

test "undoing a deletion doesn't pass the selection to another cue" {
  tab = open_cues([burst(2, 4, 50), burst(6, 4, 90)])
  click_cell(tab, 2, 4)
  tab.press("delete")
  click_cell(tab, 6, 4)
  tab.press("ctrl+z")
  tab.press("delete")
  expect saved(tab).cues == [burst(2, 4, 50), burst(6, 4, 90)]
}

test "Escape puts back a height that's being dragged" {
  tab = open_cues([burst(2, 4, 50)])
  click_cell(tab, 2, 4)
  hand = pull_slider_to_end(tab, "Height")
  expect tab.texts(css(".cue")) == ["12"]
  tab.press("escape")
  hand.let_go()
  expect tab.texts(css(".cue")) == ["5"] and saved(tab).cues == [burst(2, 4, 50)]
}

// The pump's graph follows each cue's height and length, and the open tab has the other sliders.
fn figures(tab: BrowserTab) -> List<Text?> {
  [tab.attribute(css(".delivered"), "d"), tab.attribute(css(".check input"), "aria-valuetext")]
}

test "whatever key is pressed while a slider is held, what then shows has been saved" {
  set_time_limit(120s)
  (slider, check) = each(
    ("Height", "Pump"),
    ("Length", "Pump"),
    ("Pump capacity", "Pump"),
    ("Breeze speed", "Breeze"),
  )

  // With the plume selected, the playhead is at the burst, which the key 1 then selects.
  tab = open_cues([plume(2, 0, 50, length: 4), burst(0, 4, 50)])
  (show, witness) = (saved(tab), open_tab("/"))
  for it in [tab, witness] { it.click(check) }
  for key in general.map(it => it.keys.replace("mod", "ctrl").replace("plus", "=")) + ["1", "2"] {
    store_show(tab, show)
    tab.press_in(css("#cue-0"), "enter")
    hand = pull_slider_to_end(tab, slider)
    tab.press(key)
    hand.let_go()
    expect (key, figures(tab)) == (key, figures(witness))
    if key is "space" | "?" {
      tab.press(if key == "?" { "escape" } else { key })
    }
  }
}
