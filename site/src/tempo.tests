import test_tabs { css, wait }
import ./pages { open_cues, saved }
import ./rules/sketches { burst }

with test_tabs

test "taps set the tempo, cues stay on their beats, and the run is one step to undo" {
  tab = open_cues([burst(2, 4, 50)])
  for gap in [700ms, 800ms, 750ms, 5s] {
    tab.click("Tap the beat")
    wait(gap)
  }

  expect tab.value("Beats a minute") == "80"
  tab.click(css(".cue"))
  expect tab.texts(css(".times dd")).last() == "3.500 s"

  tab.press_in("Tap the beat", "enter")
  wait(1s)
  tab.press("enter")
  expect saved(tab).tempo == 60
  tab.click("Undo")
  expect saved(tab).tempo == 80
  tab.click("Undo")
  expect saved(tab).tempo == 120
}

test "a typed tempo is taken only if it's in range" {
  tab = open_cues([])
  for text in ["90", "0", "201", "fast", ""] {
    tab.type("Beats a minute", text)
    tab.press("tab")
    expect saved(tab).tempo == 90 and tab.value("Beats a minute") == "90"
  }
}
