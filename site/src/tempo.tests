import test_tabs { css, wait }
import ./pages { open_cues, saved }
import ./rules/builders { burst }

with test_tabs

test "taps set the tempo, cues stay on their beats, and the run is one step to undo" {
  tab = open_cues([burst(2, 4, 50)])
  for gap in [700ms, 800ms, 750ms, 5s] {
    tab.click("Tap the beat")
    wait(gap)
  }

  expect tab.value("Beats a minute") == "80"
  tab.click(css(".cue"))
  expect tab.texts(css(".times dd")).last() == "3.500 s"

  tab.press_in("Tap the beat", "enter")
  wait(1s)
  tab.press("enter")
  expect saved(tab).tempo == 60
  tab.click("Undo")
  expect saved(tab).tempo == 80
  tab.click("Undo")
  expect saved(tab).tempo == 120
}

test "a typed tempo is taken only if it's in range" {
  tab = open_cues([])
  for text in ["90", "0", "201", "fast", ""] {
    tab.type("Beats a minute", text)
    tab.press("tab")
    expect saved(tab).tempo == 90 and tab.value("Beats a minute") == "90"
  }
}

test "a tempo has up to two decimals, which reach the valve's times" {
  tab = open_cues([burst(4, 69 * 8, 80)])
  for text in ["92.5", "92.555", "39.99", "200.01"] {
    tab.type("Beats a minute", text)
    tab.press("tab")
    expect saved(tab).tempo == 92.5 and tab.value("Beats a minute") == "92.5"
  }

  tab.focus(css(".cue"))
  expect tab.texts(css(".times dd")) == ["179.670 s", "+ 0.080 s", "+ 1.277 s", "181.027 s"]
}

test "nine taps that are 649 ms apart give 92.45" {
  tab = open_cues([])
  for _ in 0..9 {
    tab.press("t")
    wait(649ms)
  }

  expect saved(tab).tempo == 92.45 and tab.value("Beats a minute") == "92.45"
}
