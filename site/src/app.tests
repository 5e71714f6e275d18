import test_tabs { css, open_tab, role, wait }

with test_tabs

test "the page opens on water in the air, and Play starts from the top" {
  tab = open_tab("/")
  expect tab.texts(role(:timer)) != ["0.000 s"]
  tab.set_frame_rate(10)
  tab.click("Play")
  wait(1s)
  tab.click("Pause")
  paused = tab.texts(role(:timer))

  // Only the first burst is running, and 8 m takes 125.3 L/min.
  expect tab.texts(css(".gauge")) == ["Pump 125.3 of 700.0 L/min"]
  wait(1s)
  expect tab.texts(role(:timer)) == paused
  tab.click("Back to the start")
  expect tab.texts(role(:timer)) == ["0.000 s"]
}

test "the page fits a phone" {
  tab = open_tab("/")
  tab.resize(360, 740)
  tab.click("Burst on Crown at bar 1, beat 1")
  tab.click("Breeze")
  expect not tab.overflows_horizontally(css("html"))
}
