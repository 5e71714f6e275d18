import test_tabs { css, open_tab, role, wait }
import ./hands { click_cell, drag_cells, seek }
import ./pages { open_cues, open_show, saved }
import ./rules/builders { burst, chord }
import ./rules/show { Show }

with test_tabs

test "README.md's example goes from an empty show to the rows that it gives" {
  tab = open_tab("/")
  for target in ["Show", "New empty show"] { tab.click(target) }
  tab.type("Beats a minute", "120")
  tab.press("enter")
  click_cell(tab, 4, 8)
  expect tab.texts(css(".cue")) == ["7"]
  for _ in 0..2 { tab.press("=") }
  tab.click("Plume")
  drag_cells(tab, [(0, 16), (0, 24)])
  for target in ["Valve schedule", "Download CSV"] { tab.click(target) }
  file = tab.downloads()[0]
  expect file.name == "untitled-show-valves.csv"
  expect file.text().lines() == [
    `time_s,valve,nozzle,action,setting_l_min,peak_s,cue,shortfall`,
    `2.643,5,Crown,open,125.3,4.000,"Burst on Crown at bar 2, beat 1",`,
    `2.943,5,Crown,close,0.0,4.000,"Burst on Crown at bar 2, beat 1",`,
    `4.643,1,West arch,open,125.3,6.000,"Plume on West arch at bar 3, beat 1",`,
    `6.643,1,West arch,close,0.0,6.000,"Plume on West arch at bar 3, beat 1",`,
  ]
}

test "the page opens on water in the air, and Play starts from the top" {
  tab = open_tab("/")
  expect tab.texts(role(:timer)) != ["0.000 s"]
  tab.set_frame_rate(10)
  tab.click("Play")
  wait(1s)
  tab.click("Pause")
  paused = tab.texts(role(:timer))

  // Only the first burst is running, and 8 m takes 125.3 L/min.
  expect tab.texts(css(".gauge")) == ["Pump 125.3 of 700.0 L/min"]
  wait(1s)
  expect tab.texts(role(:timer)) == paused
  tab.click("Back to the start")
  expect tab.texts(role(:timer)) == ["0.000 s"]
}

test "a pyramid's later openings reach the Pump tab, the cue's times, the preview and the export" {
  tab = open_cues(chord(8, [5, 5, 5, 6, 7, 6, 5, 5, 5]))

  // Once Crown has closed, the others ask for 811.6 L/min, so a 5 m burst gets 85.4 of its 99.1.
  expect tab.texts(css(".findings small"))[0]
    == "West arch sags to 3.7 m of 5.0 m. It's that low for 64 of its 300 ms, and at best reaches 5.0 m, 140 ms late."
  click_cell(tab, 0, 8)
  expect tab.texts(css(".times dd")) == ["3.050 s", "+ 0.080 s", "+ 0.870 s", "4.000 s"]

  // Only Crown and the lilies are running yet.
  seek(tab, 3.05)
  expect tab.texts(css(".gauge")) == ["Pump 334.2 of 700.0 L/min"]
  tab.click("Valve schedule")
  tab.click("Download CSV")
  expect tab.downloads()[0].text().contains("3.050,1,West arch,open,99.1,4.000,")
}

test "a show that fills all 200 bars can be edited and played" {
  set_time_limit(120s)
  cues = List.filled_by(1600, step => burst(step * 4 % 9, step, 20 + step * 35 % 100))
  tab = open_show(Show { tempo: 120, capacity: 2500, cues })
  drag_cells(tab, [(0, 0), (1, 2)])
  tab.click("Play")
  wait(1s)
  expect tab.count(css(".cue")) == 1600 and saved(tab).cues[0] == burst(1, 2, 20)
}

test "random use doesn't break the page" {
  set_time_limit(120s)
  tab = open_tab("/")
  tab.set_frame_rate(4)
  tab.run_random_steps(120)
}
