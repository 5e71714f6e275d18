import test_tabs { css }
import ../hands { click_cell }
import ../pages { open_cues, open_show, saved }
import ../rules/builders { burst, plume }
import ../rules/show { Show }

with test_tabs

test "a greater height opens the valve earlier, and leaves the peak where it was" {
  tab = open_cues([burst(2, 4, 50)])
  click_cell(tab, 2, 4)
  expect tab.texts(css(".times dd")) == ["1.910 s", "+ 0.080 s", "+ 1.010 s", "3.000 s"]
  tab.type("Height", "120")
  expect tab.texts(css(".times dd")) == ["1.356 s", "+ 0.080 s", "+ 1.564 s", "3.000 s"]
  expect saved(tab).cues == [burst(2, 4, 120)]
  tab.reload()
  click_cell(tab, 2, 4)
  expect tab.value("Height") == "120"
}

test "with nothing selected, the settings are for the next cue alone" {
  tab = open_cues([burst(2, 4, 50)])
  click_cell(tab, 2, 4)
  tab.click("Deselect")
  tab.type("Height", "35")
  tab.click("Rose")
  tab.click("Plume")
  click_cell(tab, 0, 0)
  tab.type("Length", "7")
  expect tab.is_visible("3½ beats")
  expect saved(tab).cues == [burst(2, 4, 50), Cue { ..plume(0, 0, 35, length: 7), light: :rose }]
}

test "a cue is mirrored only once, repeated a bar later, and deleted" {
  tab = open_cues([burst(2, 4, 50)])
  click_cell(tab, 2, 4)
  tab.click("Mirror")
  expect tab.is_disabled("Mirror")
  tab.click("Repeat")
  click_cell(tab, 2, 4)
  tab.click("Delete")
  expect saved(tab).cues == [burst(6, 4, 50), burst(6, 12, 50)]
  expect tab.is_visible("Your next burst")
}

test "a skipped cue has a reason in place of valve times" {
  tab = open_cues([burst(2, 4, 50), burst(2, 6, 120)])
  click_cell(tab, 2, 6)
  expect tab.count(css(".times")) == 0
  expect tab.texts(css(".shortfall"))
    == ["West fan is skipped: its valve must first close and rest for 200 ms."]
}

test "a sagging burst's times show its later opening and its shorter rise" {
  tab = open_show(Show { capacity: 2000, cues: List.filled_by(4, nozzle => burst(nozzle, 0, 50)) })
  click_cell(tab, 0, 0)
  expect tab.texts(css(".times dd")) == ["1.411 s", "+ 0.080 s", "+ 0.509 s", "2.000 s"]
}
