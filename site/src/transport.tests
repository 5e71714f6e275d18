import test_tabs { css, open_blank_tab, role }
import ./pages { store_show }
import ./rules/builders { burst }
import ./rules/show { Show }

with test_tabs

test "the clock keeps its size, so Play can't rewrap the toolbar and move the tracks" {
  tab = open_blank_tab()
  if each(false, true) { tab.add_touch_screen() }
  store_show(tab, Show { tempo: 120, cues: [burst(4, 1599, 70)] })
  tab.visit("/")
  tab.click("Back to the start")
  at_first = tab.bounding_box(role(:timer))
  tab.press_in(css("#cue-0"), "enter")
  expect tab.texts(role(:timer)) == ["401.750 s"] and tab.bounding_box(role(:timer)) == at_first
}
