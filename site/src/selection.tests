import test_tabs { css }
import ./hands { click_cell, over }
import ./pages { burst_and_pin, open_on_laptop, saved }
import ./rules/builders { burst, plume }
import ./rules/show { Show }

with test_tabs

test "the key that raises a cue gives its height to the next one, even if it can go no higher" {
  (is_raised, next_height) = each((true, 120), (false, 70))
  show = Show { ..burst_and_pin(), cues: [burst(4, 8, 120)] }
  tab = open_on_laptop(show)
  tab.click(css(".cue"))
  if is_raised { tab.press("=") }
  expect saved(tab) == show and tab.is_disabled("Undo")
  click_cell(tab, 0, 16)
  expect saved(tab).cues == [burst(4, 8, 120), burst(0, 16, next_height)]
}

test "a height that's given to a cue is kept for the next one" {
  tab = open_on_laptop(Show { tempo: 120, cues: [plume(2, 0, 50, length: 4)] })

  tab.click(css(".cue"))
  if each(false, true) { tab.press("=") } else { over(tab, "Height").click(200.0, 8.0) }

  tab.click("Place on East arch")
  [first, second] = saved(tab).cues else panic("a cue was placed")
  expect first.height > 50 and first.height != 70 and second.height == first.height
}
