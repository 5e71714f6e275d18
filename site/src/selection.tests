import test_tabs { css }
import ./hands { click_cell }
import ./pages { burst_and_pin, open_on_laptop, saved }
import ./rules/show { Show }
import ./rules/sketches { burst }

with test_tabs

test "the key that raises a cue gives its height to the next one, even if it can go no higher" {
  (is_raised, next_height) = each((true, 120), (false, 70))
  show = Show { ..burst_and_pin(), cues: [burst(4, 8, 120)] }
  tab = open_on_laptop(show)
  tab.click(css(".cue"))
  if is_raised { tab.press("=") }
  expect saved(tab) == show and tab.is_disabled("Undo")
  click_cell(tab, 0, 16)
  expect saved(tab).cues == [burst(4, 8, 120), burst(0, 16, next_height)]
}
