import test_tabs { BrowserTab }
import ./hands { click_cell }
import ./pages { burst_and_pin, open_on_laptop, saved }

with test_tabs

fn add_to_name(tab: BrowserTab, letters: Str) {
  tab.press_in("Show name", "end")
  for letter in letters.chars {
    tab.press(if letter == ' ' { "space" } else { "{letter}" })
  }
}

test "letters that are typed in a row are undone together, until another edit comes between them" {
  tab = open_on_laptop(burst_and_pin())
  add_to_name(tab, " at")
  click_cell(tab, 0, 16)
  add_to_name(tab, " dusk")
  expect saved(tab).name == "Mine at dusk"
  for (name, cue_count) in [("Mine at", 2), ("Mine at", 1), ("Mine", 1)] {
    tab.click("Undo")
    expect saved(tab).name == name and saved(tab).cues.size == cue_count
  }

  expect tab.is_disabled("Undo")
}
