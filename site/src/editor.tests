// Undo, and saving the show in the browser: on a first visit, beside another tab, and with no room.
import test_tabs { BrowserTab, css, open_tab, role }
import ./hands { click_cell, pull_cells }
import ./pages { burst_and_pin, open_cues, open_on_laptop, open_show, saved, store_show }
import ./rules/builders { burst }
import ./rules/show { Show }

with test_tabs

fn add_to_name(tab: BrowserTab, letters: Str) {
  tab.press_in("Show name", "end")
  for letter in letters.chars {
    tab.press(if letter == ' ' { "space" } else { "{letter}" })
  }
}

test "letters that are typed in a row are undone together, until another edit comes between them" {
  tab = open_on_laptop(burst_and_pin())
  add_to_name(tab, " at")
  click_cell(tab, 0, 16)
  add_to_name(tab, " dusk")
  expect saved(tab).name == "Mine at dusk"
  for (name, cue_count) in [("Mine at", 2), ("Mine at", 1), ("Mine", 1)] {
    tab.click("Undo")
    expect saved(tab).name == name and saved(tab).cues.size == cue_count
  }

  expect tab.is_disabled("Undo")
}

test "a first visit's edits are saved" {
  tab = open_tab("/")
  tab.type("Show name", "Mine")
  tab.reload()
  expect tab.value("Show name") == "Mine"
}

test "a saved show that can't be read is reported, and not silently replaced" {
  tab = open_show(Show {})
  expect tab.count(css(".unreadable")) == 0
  tab.store(:local, "show", `{"tempo": 0}`)
  tab.reload()
  expect tab.has_text(css(".unreadable"), "couldn't be read")
  expect tab.stored(:local, "show") == `{"tempo": 0}`
  tab.type("Show name", "Mine")
  expect saved(tab).name == "Mine" and tab.stored(:local, "show.unread") == `{"tempo": 0}`
}

test "a save from before there were pins opens with just bar 1's, and can be edited" {
  tab = open_show(Show {})
  tab.store(
    :local,
    "show",
    `{"name":"Old","tempo":97,"cues":[{"shape":"burst","nozzle":4,"step":5,"height":80}]}`,
  )
  tab.reload()
  expect tab.count(css(".unreadable")) == 0 and tab.texts(css(".stretch")) == ["97 bpm"]
  tab.type("Show name", "Mine")
  expect saved(tab) == Show { name: "Mine", tempo: 97, cues: [burst(4, 5, 80)] }
}

test "two tabs edit one show, and neither a drag nor Undo erases the other's work" {
  tab = open_cues([])
  other = open_tab("/")
  click_cell(tab, 0, 0)
  hand = pull_cells(tab, [(1, 4)])
  click_cell(other, 2, 8)
  hand.let_go_at_cell(1, 6)
  expect saved(tab).cues == [burst(0, 0, 70), burst(2, 8, 70)]
  expect tab.count(css(".cue")) == 2 and tab.is_disabled("Undo")
}

test "a tab that slept through another's work doesn't erase it" {
  tab = open_cues([])
  theirs = Show { tempo: 120, cues: [burst(2, 8, 70), burst(4, 8, 70)] }
  store_show(tab, theirs, is_heard: false)
  click_cell(tab, 0, 0)
  expect theirs.cues.all(cue => saved(tab).cues.has(cue))
}

test "a tab that slept through another's work catches up in place of any edit, Undo or Redo" {
  set_time_limit(120s)
  tab = open_cues([burst(6, 0, 50)])
  for step in [0, 8] { click_cell(tab, 0, step) }
  tab.click("Undo")
  click_cell(tab, 0, 0)
  theirs = Show { tempo: 120, cues: [burst(2, 8, 70)] }
  store_show(tab, theirs, is_heard: false)
  match each("Undo", "Redo", "Delete", "Gold", "Pump capacity", "Show name") {
    "Pump capacity" => tab.type("Pump capacity", "3000")
    "Show name" => tab.type("Show name", "A")
    "Undo" => tab.press("ctrl+z")
    "Redo" => tab.press("ctrl+shift+z")
    button => tab.click(role(:button, button))
  }

  expect saved(tab) == theirs
  expect tab.name_of(css(".cue")) == theirs.cues[0].name() and tab.is_disabled("Undo")
  expect tab.is_visible(
    "Another tab had changed the show, so this one has caught up. Try that again."
  )
  tab.click(role(:button, "Ice"))
  click_cell(tab, 0, 0)
  expect saved(tab).cues == theirs.cues + [burst(0, 0, 70)]
}

test "a show can still be edited when the browser can't save it" {
  tab = open_cues([])
  tab.set_storage_full(true)
  click_cell(tab, 0, 0)
  click_cell(tab, 1, 0)
  expect tab.count(css(".cue")) == 2 and saved(tab).cues.is_empty()
  tab.click("Undo")
  tab.set_storage_full(false)
  click_cell(tab, 2, 0)
  expect saved(tab).cues == [burst(0, 0, 70), burst(2, 0, 70)]
}

test "the browser asks before a show that it couldn't save is left, and only then" {
  tab = open_cues([])
  click_cell(tab, 0, 0)
  tab.reload()
  expect tab.browser_messages() == []

  tab.set_storage_full(true)
  click_cell(tab, 1, 0)
  tab.reload()
  expect tab.browser_messages() == ["Leave site?"]

  click_cell(tab, 1, 0)
  tab.set_storage_full(false)
  click_cell(tab, 2, 0)
  tab.reload()
  expect tab.browser_messages() == ["Leave site?"] and tab.count(css(".cue")) == 3
}
