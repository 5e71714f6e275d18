import test_tabs { BrowserTab, css, open_tab }
import ./hands { click_cell }
import ./pages { open_cues, open_show, saved, store_show }
import ./rules/builders { burst, pinned }

with test_tabs

fn choose(tab: BrowserTab, item: Str) {
  tab.click("Show")
  tab.click(item)
}

fn open_file(tab: BrowserTab, contents: [u8]) {
  tab.add_file("show.json", "application/json", contents)
  tab.type(css("input[accept='.json']"), "show.json")
}

test "a show is named, saved as a file, and opened again" {
  tab = open_cues([burst(2, 4, 50)])
  tab.type("Show name", "Spring 1812")
  before = saved(tab)
  choose(tab, "Save as a file")
  choose(tab, "New empty show")
  tab.click("Replace it")
  expect tab.count(css(".cue")) == 0 and tab.downloads()[0].name == "spring-1812.json"
  open_file(tab, tab.downloads()[0].body)
  expect saved(tab) == before and tab.value("Show name") == "Spring 1812"
  expect tab.count(css(".cue")) == 1
}

test "Undo brings back a show that was replaced" {
  tab = open_cues([burst(2, 4, 50)])
  click_cell(tab, 2, 4)
  choose(tab, "Load the sample")
  tab.click("Replace it")
  expect tab.is_visible("Your next burst") and tab.value("Show name") == "Evening overture"
  tab.click("Undo")
  expect saved(tab).cues == [burst(2, 4, 50)]
}

const too_fast =
  show_file.encode(Show { pins: pinned([(2, 3200), (3, 6000)]) }).replace("3200", "3199")

test "a file that isn't a show changes nothing" {
  tab = open_cues([burst(2, 4, 50)])
  open_file(tab, each("time_s,valve", "\{}", too_fast))
  expect tab.is_visible("That file isn't a fountain show, so nothing has changed.")
  expect saved(tab).cues == [burst(2, 4, 50)] and tab.count(css("dialog")) == 0
}

fn spring() -> Show { Show { name: "Spring", tempo: 120, cues: [burst(2, 4, 50)] } }

test "New asks about the show that would go, which can be kept or saved as a file" {
  tab = open_show(spring())
  choose(tab, "New empty show")
  expect saved(tab) == spring()
  expect tab.texts(css("dialog h2")) == ["Replace “Spring”?"]
  tab.click("Cancel")
  tab.reload()
  expect tab.value("Show name") == "Spring" and tab.count(css(".cue")) == 1

  choose(tab, "New empty show")
  tab.click("Save as a file and go on")
  file = tab.downloads()[0]
  expect file.name == "spring.json" and show_file.decode(file.text()) == spring()
  expect saved(tab) == Show {} and tab.count(css(".cue")) == 0

  choose(tab, "Load the sample")
  expect tab.count(css("dialog")) == 0 and saved(tab) == sample.show()
  choose(tab, "New empty show")
  expect tab.count(css("dialog")) == 0 and saved(tab) == Show {}
}

fn autumn() -> Show { Show { name: "Autumn", cues: [burst(6, 0, 90)] } }

// Each way of replacing the show, and the show that it brings.
const ways: List<(Text, Show)> = [
  ("New empty show", Show {}),
  ("Load the sample", sample.show()),
  ("Open", autumn()),
]

fn replace_by(tab: BrowserTab, way: Str) {
  if way == "Open" { open_file(tab, show_file.encode(autumn())) } else { choose(tab, way) }
}

test "however a show is replaced, it outlasts a reload unless its designer chose to let it go" {
  set_time_limit(120s)
  (way, next) = each(ways)
  tab = open_show(spring())
  for answer in ["Cancel", "escape", "reload", "Replace it", "Save as a file and go on"] {
    store_show(tab, spring())
    replace_by(tab, way)
    expect saved(tab) == spring()
    expect tab.texts(css("dialog h2")) == ["Replace “Spring”?"]
    match answer {
      "escape" => tab.press("escape")
      "reload" => tab.reload()
      button => tab.click(button)
    }

    goes_on = answer is "Replace it" | "Save as a file and go on"
    expect tab.count(css("dialog")) == 0 and tab.is_disabled("Undo") == not goes_on
    tab.reload()
    kept = if goes_on { next } else { spring() }
    expect saved(tab) == kept and tab.value("Show name") == kept.name
    expect tab.downloads().filter_map(file => show_file.decode(file.text()))
      == if answer == "Save as a file and go on" { [spring()] } else { [] }
  }
}

test "the page asks before replacing any show that has work in it, and no other" {
  set_time_limit(120s)
  (way, next) = each(ways)
  overture = sample.show()
  spared: List<Show> = [Show { name: "Notes", tempo: 90 }, overture, next]
  worked_on: List<Show> = [
    Show { ..overture, name: "Mine" },
    Show { ..overture, capacity: 9000 },
    Show { ..overture, cues: overture.cues[1..] },
    Show { ..autumn(), tempo: 101 },
    Show { pins: pinned([(1, 2350)]) },
    Show { pins: pinned([(3, 6000)]) },
  ]

  tab = open_cues([])
  for show in spared + worked_on {
    store_show(tab, show)
    replace_by(tab, way)
    asks = worked_on.has(show)
    expect saved(tab) == if asks { show } else { next }
    expect tab.count(css("dialog")) == Int(asks)
    if asks { tab.click("Cancel") }
  }
}

test "keys don't reach the show behind the question, and Escape leaves its cue selected" {
  tab = open_show(spring())
  click_cell(tab, 2, 4)
  choose(tab, "New empty show")
  for key in ["delete", "1", "=", "escape"] { tab.press(key) }
  expect saved(tab) == spring() and tab.attribute(css(".cue"), "aria-pressed") == "true"

  // Space presses the button that has the focus, which is Cancel.
  choose(tab, "New empty show")
  tab.press("space")
  expect tab.count(css("dialog")) == 0 and saved(tab) == spring() and tab.is_visible("Play")
}

test "the question names and saves the show as it is now, if another tab changes it meanwhile" {
  tab = open_show(Show { ..spring(), name: "" })
  choose(tab, "New empty show")
  expect tab.texts(css("dialog h2")) == ["Replace this unnamed show?"]
  open_tab("/").type("Show name", "Spring")
  expect tab.texts(css("dialog h2")) == ["Replace “Spring”?"]
  tab.click("Save as a file and go on")
  expect show_file.decode(tab.downloads()[0].text()) == spring()
}

test "replacing a show doesn't erase another tab's work that this one has missed" {
  tab = open_show(spring())
  choose(tab, "New empty show")
  store_show(tab, autumn(), is_heard: false)
  tab.click("Replace it")
  expect saved(tab) == autumn() and tab.value("Show name") == "Autumn"
}

const caught_up = "Another tab had changed the show, so this one has caught up. Try that again."

test "a tab that refuses to replace a show says only that it has caught up" {
  tab = open_show(spring())
  theirs = Show { ..autumn(), name: "Theirs" }
  store_show(tab, theirs, is_heard: false)
  choose(tab, "New empty show")
  tab.click("Replace it")
  expect saved(tab) == theirs and tab.is_visible(caught_up)
  expect not tab.has_text(css("body"), "Opened")

  choose(tab, "New empty show")
  tab.click("Replace it")
  expect tab.is_visible("Opened “Untitled show”. Undo brings back the show you had.")
}

test "however a show is replaced, the page says that it's opened only if it is" {
  set_time_limit(120s)
  (way, next) = each(ways)
  theirs = Show { ..autumn(), name: "Theirs" }
  tab = open_show(spring())
  for answer in ["Replace it", "Save as a file and go on", "unasked"] {
    for has_missed in [false, true] {
      mine = if answer == "unasked" { Show { name: "Notes" } } else { spring() }
      store_show(tab, mine)
      tab.reload()
      if has_missed { store_show(tab, theirs, is_heard: false) }

      replace_by(tab, way)
      if answer != "unasked" { tab.click(answer) }
      expect saved(tab) == if has_missed { theirs } else { next }
      expect tab.has_text(css("body"), "Opened") == not has_missed
      expect tab.is_visible(caught_up) == has_missed
    }
  }
}

test "Undo reaches a replaced show even after an edit that leaves nothing to redo" {
  tab = open_show(spring())
  for way in ["Open", "New empty show"] {
    replace_by(tab, way)
    tab.click("Replace it")
  }

  for _ in 0..2 { tab.click("Undo") }
  click_cell(tab, 0, 0)
  for show in [spring(), autumn()] {
    tab.click("Undo")
    expect saved(tab) == show
  }

  expect tab.is_disabled("Undo")
}

test "the question names both of the things that would lose the show" {
  tab = open_show(spring())
  choose(tab, "Load the sample")
  expect tab.texts(css("dialog p")) == [
    "This browser keeps only one show. After a reload or another tab's edit, Undo can't bring this one back.",
  ]
}

test "Undo reaches a replaced show after 250 edits, and Redo comes all the way back" {
  set_time_limit(5m)
  mine = Show { ..spring(), name: "Mine" }
  tab = open_show(mine)
  choose(tab, "Load the sample")
  tab.click("Replace it")
  tab.click(css("#cue-0"))
  var versions = List<Show>()
  for _ in 0..250 {
    tab.press("l")
    versions.push(saved(tab))
  }

  for undos in 1..=200 {
    tab.press("ctrl+z")
    expect saved(tab) == versions[249 - undos]
  }

  while tab.is_enabled("Undo") { tab.press("ctrl+z") }
  expect saved(tab) == mine
  while tab.is_enabled("Redo") { tab.press("ctrl+shift+z") }
  expect saved(tab) == versions[249]
}
