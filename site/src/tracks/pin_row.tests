import test_tabs { css }
import ../hands { over_pins }
import ../pages { burst_and_pin, open_on_laptop, open_show, saved, store_show }
import ../rules/builders { pinned }
import ../rules/show { Show }

with test_tabs

// Bar 1's pin is at 120 pixels, and bar 3's at 360.
fn two_pins() -> Show { Show { tempo: 120, pins: pinned([(3, 6000)]) } }

test "a dragged pin follows the pointer, stops at its limits, and is one step to undo" {
  tab = open_show(two_pins())
  hand = over_pins(tab)
  for (from, to, bar, time) in [
    (120.0, 800.0, 1, 3600),
    (365.0, 425.0, 3, 7000),
    (360.0, 10.0, 3, 4400),
    (360.0, 850.0, 3, 14_000),
  ] {
    hand.pull([(from, 0.0), (300.0, 0.0), (to, 0.0)])
    expect saved(tab) == two_pins()
    hand.let_go()
    expect saved(tab).pins == pinned([(3, 6000), (bar, time)]) and tab.count(css("form")) == 0
    tab.click("Undo")
    expect saved(tab) == two_pins() and tab.is_disabled("Undo")
  }
}

test "a click that wobbles opens the pin's form, and doesn't move it" {
  tab = open_show(two_pins())
  over_pins(tab).drag([(360.0, 0.0), (each(362.0, 364.0, 356.0), 0.0)])
  expect tab.value("Time (s)") == "6.000" and saved(tab) == two_pins()
}

test "a press on a pin that strays far down, but not sideways, is a click" {
  tab = open_on_laptop(burst_and_pin())
  over_pins(tab).drag([(360.0, 0.0), (364.0, 40.0)])
  expect tab.value("Time (s)") == "6.000"
  expect saved(tab) == burst_and_pin() and tab.is_disabled("Undo")
}

test "a press on a pin that Escape has ended doesn't open its form" {
  tab = open_show(two_pins())
  hand = over_pins(tab)
  hand.press(360.0, 0.0)
  tab.press("escape")
  hand.let_go()
  expect tab.count(css("form")) == 0
  hand.click(360.0, 0.0)
  expect tab.count(css("form")) == 1
}

test "a press on a pin is a drag once it has strayed 5 pixels, even if it comes back" {
  tab = open_show(two_pins())
  over_pins(tab).drag([(360.0, 0.0), (365.0, 0.0), (363.0, 0.0)])
  expect saved(tab).pins == pinned([(3, 6050)]) and tab.count(css("form")) == 0
}

test "Escape, or another tab's change, ends a pin's drag" {
  tab = open_show(two_pins())
  kept = each(two_pins(), Show { tempo: 120 }, Show { ..two_pins(), name: "Theirs" })
  hand = over_pins(tab)
  hand.pull([(360.0, 0.0), (420.0, 0.0)])
  expect tab.texts(css(".stretch"))[0] == "96 bpm"
  if kept == two_pins() { tab.press("escape") } else { store_show(tab, kept) }

  hand.move_to(480.0, 0.0)
  hand.let_go()
  expect saved(tab) == kept and tab.texts(css(".stretch"))[0] == "120 bpm"
}

test "a pin can still be dragged after another tab's change, if it hadn't moved and is still there" {
  theirs = each(Show { ..two_pins(), name: "Theirs" }, Show { tempo: 120 })
  tab = open_show(two_pins())
  hand = over_pins(tab)
  hand.press(360.0, 0.0)
  store_show(tab, theirs)
  hand.move_to(420.0, 100.0)
  hand.let_go()
  expect saved(tab)
    == if theirs.pins.size == 1 { theirs } else { Show { ..theirs, pins: pinned([(3, 7000)]) } }
}

test "two fingers drag two pins at once, and a second finger on the same pin takes it over" {
  (x, pins) = each((120.0, pinned([(3, 8000), (1, 2500)])), (360.0, pinned([(3, 6500)])))
  tab = open_show(two_pins())
  (first, second) = (over_pins(tab, pointer: :finger), over_pins(tab, pointer: :second_finger))
  first.press(360.0, 0.0)
  second.pull([(x, 0.0), (x + 30.0, 0.0)])
  first.move_to(480.0, 0.0)
  first.let_go()
  second.let_go()
  expect saved(tab).pins == pins
}

test "a finger drags a pin, and a tap then opens its form" {
  tab = open_show(two_pins())
  tab.resize(390, 800)
  finger = over_pins(tab, pointer: :finger)
  finger.pull([(120.0, 0.0), (200.0, 0.0)])
  tab.cancel_touch()
  expect tab.texts(css(".stretch"))[0] == "120 bpm"
  finger.drag([(120.0, 0.0), (180.0, 0.0)])
  expect saved(tab).pins == pinned([(3, 6000), (1, 3000)])
  tab.tap("Bar 1 is pinned at 3.000 s")
  form = tab.bounding_box(css("form"))
  expect form.x >= 0.0 and form.x + form.width <= 390.0
}

test "the tracks stay put while the last pin is dragged back from their end" {
  tab = open_show(Show { tempo: 120, pins: pinned([(20, 40_000)]) })
  tab.scroll_by(css("#tracks"), 5000.0, 0.0)
  left = tab.bounding_box(css("#pins")).x
  hand = over_pins(tab)
  hand.pull([(2400.0, 0.0), (2370.0, 0.0), (2340.0, 0.0)])
  expect tab.bounding_box(css("#pins")).x == left
  hand.let_go()
  expect saved(tab).pins == pinned([(20, 39_000)])
}
