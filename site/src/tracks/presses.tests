import random
import test_tabs { BrowserTab, css, role, wait }
import ../hands { Hand, Pointer, mouse_or_finger, over_lanes, over_pins, over_tracks, seek }
import ../pages { burst_and_pin, open_on_laptop, open_show, saved, store_show }
import ../rules/builders { burst, pinned, plume, sweep }
import ../rules/show { Show }

with test_tabs

// Bar 6 starts at 12 s, which is step 40 and 720 pixels.
fn crown() -> Show {
  Show { tempo: 120, cues: [burst(4, 40, 70), burst(4, 200, 70)] }
}

fn with_pin_and_plume() -> Show {
  Show {
    ..crown(),
    pins: pinned([(6, 12_000)]),
    cues: crown().cues + [plume(6, 36, 50, length: 4)],
  }
}

// The playhead is left at 14 s, a third of a second before it reaches the edge.
fn open_playing(show: Show) -> BrowserTab {
  tab = open_on_laptop(show)
  seek(tab, 13.0)
  tab.click("Play")
  wait(1s)
  tab
}

fn press_for_a_second(tab: BrowserTab, x: F64, y: F64) -> Hand {
  hand = over_tracks(tab)
  hand.press(x, y)
  wait(1s)
  hand
}

fn shows_playhead(tab: BrowserTab) -> Bool {
  100.0 <= tab.bounding_box(css(".playhead")).x <= tab.bounding_box(css("#tracks")).width
}

test "a press that's held during Play moves a cue only as far as the pointer goes" {
  (slip, step) = each((1.0, 40), (15.0, 41))
  tab = open_playing(crown())
  hand = press_for_a_second(tab, 720.0, 132.0)
  hand.move_to(720.0 + slip, 132.0)
  hand.let_go()
  expect saved(tab).cues == [burst(4, step, 70), burst(4, 200, 70)]
  expect tab.attribute(css("#cue-0"), "aria-pressed") == "true"
  expect tab.is_disabled("Undo") == (step == 40)
  wait(100ms)
  expect tab.texts(role(:timer))[0].starts_with("15.") and tab.is_visible("Pause")
  expect shows_playhead(tab)
}

test "Escape ends a press during Play, and the tracks follow the playhead again" {
  tab = open_playing(crown())
  hand = press_for_a_second(tab, 720.0, 132.0)
  hand.move_to(735.0, 132.0)
  expect not shows_playhead(tab)
  tab.press("escape")
  expect shows_playhead(tab)
  hand.let_go()
  expect saved(tab) == crown() and shows_playhead(tab)
}

test "Space starts Play in the middle of a drag, which goes on and is one step to undo" {
  is_pin = each(false, true)
  show = burst_and_pin()
  tab = open_on_laptop(show)
  (hand, x, y) = if is_pin { (over_pins(tab), 360.0, 0.0) } else { (over_lanes(tab), 240.0, 132.0) }
  hand.pull([(x, y), (x + 30.0, y)])
  tab.press("space")
  hand.move_to(x + 60.0, y)
  hand.let_go()
  expect tab.is_visible("Pause")
  expect saved(tab)
    == if is_pin {
      Show { ..show, pins: pinned([(3, 7000)]) }
    } else {
      Show { ..show, cues: [burst(4, 12, 80)] }
    }

  tab.click("Undo")
  expect saved(tab) == show and tab.is_disabled("Undo")
}

test "a click during Play on an empty track, a pin or a grip isn't a drag" {
  show = with_pin_and_plume()
  (x, y, placed) =
    each((720.0, 42.0, [burst(1, 40, 70)].list()), (720.0, -45.0, []), (733.0, 192.0, []))
  tab = open_playing(show)
  hand = press_for_a_second(tab, x, y)
  hand.move_to(x + 1.0, y)
  hand.let_go()
  expect saved(tab) == Show { ..show, cues: show.cues + placed }
}

// Each kind of thing that can be pressed, and where it is on the lanes.
table Spot | x: F64 | y: F64 {
  cue      | 720.0  | 132.0
  peak     | 630.0  | 42.0
  grip     | 733.0  | 192.0
  pin      | 720.0  | -45.0
  track    | 750.0  | 252.0
  lead_in  | 60.0   | 252.0
}

type Ending = let_go | escape | delete | other_tab | interrupted | turned

data Trial { spot: Spot, pointer: Pointer, right: F64, down: F64, ending: Ending }

fn one_of_each() -> Show {
  Show {
    ..with_pin_and_plume(),
    cues: with_pin_and_plume().cues + [sweep(0, 32, 50, last: 2, length: 4)],
  }
}

// A finger on a sweep's peak scrolls the tracks, and Chromium can add that scroll's last pixel
// after they've been put back. It has come by the end of a seek, so this then starts again.
fn rewind_tracks_and_seek(tab: BrowserTab, seconds: F64) {
  for _ in 0..3 {
    tab.scroll_by(css("#tracks"), -5000.0, 0.0)
    seek(tab, seconds)
    if tab.bounding_box(css("#lanes")).x != 99.0 { return }
  }
}

// Holds a press from 14 s on, and gives the show that's saved after it.
fn show_after(tab: BrowserTab, trial: Trial, is_playing: Bool) -> Show {
  store_show(tab, one_of_each())
  rewind_tracks_and_seek(tab, 14.0)
  if is_playing { tab.click("Play") }

  hand = over_tracks(tab, pointer: trial.pointer)
  hand.press(trial.spot.x, trial.spot.y)
  wait(500ms)
  expect (trial, tab.bounding_box(css("#lanes")).x) == (trial, 100.0)
  hand.move_to(trial.spot.x + trial.right, trial.spot.y + trial.down)
  match trial.ending {
    :let_go => {}
    :escape => tab.press("escape")
    :delete => tab.press("delete")
    :other_tab => store_show(tab, crown())
    :interrupted => tab.cancel_touch()
    :turned => tab.resize(720, 1280)
  }

  if trial.ending != :interrupted { hand.let_go() }
  wait(200ms)
  if is_playing {
    expect (trial, shows_playhead(tab)) == (trial, true)
    tab.click("Pause")
  }

  // Nothing of the drag is left showing, unless it was saved.
  show = saved(tab)
  expect tab.count(css(".cue")) == show.cues.size
  for position, cue in show.cues { expect tab.name_of(css("#cue-{position}")) == cue.name() }
  expect tab.name_of(css(".pin:last-of-type")) == show.pins[show.pins.size - 1].describe()
  if trial.ending == :turned { tab.resize(1280, 720) }
  show
}

test "whatever is pressed and however that ends, Play changes nothing, and the tracks catch up" {
  set_time_limit(120s)
  (spot, pointer) = (each(Spot.all), each(mouse_or_finger))
  tab = open_on_laptop(one_of_each())
  var dice = random.new(2 * Int(spot) + Int(pointer))
  for ending in Ending.all {
    if ending == :interrupted and pointer == :mouse { continue }

    // A finger that goes far on an empty track scrolls it, and the press is then over.
    reach = if pointer == :finger and spot is :track | :lead_in { 4 } else { 60 }
    (right, down) = (F64(dice.between(-reach, reach)), F64(dice.between(-reach, reach)))
    trial = Trial { spot, pointer, right, down, ending }
    expect (trial, show_after(tab, trial, true)) == (trial, show_after(tab, trial, false))
  }
}

test "the wheel scrolls the tracks during a drag, and takes the cue or the pin with it" {
  (is_pin, is_playing) = (each(false, true), each(false, true))
  show = with_pin_and_plume()
  tab = open_playing(show)
  if not is_playing { tab.click("Pause") }
  hand = press_for_a_second(tab, 720.0, if is_pin { -45.0 } else { 132.0 })
  tab.scroll_by(css("#tracks"), 60.0, 0.0)
  wait(500ms)
  hand.move_to(720.0, if is_pin { -45.0 } else { 132.0 })
  hand.let_go()
  expect (saved(tab).pins[1].time, saved(tab).cues[0].step)
    == if is_pin { (13_000, 40) } else { (12_000, 44) }
}

test "a press doesn't send the tracks back to a playhead that hasn't moved" {
  tab = open_show(with_pin_and_plume())
  seek(tab, 1.0)
  tab.scroll_by(css("#tracks"), 300.0, 0.0)
  hand = press_for_a_second(tab, 420.0, -45.0)
  hand.move_to(480.0, -45.0)
  hand.let_go()
  expect saved(tab).pins[1].time == 13_000 and tab.bounding_box(css("#lanes")).x == -200.0
}

test "a click or a tap on a pin opens its form, though the tracks then catch up" {
  tab = open_playing(with_pin_and_plume())
  if each(false, true) {
    finger = over_pins(tab, pointer: :finger)
    finger.press(720.0, 0.0)
    wait(500ms)
    finger.let_go()
  } else {
    press_for_a_second(tab, 720.0, -45.0).let_go()
  }

  wait(200ms)
  expect tab.value("Time (s)") == "12.000" and shows_playhead(tab)
}
