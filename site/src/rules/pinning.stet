// A pin fixes the start of a bar at a time. These are the rules for where pins can be.
import json { Json }
import ./beat { lead_in_ms, max_bars }
import ./jet { Time }
import ./units

// A bar lasts this long at 200 bpm, and at 40.
const shortest_bar_ms = 1200
const longest_bar_ms = 6000

// Bar 1 can wait for a minute's introduction.
const latest_start = lead_in_ms + 60_000

pub type Bar = Int where 1 <= it <= max_bars, "Choose a bar from 1 to 200."

pub data Pin { key bar: Bar, time: Time }
pub Pin is Json

pub fn Pin.step(self) -> Int { (@bar - 1) * beat.steps_per_bar }

pub fn Pin.describe(self) -> Text { "Bar {@bar} is pinned at {units.seconds(@time)} s" }

// A show's pins, in order. Any that are read from a file or a save are held to this too.
pub type Pins = List<Pin> where are_sound(it)

pub const at_first: Pins = [Pin { bar: 1, time: lead_in_ms }]

fn are_sound(pins: [Pin]) -> Bool {
  not pins.is_empty()
    and pins[0].bar == 1
    and lead_in_ms <= pins[0].time <= latest_start
    and every later in 0..pins.size {
      every earlier in 0..later { keep_pace(pins[earlier], pins[later]) }
    }
}

fn keep_pace(earlier: Pin, later: Pin) -> Bool {
  bars = later.bar - earlier.bar
  bars > 0 and bars * shortest_bar_ms <= later.time - earlier.time <= bars * longest_bar_ms
}

// The bars from one of these to the other, whichever is first, would be at 40 to 200 bpm.
spec fn is_in_tempo(pin: Pin, bar: Int, time: Int) -> Bool {
  beats = 4 * (bar - pin.bar).abs()
  ms = if bar > pin.bar { time - pin.time } else { pin.time - time }
  40 * ms <= beats * 60_000 <= 200 * ms
}

spec fn can_be_pinned(pins: [Pin], bar: Int, time: Int) -> Bool {
  (bar != 1 or 2000 <= time <= 62_000)
    and every other in pins { other.bar == bar or is_in_tempo(other, bar, time) }
}

// This holds of any pins that a show can have, however it came by them.
pub proof fn every_stretch_is_in_tempo(pins: Pins) {
  claim pins[0].bar == 1 and 2000 <= pins[0].time <= 62_000
  claim every i in 1..pins.size {
    pins[i - 1].bar < pins[i].bar and is_in_tempo(pins[i - 1], pins[i].bar, pins[i].time)
  }
}

// The earliest and the latest times at which a bar can be pinned, with the others as they are.
pub fn allowed(pins: Pins, bar: Bar) -> (Int, Int) {
  claim every time: Int {
    (result.0 <= time <= result.1) == can_be_pinned(pins, bar, time)
  }

  claim result.0 <= result.1

  (earliest, latest) = if pins.last_where(pin => pin.bar < bar) is some(before) {
    bars = bar - before.bar
    (before.time + bars * shortest_bar_ms, before.time + bars * longest_bar_ms)
  } else {
    (lead_in_ms, latest_start)
  }

  after = pins.first_where(pin => pin.bar > bar) else return (earliest, latest)
  bars = after.bar - bar
  (
    max(earliest, after.time - bars * longest_bar_ms),
    min(latest, after.time - bars * shortest_bar_ms),
  )
}

pub fn describe_allowed(pins: Pins, bar: Bar) -> Text {
  (earliest, latest) = allowed(pins, bar)
  "Bar {bar} can be pinned from {units.seconds(earliest)} s to {units.seconds(latest)} s."
}

// The two differ in nothing but this bar's pin.
pub spec fn differ_only_at(bar: Int, a: [Pin], b: [Pin]) -> Bool {
  every pin in a { pin.bar == bar or b.has(pin) }
    and every pin in b { pin.bar == bar or a.has(pin) }
}

// Pins a bar or moves its pin, unless that time isn't allowed.
pub fn with_pin(pins: Pins, bar: Bar, time: Int) -> Pins? {
  claim never panics
  claim (result is not none) == can_be_pinned(pins, bar, time)
  claim if result is some(now) {
    differ_only_at(bar, pins, now) and any pin in now { pin.bar == bar and pin.time == time }
  }

  (earliest, latest) = allowed(pins, bar)
  if time < earliest or time > latest { return none }
  var all: List<Pin> = pins
  at = all.partition_point(pin => pin.bar < bar)
  prove every pin in pins { pin.bar >= bar or keep_pace(pin, Pin { bar, time }) }
  prove every pin in pins { pin.bar <= bar or keep_pace(Pin { bar, time }, pin) }
  if all.get(at)?.bar == bar { all[at].time = time } else { all.insert(at, Pin { bar, time }) }
  all
}

// The same, but it stops at the nearest time that's allowed.
pub fn with_pin_near(pins: Pins, bar: Bar, time: Int) -> Pins {
  claim never panics
  claim differ_only_at(bar, pins, result)
  claim any pin in result {
    pin.bar == bar and every other: Int {
      not can_be_pinned(pins, bar, other) or (pin.time - time).abs() <= (other - time).abs()
    }
  }

  (earliest, latest) = allowed(pins, bar)
  with_pin(pins, bar, time.clamp(earliest, latest)) else panic("that time is allowed")
}

// Any pin but bar 1's can go, since the stretch that's left is an average of two that were in
// range.
pub fn without_pin(pins: Pins, bar: Bar) -> Pins {
  require bar > 1
  claim never panics
  claim differ_only_at(bar, pins, result) and every pin in result { pin.bar != bar }

  var all: List<Pin> = copy pins
  if all.find_where(pin => pin.bar == bar) is some(at) { _ = all.remove(at) }
  all
}
