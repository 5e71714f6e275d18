import ./builders { pinned }

test "a bar can be pinned up to the ends of its range, and not a millisecond past them" {
  pins = pinned([(3, 6000)])
  (bar, earliest, latest) =
    each((1, 2000, 3600), (2, 3200, 4800), (3, 4400, 14_000), (4, 7200, 12_000))
  expect allowed(pins, bar) == (earliest, latest)
  for time in [earliest, latest] {
    expect with_pin(pins, bar, time)?.has(Pin { bar, time }) == true
  }

  for time in [earliest - 1, latest + 1] { expect with_pin(pins, bar, time) is none }
}

expect allowed(at_first, 1) == (2000, 62_000)
expect allowed(pinned([(1, 62_000)]), 200) == (300_800, 1_256_000)
expect allowed(pinned([(3, 14_000)]), 2) == (8000, 8000)
expect describe_allowed(pinned([(3, 6000)]), 2) == "Bar 2 can be pinned from 3.200 s to 4.800 s."

type Few = Int where 1 <= it <= 6
type Edit = pin(bar: Few, seconds: u8) | unpin(bar: Few)

// README.md's limits on pins, for a time by each bar's number. The bars of each stretch average 1.2
// s to 6 s, and bar 1 starts from 2 s to 62 s.
fn is_a_show(times: Map<Int, Int>) -> Bool {
  bars = times.keys().sorted()
  for i in 1..bars.size {
    average = F64(times[bars[i]] - times[bars[i - 1]]) / F64(bars[i] - bars[i - 1])
    if average < 1200.0 or average > 6000.0 { return false }
  }

  2000 <= times[1] <= 62_000
}

test "any run of edits leaves the pins that a plain model has" (edits: List<Edit>) {
  var pins = at_first, model = Map.of([1], bar => (bar, 2000))
  for one in edits {
    match one {
      :pin(bar, seconds) => {
        time = 400 * Int(seconds % 64)
        var tried = copy model
        tried[bar] = time
        if is_a_show(tried) { model = tried }
        pins = with_pin(pins, bar, time) else pins
      }
      :unpin(bar) => if bar > 1 {
        _ = model.swap_remove(bar)
        pins = without_pin(pins, bar)
      }
    }

    expect pins.map(pin => (Int(pin.bar), Int(pin.time)))
      == model.map((bar, time) => (bar, time)).sorted()
  }
}
