// A plain model of the beat, for tests to compare with. It shares no code with grid.stet, so that
// one slip can't change both.
import ./beat { Tempo }
import ./pinning { Pin }

// When the point that's `part / parts` half beats in falls, from the words of README.md alone.
pub fn modeled_time(tempo: Tempo, pins: [Pin], part: Int, parts: Int) -> Int {
  var pin = pins[0]
  for next in pins[1..] {
    if part < 8 * (next.bar - 1) * parts {
      gone = part - 8 * (pin.bar - 1) * parts
      return pin.time + (next.time - pin.time) * gone / (8 * (next.bar - pin.bar) * parts)
    }

    pin = next
  }

  pin.time + (part - 8 * (pin.bar - 1) * parts) * 3_000_000 / (tempo.units * parts)
}
