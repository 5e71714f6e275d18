// What it means for a jet to be late, which no stage of the timing may leave it.
import ./fountain { Fountain }
import ./jet { Opening }

// A delayed jet whose sag lifts has further to rise again. That water may be this late.
pub const max_late_ms = 150

// Its first water is late, or its highest is later than the limit allows.
pub spec fn is_late(fountain: Fountain, opening: Opening) -> Bool {
  fountain.first_peak(opening) > opening.jet.peak or any time in opening.start()..opening.end() {
    opening.late_ms(fountain.flow_of(opening, time)) > max_late_ms
  }
}

pub spec fn is_never_late(fountain: Fountain) -> Bool {
  every valve in fountain.valves {
    every opening in valve.openings { not is_late(fountain, opening) }
  }
}

// How much sooner an opening would have to start, with the flows that it gets now, not to be late.
pub fn excess_ms(fountain: Fountain, opening: Opening) -> Int {
  claim 0 <= result <= opening.delay
  claim (result > 0) == is_late(fountain, opening)

  if opening.delay == 0 { return 0 }
  first = max(0, -fountain.early_ms(opening))

  // No water is later than its delay, so most openings needn't be followed to their ends.
  if opening.delay <= max_late_ms { return first }
  max(first, opening.late_ms(fountain.highest_flow(opening)) - max_late_ms)
}
