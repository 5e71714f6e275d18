// A jet is one run of water from one nozzle. Times are in milliseconds on the show's clock.
import ./nozzles { Nozzle }
import ./water { Flow }

// Water starts and stops this long after its valve is told to open or close.
pub const lag_ms = 80

// The longest show, at the slowest tempo, takes well under this hour.
pub type Time = Int where 0 <= it <= 3_600_000

// What the designer has asked for. `cue` is the position in the show of the cue that it's part of,
// and `peak` is when its first water should be at the top.
pub data Jet { cue: Size, nozzle: Nozzle, flow: Flow, peak: Time, duration: Time }
  where flow > 0 and duration > 0

// When water has to leave the nozzle to peak on time, if it gets all of its flow.
pub fn Jet.launch(self) -> Int { @peak - water.rise_ms(@flow) }

// A jet as its valve plays it. One that sags has less far to rise, so it's given a `delay`.
pub data Opening { jet: Jet, delay: Int = 0 } where 0 <= delay <= water.max_rise_ms

// Water runs from `start` until just before `end`.
pub fn Opening.start(self) -> Int { @jet.launch() + @delay }
pub fn Opening.end(self) -> Int { @start() + @jet.duration }
pub fn Opening.runs_at(self, time: Int) -> Bool { @start() <= time < @end() }

// How late it would peak if it had this flow from the start.
pub fn Opening.late_ms(self, flow: Flow) -> Int { @start() + water.rise_ms(flow) - @jet.peak }

// These are the times of the valve's two commands.
pub fn Opening.opens(self) -> Int { @start() - lag_ms }
pub fn Opening.closes(self) -> Int { @end() - lag_ms }

test "a valve opens ahead of the peak by the rise and the lag" {
  opening = Opening { jet: Jet { cue: 0, nozzle: 0, flow: 981, peak: 5000, duration: 300 } }
  expect (opening.opens(), opening.closes()) == (3920, 4220)
  expect [3999, 4000, 4299, 4300].map(time => opening.runs_at(time)) == [false, true, true, false]
}
